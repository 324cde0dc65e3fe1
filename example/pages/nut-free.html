<!doctype html>
<title>Dinners without nuts</title>
{% include top.html %}
<h1>Dinners without nuts</h1>
<ul>{% each tags:dinner -tags:nuts alphabetical %}{% include card.html %}{% else %}<li>Nothing yet.</li>{% end %}</ul>
