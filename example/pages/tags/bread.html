<!doctype html>
<title>Bread</title>
{% include top.html %}
<h1>Bread</h1>
<p>Any of these is best on the day that it's baked.</p>
<ul>{% each tags:bread alphabetical %}{% include card.html %}{% else %}<li>Nothing yet.</li>{% end %}</ul>
