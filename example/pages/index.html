<!doctype html>
<title>All recipes</title>
{% include top.html %}
<h1>All {% count %} recipes</h1>
<ul>{% each alphabetical paged 3 %}{% include card.html %}{% else %}<li>Nothing yet.</li>{% end %}</ul>
{% include pager.html %}
