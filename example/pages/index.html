<!doctype html>
<title>All recipes</title>
{% include top.html %}
<h1>All {% count %} recipes</h1>
<ul>{% each alphabetical %}{% include card.html %}{% else %}<li>Nothing yet.</li>{% end %}</ul>
