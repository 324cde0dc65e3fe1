<!doctype html>
<title>Newest soups</title>
{% include top.html %}
<h1>The ten newest soups</h1>
<ul>{% each tags:soup newest first 10 %}{% include card.html %}{% else %}<li>Nothing yet.</li>{% end %}</ul>
