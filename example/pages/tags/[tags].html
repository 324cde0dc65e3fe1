<!doctype html>
<title>Tagged {{ item }}</title>
{% include top.html %}
<h1>Tagged {{ item }}</h1>
<ul>{% each tags:$item newest paged 2 %}{% include card.html %}{% end %}</ul>
{% include pager.html %}
