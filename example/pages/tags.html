<!doctype html>
<title>Tags</title>
{% include top.html %}
<h1>Tags</h1>
<ul>{% values tags %}<li><a href="tags/{% slug %}.html">{{ item }}</a> ({% count tags:$item %})</li>{% else %}<li>Nothing yet.</li>{% end %}</ul>
