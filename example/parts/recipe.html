<!doctype html>
<title>{{ title }}</title>
{% include top.html %}
<h1>{{ title }}</h1>
{% if serves %}<p>Serves {{ serves }}.</p>{% end %}
<p>{% items tags %}<a href="{{ root }}tags/{% slug %}.html">{{ item }}</a> {% end %}</p>
<ul>{% items ingredients %}<li>{{ item }}</li>{% end %}</ul>
{% items body %}<p>{{ item }}</p>{% end %}
{% recipe $goes_with %}<p>Serve it with <a href="{{ url }}">{{ title }}</a>.</p>{% end %}
<h2>More like this</h2>
<ul>{% each folder:$folder others newest first 3 fill 3 %}{% include card.html %}{% else %}<li>Nothing yet.</li>{% end %}</ul>
