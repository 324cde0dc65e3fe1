<nav>
  {% previous %}<a rel="prev" href="{{ item }}">Previous</a>{% end %}
  Page {% page %} of {% pages %}
  {% next %}<a rel="next" href="{{ item }}">Next</a>{% end %}
</nav>
