<li><a href="{{ url }}">{{ title }}</a> <time>{{ date }}</time></li>
