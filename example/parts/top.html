<meta charset="utf-8">
<link rel="stylesheet" href="{{ root }}style.css">
<nav>
  <a href="{{ root }}index.html">All recipes</a>
  <a href="{{ root }}soups.html">Newest soups</a>
  <a href="{{ root }}nut-free.html">Dinners without nuts</a>
  <a href="{{ root }}tags.html">Tags</a>
</nav>
{% include? banner.html %}
