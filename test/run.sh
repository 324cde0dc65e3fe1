#!/bin/sh
# Tests the built program, $PROGRAM, on a real disk. It runs in an empty folder.
set -eu

mkdir -p in/recipes/soups in/pages in/parts
echo '{{ title }}' > in/parts/recipe.html
echo '{% each %}{{ url }} {% end %}' > in/pages/index.html

# Odd names: the longest that Linux allows, one that isn't UTF-8, and one with a line break.
long=$(printf '%0248d' 0)
for name in soups/leek "$long" "$(printf 'caf\351')" "$(printf 'a\nb')"; do
  printf 'title: Dish\ndate: 2027-01-01\n' > "in/recipes/$name.recipe"
done

"$PROGRAM" build in site > out
test "$(wc -l < out)" = 5
test "$(cat site/index.html)" = \
  "./recipes/$long.html ./recipes/a%0Ab.html ./recipes/caf%E9.html ./recipes/soups/leek.html "
test -f "site/recipes/$long.html"
test -f "site/recipes/$(printf 'caf\351').html"
test -z "$("$PROGRAM" build in site)"

# A link planted in the site isn't followed, and a pipe among the sources isn't opened.
mkdir mine
echo precious > mine/leek.html
rm -r site/recipes/soups
ln -s ../../mine site/recipes/soups
mkfifo in/recipes/pipe.recipe
code=0
"$PROGRAM" build in site > out 2> err || code=$?
test $code = 1
test "$(cat err)" = "larder: recipes/pipe.recipe: it's a link or a special file"
test "$(cat mine/leek.html)" = precious
test "$(cat site/recipes/soups/leek.html)" = Dish

# A link to parts that are shared with another site is left out like any other.
mkdir -p linked/pages
echo Hello > linked/pages/index.html
ln -s ../in/parts linked/parts
code=0
"$PROGRAM" build linked linked-site > out 2> err || code=$?
test $code = 1
test "$(cat err)" = "larder: parts: it's a link or a special file"
test "$(cat linked-site/index.html)" = Hello

# The example has no mistakes.
cp -r "$(dirname "$0")/../example" kitchen
"$PROGRAM" build kitchen example-site > out
grep -q 'Red lentil dal' example-site/nut-free.html
test "$(grep -c 'Ajo blanco' example-site/nut-free.html)" = 0
grep -q 'href="../tags/dinner.2.html"' example-site/tags/dinner.html
grep -q 'Ajo blanco' example-site/tags/dinner.2.html
grep -q 'href="tags/nuts.html"' example-site/tags.html

# The dal is alone in its folder, so "More like this" is topped up, newest first.
more=$(sed -n '/More like this/,$p' example-site/recipes/mains/dal.html | grep -o '[a-z-]*\.html')
test "$(echo $more)" = "leek.html soda-bread.html ajo-blanco.html"
