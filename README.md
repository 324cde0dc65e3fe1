# larder

Renders a recipe site from simple templates, and keeps it up to date on Linux. It remembers every
lookup that each page makes, including searches and those that found nothing. When recipes are added,
retagged, moved or removed, it rewrites just the pages whose answers changed, and says why.

    larder build SOURCE SITE                     brings SITE up to date, once
    larder watch SOURCE SITE [--sweep DURATION]  keeps it up to date, until it's stopped

## Try it

    stet build -o tmp/larder
    cp -r example tmp/kitchen
    tmp/larder watch tmp/kitchen tmp/site

Open tmp/site/index.html. Then, in another terminal, take the nuts out of a soup:

    sed -i 's/, nuts//' tmp/kitchen/recipes/soups/ajo-blanco.recipe

The watcher touches one page:

    wrote nut-free.html: the search [tags:dinner -tags:nuts alphabetical] gained recipes/soups/ajo-blanco.recipe (now matches)

## The folders

| In SOURCE | In SITE |
|-|-|
| recipes/soups/leek.recipe, whose id is soups/leek | recipes/soups/leek.html, rendered by parts/recipe.html |
| pages/soups.html, or any other .html or .xml there | soups.html, rendered |
| pages/style.css, or any other file there | style.css, copied |
| parts/top.html | nothing, but templates can include it |

**larder removes any other file from SITE,** apart from hidden ones at its top, such as .git. So it
only accepts a folder that's new, has nothing else in it, or has the .larder file from an earlier run.

A broken recipe, or a page whose template is broken, is reported and left out until it's mended.
`build` then exits with 1. It exits with 2 if the command is wrong, or a folder can't be read or written.

The watcher follows inotify's events. It also *sweeps*, by reading every source and comparing every
page: at the start, after an overflow or a failure, and once a minute unless `--sweep` says otherwise.
That finds the changes that have no event, and damage to SITE.

## Recipes

    title: Leek soup
    date: 2027-01-03
    tags: soup, dinner
    ingredients:
    - 3 leeks, sliced
    - 2 potatoes

    The body begins at the first blank line.

`title` and `date` are required, and you can add any other fields. A field's *items* are separated by
commas, or are on `- ` lines. A recipe also has an `id`, a `url`, a `body` whose items are its
paragraphs, and a `folder` whose items are all the folders above it.

## Templates

| Write | To |
|-|-|
| `{{ title }}` | show a field of the recipe at hand, escaped for HTML |
| `{{ root }}` | link to the top of the site |
| `{% each SEARCH %}…{% end %}` | repeat for each recipe that's found |
| `{% count SEARCH %}` | show how many are found |
| `{% recipe soups/leek %}…{% end %}` | use a recipe by its id, or those that a `$field` names, if they exist |
| `{% items tags %}{{ item }}{% end %}` | repeat for each of a field's items |
| `{% if serves %}…{% end %}` | test for a field |
| `{% include top.html %}` | include a file from parts/. With `include?`, it may be missing |

Any block can have an `{% else %}`, for when there's nothing to show. A search is any of these, as in
`tags:soup newest first 10`:

| Write | For |
|-|-|
| `tags:soup`, `folder:soups`, `diet:"gluten free"` | recipes with that item in that field, whatever its case |
| `-tags:nuts` | recipes without it |
| `tags:$tags`, `-tags:$tags` | recipes with all, or none, of the items of that field of the recipe at hand |
| `others` | all but the recipe at hand |
| `newest`, `oldest`, `alphabetical` | an order. Ties, and searches with no order, go by path |
| `first 10` | at most that many |

## What's proved

These hold for the recipes as they've been read into memory, and a search as it's been parsed.

- A search finds only recipes that match, in order. It leaves one out only if the list is full of
  recipes that come before it, so removing one from a top ten brings in the next.
- A list never has a recipe with a tag that its search leaves out, and a list of the newest never
  passes over a matching recipe for an older one.
- After any change, every remembered answer is the one that a fresh lookup would give, though only
  some searches are run again.
- A page's lookup is remembered even if it found nothing, and forgetting one page's lookups leaves
  the others' alone.
- The pages picked for rendering again are just those that were given an answer that has changed, and
  those whose own source came or went.

The limits in package.stet, which are enforced at run time, only let it read SOURCE and write SITE.

## What's only tested

Parsing, rendering, the explanations, and everything to do with the disk and events. So the whole
promise, that the site settles to a full rebuild byte for byte and other pages are untouched, is tested:

- on generated histories, against a fresh build;
- under simulated kills, power cuts and disk failures, none of which may leave half a page;
- on real inotify (test/watch.py), with a queue overflow, changes that have no event, and three
  writers at once.

With 10,000 recipes (test/large.py), the first build took about 1.5 s, a sweep 0.5 s, and an edit
reached the site in under 0.1 s. Each distinct search reads every recipe, and the whole site is held
in memory, including the files that are copied. Those 10,000 recipes take about 170 MB.
