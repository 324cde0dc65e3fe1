# larder

larder turns a folder of recipes and simple templates into a web site, and keeps that site up to date
while you edit them. It runs on Linux.

A page such as "the ten newest soups" or "dinners without nuts" depends on recipes that may not exist
yet. So larder remembers every lookup that each page makes, including its searches and the lookups
that found nothing. When you add, retag, move or remove a recipe, it rewrites just the pages whose
answers changed, and tells you why.

## Try it

From the top of this project, build the program, copy the example, and start watching the copy:

    stet build -o tmp/larder
    cp -r example tmp/kitchen
    tmp/larder watch tmp/kitchen tmp/site

The watcher writes the whole site, and then waits:

    wrote index.2.html: it was missing from the site
    wrote index.html: it was missing from the site
    wrote nut-free.html: it was missing from the site
    wrote recipes/baking/soda-bread.html: it was missing from the site
    wrote recipes/mains/dal.html: it was missing from the site
    wrote recipes/soups/ajo-blanco.html: it was missing from the site
    wrote recipes/soups/leek.html: it was missing from the site
    wrote soups.html: it was missing from the site
    wrote style.css: it was missing from the site
    wrote tags.html: it was missing from the site
    wrote tags/bread.html: it was missing from the site
    wrote tags/dinner.2.html: it was missing from the site
    wrote tags/dinner.html: it was missing from the site
    wrote tags/nuts.html: it was missing from the site
    wrote tags/soup.html: it was missing from the site

Open tmp/site/index.html in a browser. Then, in another terminal in the same folder, take the nuts
out of a soup:

    sed -i 's/, nuts//' tmp/kitchen/recipes/soups/ajo-blanco.recipe

The watcher touches four pages, and says why:

    removed tags/nuts.html: the values of tags lost nuts; the search [tags:nuts newest] lost recipes/soups/ajo-blanco.recipe (no longer matches)
    wrote nut-free.html: the search [tags:dinner -tags:nuts alphabetical] gained recipes/soups/ajo-blanco.recipe (now matches)
    wrote recipes/soups/ajo-blanco.html: the tags of recipes/soups/ajo-blanco.recipe changed
    wrote tags.html: the values of tags lost nuts; the search [tags:nuts] lost recipes/soups/ajo-blanco.recipe (no longer matches)

Press Ctrl-C to stop it. For a site of your own, there are two commands:

    larder build SOURCE SITE
    larder watch SOURCE SITE [--sweep DURATION]

`build` brings the folder SITE up to date with the folder SOURCE, once. `watch` does the same, and then
keeps it up to date until you stop it. **Both remove any file from SITE that doesn't belong there,** so
give the site a folder of its own.

## What's proved, and what's only tested

larder works out the whole site in memory, and then brings the disk into line with it. Most of the
proofs are about the first half.

- It's proved that after any history of changes, the pages in memory are just those that a full
  rebuild would make from the sources that were read, and that a page which comes out the same isn't
  picked to be written.
- It's proved that a list shows just the recipes that its search finds, in order, and then any extras
  that it asks for. A list with the term `-tags:nuts` never shows a recipe that has the tag `nuts`.
- It's proved that no page is written in place, and that larder checks that a folder is a site before
  it changes anything there.

It's only tested that a template's text is read correctly, that changes to the sources are noticed,
that the files in SITE come to match the pages in memory, and that each reason is true.
[The proofs and tests in detail](#the-proofs-and-tests-in-detail) says exactly where the proofs stop.

## Limits

- **A hidden file among the sources is never published.** So pages/family/.htaccess is left out with no
  warning, though the pages beside it are published. A copy that you put in site/family by hand is
  removed, since only the hidden files at the top of SITE are kept.
- **A tag cloud on every recipe's page takes much time and memory.** With 300 tags and their counts on
  the pages of 10,000 recipes, the watcher can need several gigabytes.
  [Speed and memory](#speed-and-memory) has the figures, and the other things that are costly.
- **A control character in a recipe can make an .xml page ill-formed.** A word processor can paste one,
  such as a vertical tab. larder copies it into the page, and doesn't report it.
- **A mistyped tag is another tag,** so a list without nuts still shows a recipe that's tagged `nut`.
  [Recipes](#recipes) and [Templates](#templates) say which mistakes are refused.

## The folders

SOURCE has up to three folders, and each file in them has its place in SITE. A file or a folder whose
name begins with a dot is ignored.

| In SOURCE | In SITE |
|-|-|
| recipes/soups/leek.recipe, whose id is soups/leek | recipes/soups/leek.html, rendered by parts/recipe.html |
| pages/soups.html, or any other .html or .xml there | soups.html, rendered |
| pages/tags/[tags].html, or any `[FIELD].html` or `[FIELD].xml` there | tags/soup.html and so on, one for each value |
| pages/style.css, or any other file there | style.css, copied |
| parts/top.html | nothing, but templates can include it |

**larder removes any other file from SITE,** apart from hidden ones at its top, such as .git. So it
only accepts a folder that's new, has nothing else in it, or has the .larder file from an earlier run.

A folder inside SITE that has anything named .larder, whatever that holds, is *another site*, and is
left alone. A page that would go inside it or replace it can't be written: it's reported, and the
others are written.

A broken recipe, or a page whose template is broken, is reported and left out until it's mended.
`build` then exits with 1. It exits with 2 if the command is wrong, or a folder or a page can't be read or
written. Each such page is named, and the others are still written. The watcher names it once while
the problem lasts, and keeps trying.

The watcher follows inotify's events. It also *sweeps*, by reading every source and comparing every
page: at the start, after an overflow or a failure, and once a minute unless `--sweep` says otherwise.
That finds the changes that have no event, and damage to SITE.

If .larder goes missing or is altered, the watcher judges SITE as a new run would, before it next
touches it. If that's a refusal, it changes nothing, says so once, and keeps trying.

## Recipes

A recipe is a text file with its fields at the top, one on each line:

    title: Leek soup
    date: 2027-01-03
    tags: soup, dinner
    ingredients:
    - 3 leeks, sliced
    - 2 potatoes

    The body begins at the first blank line.

`title` and `date` are required, and you can add any other fields. A field's *items* are separated by
commas, or are on `- ` lines. A recipe also has an `id`, a `url`, a `body` whose items are its
paragraphs, and a `folder` whose items are all the folders above it. **Anything below the first blank
line is body,** even if it looks like a field.

There's no list of allowed tags, so **`nut` or `nuts (cashew)` is another tag than `nuts`,** and
`-tags:nuts` doesn't leave it out. But a recipe is broken if its `tags` have any of `[ ] ; # "`, if a
tag is in quotation marks of any kind, or if a line of its body begins with `tags:`, in any case.
`'nduja` and `kids'` are ordinary tags.

**No other way of typing tags is refused.** So `-tags:nuts` doesn't leave out a recipe with
`tags: 'dinner, nuts'` or `tags: {dinner, nuts}`, or one whose `tags:` is in its body and is indented
or has a space before its colon.

## Templates

A template is ordinary text, apart from these tags:

| Write | To |
|-|-|
| `{{ title }}` | show a field of the recipe at hand, escaped for HTML |
| `{{ root }}` | link to the top of the site |
| `{% each SEARCH %}…{% end %}` | repeat for each recipe that's found |
| `{% count SEARCH %}` | show how many are found |
| `{% recipe soups/leek %}…{% end %}` | use a recipe by its id, or those that a `$field` names, if they exist |
| `{% items tags %}{{ item }}{% end %}` | repeat for each of a field's items |
| `{% values tags %}{{ item }}{% end %}` | repeat for each value that the site has in a field, in alphabetical order |
| `{% slug %}` | show the slug of the item at hand, encoded for a link |
| `{% page %}`, `{% pages %}` | show this page's number, and how many its list has. An unpaged page is 1 of 1 |
| `{% previous %}…{% end %}`, `{% next %}…{% end %}` | show if there's such a page, with its link as `item` |
| `{% if serves %}…{% end %}` | test for a field |
| `{% include top.html %}` | include a file from parts/. With `include?`, it may be missing |

Any block can have an `{% else %}`, for when there's nothing to show. A search is made of any of these
parts, as in `tags:soup newest first 10`:

| Write | For |
|-|-|
| `tags:soup`, `folder:soups`, `diet:"gluten free"` | recipes with that item in that field, whatever its case |
| `-tags:nuts` | recipes without it |
| `tags:"soup, dinner"`, `-tags:"nuts, eggs"` | recipes with all, or none, of these |
| `tags:$tags`, `-tags:$tags` | recipes with all, or none, of the items of that field of the recipe at hand |
| `others` | all but the recipe at hand |
| `newest`, `oldest`, `alphabetical` | an order. Ties, and searches with no order, go by path |
| `first 10` | at most that many |
| `fill 3` | extras from the rest of the site, if fewer than that are found |
| `paged 10` | that many on each page |

A term's value, whether it's quoted or from a `$field` or `$item`, stands for its pieces between
commas, without the empty ones. Terms on `id` and `folder` are never split.

A template is broken if a search has two orders or two `first`s, or if a value that's written in a term:

- has `{{`;
- is quoted, and has a piece between commas that begins with `$` and a letter, as `"$item"` does.
  `price:"$5"` is ordinary;
- is for `tags`, and has any of `[ ] ; #`;
- is for `folder` or `id`, and begins or ends with `/`.

It's also broken if a value is in single or curly quotes, or has a comma or a no-break space and no
quotes. **No other mistyped value is refused,** and nor is any that comes from a `$field` or `$item`. So
`-tags:(nuts)`, `-tags:{item}`, `-allergens:[nuts]` and `-folder:./soups` silently leave out nothing.

If a page makes a search with a `-` term on a field that no accepted recipe has, such as `-tag:nuts`,
larder warns of that field once. Pages and the exit code are unaffected. `id` and `folder` are exempt.

### A page for each value

pages/tags/[tags].html makes a page in tags/ for each tag that an accepted recipe has. There `item` is
the tag, as in `{% each tags:$item %}`. Any field that can be searched will do, apart from `id`.

A field's *values* are its pieces between commas, or for `folder` each whole folder above a recipe.
Spellings that a search takes as the same are one value, spelled as in the first recipe by path.

The page is named by the value's *slug*. That's the value in lower case, with one `-` for each run of
anything but letters, accents and digits, and none at either end, so `Crème Brûlée!` gives
crème-brûlée. A value whose slug is empty or over 200 bytes is reported, and gets no page.

On `- ` lines, **a tag needs a line to itself for `slug` to lead to its page.** `{% items tags %}` gives
`- soup, cold` as one item, whose slug is soup-cold, while the pages are soup.html and cold.html.

### Long lists

With `{% each tags:soup newest paged 10 %}`, soups.html is rendered once for each ten recipes, as
soups.html, soups.2.html and so on. `first` limits the whole list, and an empty list has one page.
`paged` can go once in a template in pages/, including a value's, in an `each` outside any block.

### Short lists

If `{% each tags:soup alphabetical fill 3 %}` finds one soup, it shows that and then two *extras*: the
newest of the other recipes, with ties by path. It stops early if there are none left to offer.

**Extras still obey `-` terms and `others`,** so `tags:dinner -tags:nuts fill 3` is never topped up with
nuts. They needn't meet the other terms, so `diet:vegan fill 3` can show a recipe that isn't vegan.

`fill` never shortens a list, `first` limits the whole of it, and `else` only shows if it's still empty.
`fill` needs a number of at least 1, and can go once in any `each` that isn't `paged`.

### Clashes

A file in pages/ always keeps its own name, and pages/tags/soup.html silently replaces all the pages
that [tags].html would make for soup. Any other clash is reported, and `build` exits with 1: two values
with one slug, two templates that make one page, or a made page where pages/ has a file or a folder.
An empty folder doesn't clash. Made pages that clash are left out. **If one page of a list is broken or
clashes, all its pages are left out.**

## The proofs and tests in detail

`stet prove` checks the proofs, and `stet test --scripts` runs the tests.

### What's proved

These are proved of **the site as larder holds it in memory,** in src/site_rules.stet, src/makers.stet
and src/render_rules.stet:

- After any history of changes, each page is byte for byte what its template means for the sources
  that have been read. No page is left over, whatever values came and went. A page is only missing
  if it, or another page of its list, is broken or clashes, or if its value has no usable slug.
- A value's page is in its template's folder. It's only there if no file or folder in pages/, and no
  other value or template, has or wants its name.
- After a sweep, the pages are those of a new run that read the same sources, whatever events were
  missed before.
- A page depends only on the answers to its lookups, including those that found nothing. Each is
  remembered until that page is rendered again or removed, and no remembered answer is out of date.
- After a change, just the pages that differ are picked to be written or removed. A page is never
  picked if its lookups give the same answers, unless a source or value that would make it has come
  or gone. For a paged list, that means the lookups of all its pages.

These are proved of **lists,** in src/recipe_rules.stet and src/render_rules.stet:

- In a recipe that's accepted, a field's items are just those that are typed for it above the first
  blank line, between commas or on `- ` lines. A search's term matches just those, and the pieces
  between a `- ` line's commas.
- A search finds just the recipes that meet its terms, in its order and up to its limit, with
  `$field` and `others` too. It only leaves one out if the list is full of earlier ones, so
  removing a recipe from a top ten brings in the next.
- An `each` shows what its search finds. With `fill`, the newest of the other recipes follow, until it
  has enough or there are none left. Those extras obey only `-` terms, `others` and `first`.
- An `each` never shows a recipe twice, and an extra never takes the place of one that's found.
- A list with `-tags:nuts` never shows a recipe that has the tag `nuts`, even as an extra. The same
  goes for `-tags:"nuts, eggs"`, and for a `$field` or `$item` that has nuts in such a list. A
  mistyped tag is another tag, as "Recipes" says above.
- Between them, the pages of a paged list show each of its recipes exactly once, in order. If one of
  them is in the site then all are, and `previous` and `next` only lead to those.
- No accepted recipe has a tag with any of `[ ] ; # "`, or a line of its body that begins with `tags:`.

These are proved of **the site's folder,** in src/main.stet, src/rebuilder.stet and src/site_folder.stet:

- No page is written in place. Bytes only go to a draft or the .larder file, and a draft is only
  renamed once it has been synced.
- A folder is only taken for a site if it has the .larder that larder writes, or no .larder and only
  hidden names. A new run, and each sweep or batch of changes, makes this check before it writes or
  removes anything in the folder. That the folder it checks is SITE is only tested.

### Where the proofs stop

The proofs assume that these are right, so a slip in one is left to the tests:

- how a template's text is read, including that `-tags:nuts` is taken as a `-` term;
- which files are sources, what each is for, and which recipes are broken;
- the names of pages and parts, and links;
- a field's text as it's shown whole, the values of `id`, `folder` and `body`, and what a date is;
- which spellings count as the same word, or as an empty one;
- which values a field has, their spelling and order, and their slugs. Of a slug, it's only proved
  that it has no dot or slash.

The proofs don't say that the files in SITE match the pages in memory, which files are removed from
it, or that a reason is true. They don't cover a change to a folder just after larder has looked at
it, or rule out a panic or running out of memory.

### What's checked at run time

The limits in package.stet only let larder read SOURCE and write SITE.

### What's only tested

Only tests cover what the proofs assume, the explanations and error messages, reading the sources,
following events, and bringing the disk into line with the pages in memory. The tests that run the
whole program are in src/commands/, by subject, and in test/. The whole promise, that the site on the
disk settles to a full rebuild and other pages are untouched, is tested:

- on generated recipes, templates and histories, against a model that shares no code with the program
  (src/model.tests). Tags are typed in many ways, values' pages and paged lists come, go and clash,
  short lists are topped up, and a touched page has to be given just the reasons that are true of it.
  Such histories also go through the watcher, with events and without;
- by reading a list and its extras off the page, before and after generated changes, to see that they
  gained and lost what the reason says;
- under simulated kills, power cuts and disk failures, none of which may leave half a page;
- with pages and folders that can't be read or written, in batches small and large, where every other
  page has to be written and each stale one named once. test/permissions.py tries real modes;
- on real inotify (test/watch.py), with a queue overflow, changes that have no event, and three
  writers at once.

That another site is left alone is tested, with one in each kind of place and with each kind of
.larder, under `build` and `watch`. So are the refusal of a tag in quotation marks, of a mistyped search
or of a misplaced `paged` or `fill`, and the warning about a field that no recipe has.

Every space, invisible character and quotation mark that Unicode lists is tried in a search.

## Speed and memory

With 10,000 recipes (test/large.py), the first build took about 1.5 s, a sweep 0.5 s, and an edit
reached the site in under 0.1 s. They take about 170 MB. With 500 tags in pages of 20 as well
(test/tags.py), the first build took 2 to 3 s, and retagging a recipe 0.1 to 0.3 s. With a list to
top up on each recipe's page (test/fill.py), the first build took about 1.5 s, and a new recipe that's
an extra on them all took 2.5 s. Four things cost much more:

- **A tag cloud on every recipe's page** has each page remember a search for each tag. With 300 tags
  and their counts on 10,000 pages, the watcher took 0.7 to 1 GB. Renaming a folder of 500 recipes,
  which changes no count, took from 4 to 14 s, and up to 3.4 GB.
- **Listing every tag on every tag's page** lets one change rewrite them all. For the 1,500 pages of
  those 500 tags, a new tag took about 1 s. With a `count` beside each tag, any retagging took 2 to
  3 s, and the site needed 375 MB.
- **A search that differs on each recipe's page** has to read every recipe for each page.
  With 10,000 recipes that nearly all have different tags, a build took about 5 s with
  `tags:$tags`, and 15 to 20 s with `-tags:$avoid newest first 3`, as did adding one recipe. With
  `count -tags:$avoid`, which remembers each whole list, it needed 6 GB. Short lists with the
  same `-` terms share their search for extras, but topping up `-tags:$avoid` on every page took half a
  minute.
- **Large files in pages/** are held in memory like the rest of the site, and a sweep reads them again.
  Watching 900 MB of photographs took 1.8 GB.
