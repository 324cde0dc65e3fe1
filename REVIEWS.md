# Reviews

## 2027-01-08, at 0924668

I found one bug, in the watcher's reasons. I found no wrong page, lost data or panic that README.md
or NOTES.md doesn't already own up to.

### What I tried
- About 2,900 random batches on real inotify, with no timed sweeps: edits, broken sources, and files
  and folders moved in, out and around, under `fill`, `paged` and `[tags]` templates. The site always
  came to equal a new build, and no page was written without a reason.
- Odd file names (not UTF-8, newlines, 255 bytes), byte-order marks, CR LF, the years 0 and 9999, the
  largest `fill` and `paged`, `first 0 fill 3`, and blocks nested to the limit and far past it.
- SITE in and around SOURCE, either one replaced or relinked under the watcher, links and a pipe in
  SITE, a site inside a site, and two builds at once that were killed partway.
- The example with 10,000 recipes, up to 5,000 folders and 51,000 pages. Builds took 4 to 14 s, and
  the watcher took 13 s over a retagging of every recipe.

I didn't try unreadable files, a full disk or a power cut.

### Bug: the watcher says that an extra was pushed out, when it's still in the list
Watch a copy of example/, and rename its newest recipe:

    mv recipes/soups/leek.recipe recipes/soups/leek-potato.recipe

Ajo blanco's "More like this" has the leek soup, and then the extras dal and soda bread, both before
and after. So the reason should name only the leek soup's two files: rule 5 in NOTES.md says that a
reason is true, and the ticket that it "names the recipe that came or went". The watcher prints:

    wrote recipes/soups/ajo-blanco.html: the search [folder:soups newest first 4] gained …;
    the search for extras [newest first 2] gained recipes/soups/leek-potato.recipe (new)
    and lost recipes/baking/soda-bread.recipe (pushed out)

NOTES.md allows that search to *gain* a recipe that isn't an extra, but not to lose one that still is.
The page itself is right.

An edit does it too. Let `{% each tags:soup fill 3 %}{{ title }};{% end %}` show `Leek;Dal;Cake;`, with
Leek the oldest and the only soup. Give Leek a new title and the newest date. The reason says that Cake
was pushed out, and the page is `Leek soup;Dal;Cake;`.

### For the owner to decide
I saw each of these. Most are deliberate, but they could hurt someone. The worst come first.

1. **Should extras be able to break a diet?** `{% each diet:"nut free" fill 2 %}` showed a satay that's
   tagged nuts, since extras only obey `-` terms. A template can't mark them as extras either.
2. **Should more ways of mistyping an allergen be refused?** With no warning, the recipe stays in a list
   that was meant to leave it out:
   - under `-tags:nuts`, if it has `tags: - nuts`, `tags: 'dinner, nuts'`, `tags: dinner，nuts` (a
     full-width comma), or a blank line between `- dinner` and `- nuts`;
   - under `-allergens:nuts`, if it has `allergens: [nuts]`, since only `tags` is checked;
   - if it's tagged properly, but the search has `-tags:[nuts]`, `-tags:nuts;eggs`, or `-tags:$avoid`
     with `avoid: "nuts"`.
3. **Should the watcher wait for a file to be closed?** When a writer paused before a recipe's `tags: nuts`
   line, the recipe was published in the list without nuts until the writer went on. Half of a file
   in pages/ was published in the same way.
4. **Should an inner site be spared if its .larder is slightly altered?** With CR LF in site/fr/.larder,
   as a checkout can give it, `build` deleted site/fr, including its .git, and exited with 0.
5. **Should one typo take the site down?** `{{ root }` in the example's parts/top.html removed every
   page but style.css, until it's mended. It is reported.
6. **Should a reason name an extra that comes or goes because the list found fewer or more?** Removing
   Leek from `Leek;Dal;Cake;` gives `Dal;Cake;Bread;`, for a reason that names only Leek. The ticket's
   cases allow that, but NOTES.md says that a change among the extras is explained.
7. **Should a name like a later page's be taken for one?** While an unpaged pages/a.html can't be parsed,
   a stray a.2026.html is removed because "its template is broken", though it has none.
