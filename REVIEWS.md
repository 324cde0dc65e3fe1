# Reviews

## 2027-01-08, at 0924668

I found one bug, in the watcher's reasons. I found no wrong page, lost data or panic that README.md
or NOTES.md doesn't already own up to.

### What I tried
- About 2,900 random batches on real inotify, with no timed sweeps: edits, broken sources, and files
  and folders moved in, out and around, under `fill`, `paged` and `[tags]` templates. The site always
  came to equal a new build, and no page was written without a reason.
- Odd file names (not UTF-8, newlines, 255 bytes), byte-order marks, CR LF, the years 0 and 9999, the
  largest `fill` and `paged`, `first 0 fill 3`, and blocks nested to the limit and far past it.
- SITE in and around SOURCE, either one replaced or relinked under the watcher, links and a pipe in
  SITE, a site inside a site, and two builds at once that were killed partway.
- The example with 10,000 recipes, up to 5,000 folders and 51,000 pages. Builds took 4 to 14 s, and
  the watcher took 13 s over a retagging of every recipe.

I didn't try unreadable files, a full disk or a power cut.

### Bug: the watcher says that an extra was pushed out, when it's still in the list
Watch a copy of example/, and rename its newest recipe:

    mv recipes/soups/leek.recipe recipes/soups/leek-potato.recipe

Ajo blanco's "More like this" has the leek soup, and then the extras dal and soda bread, both before
and after. So the reason should name only the leek soup's two files: rule 5 in NOTES.md says that a
reason is true, and the ticket that it "names the recipe that came or went". The watcher prints:

    wrote recipes/soups/ajo-blanco.html: the search [folder:soups newest first 4] gained …;
    the search for extras [newest first 2] gained recipes/soups/leek-potato.recipe (new)
    and lost recipes/baking/soda-bread.recipe (pushed out)

NOTES.md allows that search to *gain* a recipe that isn't an extra, but not to lose one that still is.
The page itself is right.

An edit does it too. Let `{% each tags:soup fill 3 %}{{ title }};{% end %}` show `Leek;Dal;Cake;`, with
Leek the oldest and the only soup. Give Leek a new title and the newest date. The reason says that Cake
was pushed out, and the page is `Leek soup;Dal;Cake;`.

### For the owner to decide
I saw each of these. Most are deliberate, but they could hurt someone. The worst come first.

1. **Should extras be able to break a diet?** `{% each diet:"nut free" fill 2 %}` showed a satay that's
   tagged nuts, since extras only obey `-` terms. A template can't mark them as extras either.
2. **Should more ways of mistyping an allergen be refused?** With no warning, the recipe stays in a list
   that was meant to leave it out:
   - under `-tags:nuts`, if it has `tags: - nuts`, `tags: 'dinner, nuts'`, `tags: dinner，nuts` (a
     full-width comma), or a blank line between `- dinner` and `- nuts`;
   - under `-allergens:nuts`, if it has `allergens: [nuts]`, since only `tags` is checked;
   - if it's tagged properly, but the search has `-tags:[nuts]`, `-tags:nuts;eggs`, or `-tags:$avoid`
     with `avoid: "nuts"`.
3. **Should the watcher wait for a file to be closed?** When a writer paused before a recipe's `tags: nuts`
   line, the recipe was published in the list without nuts until the writer went on. Half of a file
   in pages/ was published in the same way.
4. **Should an inner site be spared if its .larder is slightly altered?** With CR LF in site/fr/.larder,
   as a checkout can give it, `build` deleted site/fr, including its .git, and exited with 0.
5. **Should one typo take the site down?** `{{ root }` in the example's parts/top.html removed every
   page but style.css, until it's mended. It is reported.
6. **Should a reason name an extra that comes or goes because the list found fewer or more?** Removing
   Leek from `Leek;Dal;Cake;` gives `Dal;Cake;Bread;`, for a reason that names only Leek. The ticket's
   cases allow that, but NOTES.md says that a change among the extras is explained.
7. **Should a name like a later page's be taken for one?** While an unpaged pages/a.html can't be parsed,
   a stray a.2026.html is removed because "its template is broken", though it has none.

## 2027-01-08, at 409618f

A second review of the same code, which looked where the first didn't. I found two bugs, both when
something in SITE has the wrong permissions. I found no lost data or panic. The first review's bug and
questions still stand.

### What I tried
- Files and folders that can't be read, listed or written: 14 cases in SITE, and 9 in SOURCE under both
  `build` and `watch`. An unreadable source always held the site as it was.
- About 1,300 builds with I/O errors or "disk full" injected into the built program's system calls, at
  each file call in turn. None left half a page, lost a page or exited with 0 on a wrong site, and the
  next build always mended it. Also limits on file size and open files, and a log on a full disk.
- Under the watcher: folders swapped atomically, or hidden and shown again, a link in place of one of
  SITE's folders, its log written into pages/, `nohup`, and `--sweep` from 1 ms to 292 years. Sweeping
  every 5 ms for 24 s leaked no memory or open files.
- 36 odd templates, more odd recipes, and a 4.7 GB file in pages/.
- Seven more kinds of template on 10,000 recipes, such as backlinks, a page per ingredient and
  `paged 1`. With three running at once, starting took 5 to 13 s, and moving every recipe 18 to 38 s.

I didn't try a real power cut or a disk that's really full.

To see either bug, permissions have to apply: use an ordinary user, or drop root's `CAP_DAC_OVERRIDE`
and `CAP_DAC_READ_SEARCH`, as I did. Each begins with a copy of example/ in `in`, built into `site`.

### Bug 1: one unreadable page stops every other page from being written

    chmod 000 site/recipes/mains/dal.html
    sed -i 's/^tags: dinner/tags: dinner, nuts/' in/recipes/mains/dal.recipe
    larder build in site

nut-free.html and tags.html should be rewritten, and tags/nuts.html too. NOTES.md says: "A page that
can't be written doesn't hold up the others. Nor does something in SITE that can't be read."

Instead nothing is written, so **the dal stays in nut-free.html though it's now tagged nuts.** `build`
prints `larder: site/.larder-drafts/1: access is denied`, exits with 2, and leaves four drafts in SITE.
A second build does the same. Mode 200 does it too.

The watcher is stuck in the same way, through later edits and sweeps, until the mode is mended. It still
removes pages meanwhile: after `rm in/recipes/soups/leek.recipe`, index.html, soups.html and
nut-free.html all linked to a page that was gone, and a new pages/new.html never appeared.

It only happens if the unreadable page is one that has to change, and the batch has at most 32 pages.
With 33, the same build wrote them all and exited with 0.

### Bug 2: a page that can't be written is reported under a draft's number, and again as that changes
Watch, and then:

    chmod 555 site/recipes/mains
    sed -i 's/serves: 4/serves: 5/' in/recipes/mains/dal.recipe
    sleep 2; echo '<p>' >> in/pages/index.html

The watcher should say once that recipes/mains/dal.html can't be written. NOTES.md says: "A problem is
reported when it begins, and not at each try." It prints:

    larder: site/.larder-drafts/0: access is denied (will try again)
    wrote index.2.html: pages/index.html changed
    wrote index.html: pages/index.html changed
    larder: site/.larder-drafts/2: access is denied (will try again)
    larder: site/.larder-drafts/0: access is denied (will try again)

That's one problem, reported three times. No line names the stale page or its folder, and the files
that are named no longer exist, so the owner can't tell what to mend. `build` names only a draft too,
as it does for a page that's too large to write. The other pages are right.

### For the owner to decide
I saw each of these. They go on from the first review's list.

8. **Should these searches be refused?** On a `[tags].html` page, `-tags:"$item"`, `-tags:"{{ item }}"`
   and `-tags:{{item}}` are taken as plain text. So the page for "without nuts" lists Ajo blanco, with no
   warning and exit 0. `-folder:soups/` also leaves out nothing.
9. **Should there be a way to publish a hidden file?** pages/family/.htaccess is silently left out, while
   the pages that it guards are published. A copy put in site/family/ by hand is removed as a stray.
10. **Should an unreadable folder in SITE keep a removed recipe online?** With an unreadable site/junk,
    `build` left the removed leek soup's page, and stale index.2.html and tags/dinner.2.html. It exits
    with 2, but names only junk.
11. **Should README.md warn of a tag cloud on every recipe's page?** It only warns of one on tags' pages,
    at 375 MB. With 300 tags and their counts on 10,000 recipes' pages, the watcher took 1 GB. Renaming
    a folder of 500 recipes, which changes no count, took 14 s and 3.4 GB.
12. **Should control characters be kept out of .xml pages?** One vertical tab in a recipe's body, as a
    word processor can paste, makes a feed that shows it ill-formed, with exit 0.
