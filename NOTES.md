# Notes

## Open questions
None.

## Rules that must always hold

### The site
1. Once things settle, my site is byte for byte what a full rebuild would make, with no page missing or left over, whatever recipes and tags came and went, and even if events were lost.
2. Every lookup is remembered, even one that found nothing, so a page changes when the recipe or file that it wanted arrives. A page whose lookups give the same answers is left untouched, as is one that's rendered again and comes out the same.
3. No value puts a page outside its template's folder, or over another page.
4. I'm told why each page was touched, and the reason is true. What it says of a list is true of the list that I wrote.

### Lists
5. A list shows just the recipes that belong in it, in order, and then any extras that `fill` asks for. Each is there exactly once, even across the pages of a paged list, and an extra never takes the place of one that the search finds. So taking a recipe out of a top ten brings in the next one.
6. A list never shows a recipe that one of its `-` terms leaves out, even as an extra. So a list without nuts never shows a recipe that's tagged nuts.
7. Once things settle, `previous` and `next` never lead to a missing page.

### The disk
8. A visitor never gets half a page.
9. Nothing is changed outside the site's folder, in a folder inside it that has a .larder, or in a folder that a new run would refuse. A folder of my own files is never taken for a site.
10. Trouble with one page never keeps another from being written, and a page that can't be written is named.

## Other rules

### The two folders
- SOURCE needs a recipes/ or a pages/ folder, or the site is left alone. SITE may be inside SOURCE, but not inside recipes/, pages/ or parts/, and SOURCE can't be inside SITE.
- Only one run can write a site at a time. Another exits with 2.
- Like a hidden one, a source whose name, or whose folder's name, begins with `#` or ends with `~` is ignored. So is a file in recipes/ that doesn't end in .recipe.
- A link or a special file among the sources is reported and left out, even if it's recipes/, pages/ or parts/ itself. So are pages/recipes and a recipe in a folder whose name ends in .html, since their pages could collide with others.
- A hidden file at the top of SITE is removed if it's named like an unfinished save, such as .partial-tree-of-site.

### Watching
- Changes are taken together once there has been no event for 50 ms, or after a second at most. The watcher doesn't wait for a file to be closed. One that takes longer to write may be published as it stands meanwhile, so write it under a hidden name and rename it.
- After a failure the watcher sweeps again in a second, and then at doubling intervals up to `--sweep`, or sooner if a source changes. Any problem is reported when it begins, and not at each try.
- If the system has no inotify watches to spare, the watcher says so, and goes on with sweeps alone.

### Trouble with the disk
- A source that can't be read isn't taken for a removal. The whole site stays as it is, and the watcher says why and keeps trying.
- If SOURCE can't be read, or SITE can't be opened or is refused, just that is reported, and no page is named.
- A page that can't be read may be out of date, so it's named like one that can't be written. If it's known to have changed, it's written and keeps its mode, and the next sweep names it anew. `build` only knows of a change from its size.
- While a folder in SITE can't be listed, stray files stay.
- A site at or below SITE/.larder-drafts is in the way of every page, so none is written.
- Once `build` has exited with 0 or 1, its pages survive a power cut. The watcher's latest pages may go back to their earlier versions until it runs again.

### Recipes and templates
- A recipe that gives a field twice, or sets `id`, `folder`, `body`, `url`, `root` or `item`, is broken. A field with no value counts as missing, and a missing field shows as nothing.
- A date in the future is an ordinary date. Nothing in the site depends on the clock.
- Blocks and includes can nest 200 deep, counting the page's own template. A page that goes deeper, as by including itself, is broken.

### Searches
- A search ignores characters that can't be seen, such as a soft hyphen, and takes any run of spaces, including no-break ones, as one space. It can't search the body.
- A term's value is checked for mistakes as a search reads it, so `folder:"soups/ "` ends with `/`. The letter after a `$` can be of any script or case. `'nduja` and `kids'` are ordinary values.
- `field:$other` finds nothing if the recipe at hand has no such other field, and `-field:$other` then leaves out nothing. So it is with a value that has no pieces, such as `","`. A piece is empty if nothing in it can be seen.
- A search with `fill` that finds nothing for want of a field or a piece is still topped up. Its `-` terms and `others` all apply to the extras, so the page is broken if they need a recipe or an item and there's none at hand.
- A `-` term on a field that no recipe has is warned of even if its value has no pieces, but not if it's in a block that the page skips.
- `alphabetical` ignores case, and otherwise goes by Unicode's numbering, so é comes after z.

### Values' pages and clashes
- `[Tags].html` is a broken template, since templates name fields in lower case. If what's in the brackets can't be a field's name, as in `[old notes].html`, it's an ordinary page. A `[FIELD]` template that can't be parsed is reported even if the field has no values.
- A slug is made from the spelling that searches compare, so `Straße` gives strasse, however it's typed. Its letters, accents and digits are those of any script, and ½ isn't one.
- A value that gets no page makes `build` exit with 1, and is only reported if a `[FIELD]` template wanted one. `values` still lists it, as it does one whose page is left out, and `slug` still shows its slug.
- Clashes go by names alone. A broken template still keeps its own name, replaces a value's pages, and clashes with another. A link or a special file does none of these, and a folder in pages/ only clashes if it has a source in it, at any depth.
- A file that replaces a value's pages replaces those of every value and template that wanted its name, so they don't clash.

### Reasons
- An explanation names five reasons or recipes, and counts the rest.
- A moved recipe is explained as one that's gone and one that's new. A recipe that breaks is explained as broken, and as new once it's mended.
- A change among a list's extras is explained as one in "the search for extras", which is shown with the list's `-` terms, `others`, `first` and `fill`. It leaves out a recipe that went from being found to being an extra, or the reverse. Extras aren't named if the list had no room for any before the change, or has none after it.
- Nothing is said of a list that the page no longer has if it had `others`, or if a template or a field that the page used has changed too. Nor is anything said of its extras.
- A page of a paged list is given the reasons for its own lookups, and for the list's search and template. If the list is left out or comes back, each page is also told of the first page that was at fault.
- A page that couldn't be written for a while is given all the reasons from meanwhile, so a search may have both gained and lost one recipe.
- When a build or a sweep finds a page in SITE that's left out, the reason is "its recipe is broken", "its template is broken", or that there's a clash. For a list, it's that of the first page at fault. A link or a special file is no source, so its page gets "no source makes it".
