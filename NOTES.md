# Notes

## Open questions
- **What should a page with a broken template become?** Keeping its last good version would make the site depend on its history, and a full rebuild could not match it. So the page is left out of the site until the template is mended, and the problem is reported. A broken recipe is left out in the same way.
- **What if a source can't be read at all,** as with a failing disk or a missing permission? That isn't taken for a removal. The whole site stays as it is, and the watcher says why and keeps trying.

## Rules that must always hold
1. Once things settle, my site is byte for byte what a full rebuild would make, even if events were lost.
2. A list shows just the recipes that belong in it, in order. A list without nuts never shows a recipe that's tagged nuts, and taking a recipe out of a top ten brings in the next one.
3. A page whose lookups give the same answers is left untouched.
4. A lookup that found nothing is remembered too, so a page changes when the recipe or file that it wanted arrives.
5. I'm told why each page was touched.
6. A visitor never gets half a page.
7. Nothing is changed outside the site's folder, and a folder of my own files is never taken for a site.
