import sim { one_of }
import ./kitchens
import ./model { Kitchen }
import ./samples { chars_with, recipe_text, soup }
import ./true_reasons

fn file(text: Str) -> Found { :file(Frozen.of(copy text.bytes)) }

// Tells the site what's now at or below `root`, and returns a line for each page that's touched.
fn Site.see(edit self, root: Str, files: [(Str, Str)]) -> List<Text> {
  found = Map.of(files, ((path, text)) => (copy path, file(text)))
  touched = @update(Snapshot { roots: Set.of([copy root]), found })
  touched.map((page, reasons) => "{page}: {reasons.list().join("; ")}").sorted()
}

fn Site.put(edit self, path: Str, text: Str) -> List<Text> { @see(path, [(path, text)]) }
fn Site.text(self, page: Str) -> Text { @pages[page].value.utf8_lossy() }

const leek = "title: Leek\ndate: 2027-01-02\ntags: soup\n"

fn kitchen() -> Site {
  var site = Site.new()
  _ = site.put("parts/recipe.html", `{{ title }}: {{ body }}`)
  _ = site.put("pages/soups.html", `{% each tags:soup %}{{ title }}{% end %}`)
  _ = site.put("pages/cakes.html", `{% include? banner %}{% count tags:cake %}`)
  _ = site.put("recipes/soups/leek.recipe", leek)
  site
}

test "a change touches only the pages that asked about it" {
  var site = kitchen()
  expect site.put("recipes/soups/leek.recipe", leek).is_empty()
  expect site.put("recipes/soups/leek.recipe", "{leek}\nBoil.")
    == ["recipes/soups/leek.html: the body of recipes/soups/leek.recipe changed"]
  expect site.put("parts/banner", "Hello") == ["cakes.html: parts/banner is new"]
  expect site.text("recipes/soups/leek.html") == "Leek: Boil."
    and site.text("cakes.html") == "Hello0"
}

test "a page that comes out the same isn't touched" {
  var site = kitchen()
  expect site.put("parts/banner", "").is_empty()
}

test "a folder that's gone takes its recipes with it, and no others" {
  var site = kitchen()
  expect site.see("recipes/soup", []).is_empty()
  expect site.see("recipes/soups", []) == [
    "recipes/soups/leek.html: recipes/soups/leek.recipe is gone",
    "soups.html: the search [tags:soup] lost recipes/soups/leek.recipe (gone)",
  ]
}

test "a broken template leaves its pages out until it's mended" {
  var site = kitchen()
  _ = site.put("recipes/pea.recipe", leek)
  expect site.put("parts/recipe.html", `{% include top %}`)[0]
    == "recipes/pea.html: parts/recipe.html changed; it can't be rendered"
  expect site.problems() == ["parts/recipe.html: line 1: parts/top is missing"]
  expect site.pages.keys().sorted() == ["cakes.html", "soups.html"]

  expect site.put("parts/top", "x")[0] == "recipes/pea.html: parts/top is new"
  expect site.problems().is_empty() and site.pages.size == 4
}

test "a broken recipe is left out of every list until it's mended" {
  var site = kitchen()
  expect site.put("recipes/soups/leek.recipe", "title: Leek\ntags: soup") == [
    "recipes/soups/leek.html: recipes/soups/leek.recipe is broken",
    "soups.html: the search [tags:soup] lost recipes/soups/leek.recipe (broken)",
  ]
  expect site.problems() == ["recipes/soups/leek.recipe: it has no date"]
  expect site.text("soups.html") == ""
  _ = site.put("recipes/soups/leek.recipe", leek)
  expect site.problems().is_empty() and site.text("soups.html") == "Leek"
}

test "a link or a misplaced file is reported and left out, until it's gone" {
  var site = kitchen()
  link: Text = "recipes/soups/leek.recipe"
  _ = site.update(Snapshot { roots: Set.of([link]), found: Map.of_pairs([(link, Found.special)]) })
  expect site.put("pages/recipes/soups/leek.html", "mine").is_empty()
  expect site.pages.keys().sorted() == ["cakes.html", "soups.html"]
    and site.text("soups.html") == ""
  expect site.problems() == [
    "pages/recipes/soups/leek.html: the site's recipes/ is for recipes",
    "{link}: it's a link or a special file",
  ]

  _ = site.see("pages/recipes", [])
  _ = site.see(link, [])
  expect site.problems().is_empty()
}

test "a comma in the name of a folder or a file doesn't make it two names" {
  var site = kitchen()
  _ = site.put("recipes/soups, stews/beef.recipe", leek)
  _ = site.put("recipes/pasta, peas.recipe", leek)
  (search, found) = each(
    (`folder:soups`, "soups/leek;"),
    (`folder:"soups, stews"`, "soups, stews/beef;"),
    (`-id:pasta`, "pasta, peas;soups, stews/beef;soups/leek;"),
  )

  _ = site.put("pages/list.html", "\{% each {search} %}\{\{ id }};\{% end %}")
  expect site.text("list.html") == found
}

test "an item with a comma is split for a term on tags, but not for a path" {
  var site = kitchen()
  _ = site.put("recipes/soup, stew.recipe", "{leek}with:\n- soup, stew")
  (inside, shown) = each(
    (`{% count -tags:$item %}`, "0"),
    (`{% count id:$item %}`, "1"),
    (`{% recipe $item %}{{ title }}{% end %}`, "Leek"),
  )

  _ = site.put("parts/recipe.html", "\{% items with %}{inside}\{% end %}")
  expect site.text("recipes/soup, stew.html") == shown
}

test "a field is unknown if a search that's made leaves out by it, and no good recipe has it" {
  var site = kitchen()
  _ = site.put("recipes/broken.recipe", "a: 1")
  _ = site.put(
    "parts/recipe.html",
    `{% count -a:1 -tags:1 z:1 %}{% count tags:$none -b:$none %}{% if y %}{% count -y:1 %}{% end %}`,
  )
  expect site.unknown_fields() == ["a", "b"]

  _ = site.put("pages/paths.html", `{% count -id:a -folder:b %}`)
  _ = site.see("recipes", [])
  expect site.unknown_fields().is_empty()
}

// Recipes a to e are soups titled A to E, and all.html lists them in twos.
fn paged_kitchen() -> Site {
  var site = Site.new()
  _ = site.put("parts/recipe.html", "")
  _ = site.put(
    "pages/all.html",
    `{% each paged 2 %}{{ title }}{% if x %}{% include x %}{% end %}{% end %}`,
  )
  for id in ["a", "b", "c", "d", "e"] {
    _ = site.put("recipes/{id}.recipe", soup(id.upper_ascii()))
  }

  site
}

test "a list's pages come and go with its length, and an empty one has a page" {
  var site = paged_kitchen()
  expect ["all.html", "all.2.html", "all.3.html"].map(page => site.text(page)) == ["AB", "CD", "E"]
  lost = "the search [all] lost recipes/c.recipe (gone)"
  expect site.see("recipes/c.recipe", [])[..2] == ["all.2.html: {lost}", "all.3.html: {lost}"]
  _ = site.see("recipes", [])
  expect site.pages.keys() == ["all.html"]
}

test "links between a list's pages are written as `url` is" {
  var site = paged_kitchen()
  _ = site.put(
    "pages/a b/é#.xml",
    `{% each paged 3 %}{% end %}{% previous %}{{ item }}{% end %}{% next %}{{ item }}{% end %}`,
  )
  expect site.text("a b/é#.xml") == "../a%20b/%C3%A9%23.2.xml"
  expect site.text("a b/é#.2.xml") == "../a%20b/%C3%A9%23.xml"
}

test "each page of a list is only told of its own recipes" {
  var site = paged_kitchen()
  _ = site.put("pages/all.html", `{% each paged 1 %}{{ title }}{% end %}`)
  (a, b) = ("recipes/a.recipe", "recipes/b.recipe")
  expect site.see(a, [(a, soup("X")), (b, soup("Y"))])
    == ["all.2.html: the title of {b} changed", "all.html: the title of {a} changed"]
}

test "one broken page keeps its whole list out, until it's mended" {
  var site = paged_kitchen()
  why = "the x of recipes/c.recipe changed; it can't be rendered"
  expect site.put("recipes/c.recipe", "{soup("C")}\nx: 1")
    == ["all.2.html: {why}", "all.3.html: {why}", "all.html: {why}"]
  expect site.why_left_out("all.3.html") == :broken_template
  expect site.why_left_out("all.4.html") is none
  expect site.put("parts/x", "").size == 3 and site.problems().is_empty()
}

test "a file or a folder in pages/ keeps its name, and the list that wanted it is left out" {
  var site = paged_kitchen()
  mine = each("all.3.html", "all.3.html/a/b.css")
  expect site.put("pages/{mine}", "Mine").has("all.html: a clash began at all.3.html")
  expect site.text(mine) == "Mine" and not site.pages.has("all.2.html")
  expect site.problems() == ["all.3.html: pages/all.html would make it, but pages/ has that name"]
  expect site.see("pages/{mine}", []).has("all.2.html: the clash at all.3.html ended")
  expect site.text("all.3.html") == "E" and site.problems().is_empty()
}

test "an extra is named when a new date or a tag moves it in or out" {
  var site = paged_kitchen()
  _ = site.put("pages/all.html", `{% each id:c -tags:nuts fill 2 %}{{ title }}{% end %}`)
  (a, b) = ("recipes/a.recipe", "recipes/b.recipe")
  extras = "all.html: the search for extras [-tags:nuts newest fill 2]"
  expect site.put(b, "title: B\ndate: 2027-01-03")
    == ["{extras} gained {b} (moved up) and lost {a} (pushed out)"]
  expect site.put(b, "title: B\ndate: 2027-01-03\ntags: nuts")
    == ["{extras} gained {a} (next in line) and lost {b} (no longer matches)"]
  expect site.text("all.html") == "CA"
}

test "through any history, a topped-up list has no repeats or nuts, and each change names a recipe" (
  steps: List<(Place, Small, Small)>,
) {
  var site = Site.new(), files = Map<Text, Found>()
  _ = site.put("pages/found.html", `{% each id:a -tags:nuts %}{{ id }} {% end %}`)
  _ = site.put("pages/safe.html", `{% each -tags:nuts %}{{ id }} {% end %}`)
  _ = site.put("pages/box.html", `{% each id:a -tags:nuts fill 2 %}{{ id }} {% end %}`)
  for (place, day, tags) in steps {
    before = site.ids_in("box.html")
    path = Step.cook(place, 0, day, tags).take_in(edit files)
    touched = site.update(Snapshot { roots: Set.of([path]), found: files })
    (shown, safe) = (site.ids_in("box.html"), site.ids_in("safe.html"))
    expect shown.size == min(safe.size, 2) and shown.size == Set.of(shown).size
    expect shown.all(id => safe.has(id))
      and site.text("box.html").starts_with(site.text("found.html"))
    if Set.of(shown) != Set.of(before) {
      expect touched["box.html"].list().any(reason => reason.contains(path))
    }
  }
}

fn Site.ids_in(self, page: Str) -> List<Text> { @text(page).words().map(id => copy id) }

test "a search that went with its value is still explained, but not one that was reworded" {
  var site = tag_kitchen()
  _ = site.put("pages/cloud.html", `{% values tags %}{{ item }}{% count tags:$item %}{% end %}`)
  _ = site.put("pages/like.html", `{% recipe a %}{% each tags:$tags %}{{ tags }}{% end %}{% end %}`)
  a = "recipes/a.recipe"
  _ = site.put(a, recipe_text(tags: "hot"))
  [cloud, like, ..] = site.put(a, recipe_text(tags: "cold")) else panic("both pages are touched")
  expect like == "like.html: the tags of {a} changed"
  expect cloud.trim_prefix("cloud.html: ").split_text("; ").map(reason => copy reason).sorted() == [
    "the search [tags:hot] lost {a} (no longer matches)",
    "the values of tags gained cold and lost hot",
  ]
}

test "short lists on many pages share their search for extras" {
  var site = Site.new()
  _ = site.put("parts/recipe.html", `{% each folder:$folder others fill 2 %}{{ id }}{% end %}`)
  for n in 0..20 { _ = site.put("recipes/{n}.recipe", soup("Dish")) }

  expect site.memory.entries.count((lookup, _) => lookup is :search(_)) == 1
}

fn tag_kitchen() -> Site {
  var site = Site.new()
  _ = site.put("parts/recipe.html", "")
  _ = site.put("pages/t/[tags].html", `{{ item }}{% each tags:$item paged 1 %}{% end %}`)
  _ = site.put("recipes/a.recipe", recipe_text(tags: "stir fry"))
  _ = site.put("recipes/b.recipe", recipe_text(tags: "stir fry"))
  site
}

test "a value's pages are told that it came, went, was spelled anew or clashed" {
  var site = tag_kitchen()
  _ = site.put("pages/t/[tags].html", `{{ item }}`)
  a = "recipes/a.recipe"
  expect site.put(a, recipe_text(tags: "Stir Fry, hot")) == [
    "t/hot.html: the values of tags gained hot",
    "t/stir-fry.html: the values of tags now spell stir fry as Stir Fry",
  ]
  expect site.put(a, recipe_text(tags: "Stir Fry, stir-fry")) == [
    "t/hot.html: the values of tags lost hot",
    "t/stir-fry.html: the values of tags gained stir-fry; a clash began at t/stir-fry.html",
  ]
  expect site.put(a, recipe_text(tags: "Stir Fry"))
    == ["t/stir-fry.html: the values of tags lost stir-fry; the clash at t/stir-fry.html ended"]
}

test "my own page silently replaces all of a value's, even if it's broken or they would clash" {
  var site = tag_kitchen()
  if each(true, false) {
    _ = site.put("recipes/a.recipe", recipe_text(tags: "stir fry, stir-fry"))
  }

  _ = site.put("pages/t/stir-fry.html", "Mine")
  expect site.text("t/stir-fry.html") == "Mine" and site.pages.size == 3
  expect site.problems().is_empty()

  _ = site.put("pages/t/stir-fry.html", `{% end %}`)
  expect site.pages.size == 2 and site.problems().size == 1
}

test "any other file or folder in the way of a value's pages is a clash" {
  var site = tag_kitchen()
  (mine, page) =
    each(("t/stir-fry.2.html", "t/stir-fry.2.html"), ("t/stir-fry.html/a.css", "t/stir-fry.html"))
  _ = site.put("pages/{mine}", "Mine")
  expect site.pages.keys().sorted() == ["recipes/a.html", "recipes/b.html", mine]
  expect site.problems()
    == ["{page}: pages/t/[tags].html for \"stir fry\" would make it, but pages/ has that name"]
}

test "a slug can have 200 bytes, and no more" {
  var site = tag_kitchen()
  longest = "é".repeat(100)
  _ = site.put("recipes/a.recipe", recipe_text(tags: "{longest}!, {longest}a"))
  expect site.pages.has("t/{longest}.html") and site.pages.size == 4
  expect site.problems() is [only] and only.contains("\"{longest}a\" gets no page")
}

test "a [FIELD] template that's broken is reported, though it has no values" {
  var site = Site.new()
  (field, text) = each(("id", ""), ("body", ""), ("url", ""), ("Tags", ""), ("tags", `{% end %}`))
  expect site.put("pages/[{field}].xml", text).is_empty()
  expect site.problems() is [only] and only.starts_with("pages/[{field}].xml: ")
}

test "whatever a tag is, its page is in the template's folder, and is over no other" (tag: Text) {
  var site = tag_kitchen()
  _ = site.put("pages/t/[tags].html", `{{ item }}`)
  _ = site.put("pages/t/up.html", "Mine")
  before = copy site.pages
  _ = site.put(
    "recipes/c.recipe",
    recipe_text(tags: each("{tag}", "../{tag}", "{tag}/../up", "up.html/{tag}")),
  )
  for page, _ in site.pages {
    if before.has(page) or page == "recipes/c.html" { continue }
    expect page.starts_with("t/") and page.count("/") == 1 and page.count(".") == 1
  }

  // A tag such as "../stir fry" has the slug of another, and then neither gets the page.
  for page, contents in before {
    has_clash = site.problems().any(problem => problem.starts_with("{page}: it would be made by"))
    expect site.pages.get(page) == if has_clash { none } else { contents }
  }
}

// Whether a list that leaves out `word` shows a recipe that has `tag`.
fn slips_through(tag: Str, word: Str) -> Bool {
  var site = Site.new()
  _ = site.put("pages/safe.html", "\{% count -tags:\"{word}\" %}")
  _ = site.put("recipes/pesto.recipe", "title: Pesto\ndate: 2027-01-01\ntags: dinner, {tag}")
  site.text("safe.html") != "0"
}

test "a tag that was pasted from a web page is still left out" {
  pasted = each("pine\u{a0}nuts", "pine  nuts", "pine nuts\u{200b}", "pi\u{ad}ne nuts")
  expect not slips_through(pasted, "pine nuts")
}

test "a tag and a term that read alike match, whatever can't be seen in either" {
  set_time_limit(120s)
  plain = "pine nuts"
  var spellings = List<Text>()
  for space in chars_with("White_Space").filter(c => c != '\n') {
    spellings += ["pine{space}nuts", "{space}pine {space}nuts{space}"]
  }

  for number, unseen in chars_with("Default_Ignorable_Code_Point") {
    at = number % (plain.size + 1)
    spellings += ["{plain[..at]}{unseen}{plain[at..]}", "{unseen} pine {unseen} nuts {unseen}"]
  }

  for spelling in spellings {
    expect not slips_through(spelling, plain) and not slips_through(plain, spelling)
  }
}

test "a tag that reads differently is another tag" {
  expect slips_through(each("pinenuts", "pine", "pine nut", "piné nuts"), "pine nuts")
}

// The generated histories below use few paths and values, so that they often overlap.
table Place | path: Str {
  a         | "recipes/a.recipe"
  b         | "recipes/b.recipe"
  soups_a   | "recipes/soups/a.recipe"
  soups_b   | "recipes/soups/b.recipe"
}

table Template | path: Str {
  home         | "pages/index.html"
  second       | "pages/index.2.html"
  per_tag      | "pages/[tags].html"
  own_tag      | "pages/soup.html"
  other        | "pages/more/other.html"
  dish         | "parts/recipe.html"
  card         | "parts/card"
}

table Body | text: Str {
  top      | `{% each tags:soup newest first 2 %}{{ title }}{% end %}`
  no_nuts  | `{% each -tags:nuts alphabetical %}{% include card %}{% else %}none{% end %}`
  folder   | `{% count folder:soups %}{% include? card %}`
  named    | `{% recipe soups/a %}{{ date }}{% end %}`
  related  | `{{ title }}{% each tags:$tags others oldest first 1 %}{{ url }}{% end %}`
  paged    | `{% each oldest paged 1 %}{% include card %}{% end %}`
  tagged   | `{% each tags:$item paged 1 %}{{ title }}{% end %}{% next %}{{ item }}{% end %}`
  filled   | `{% each tags:nuts others fill 2 %}{{ id }};{% end %}`
  broken   | `{% end %}`
}

type Small = Int where 0 <= it <= 2

type Step =
  | cook(Place, title: Small, day: Small, tags: Small)
  | write(Template, Body)
  | drop_recipe(Place)
  | drop_template(Template)
  | drop_soups

// Takes a step in `files`, and returns the path that it changed.
fn Step.take_in(self, edit files: Map<Text, Found>) -> Text {
  (path, text): (Text, Text?) = match self {
    // Day 0 makes a broken recipe.
    :cook(place, title, day, tags) =>
      (place.path, recipe_text("{title}", day, ["soup", "nuts", "soup, nuts"][tags]))
    :write(template, body) => (template.path, body.text)
    :drop_recipe(place) => (place.path, none)
    :drop_template(template) => (template.path, none)
    :drop_soups => ("recipes/soups", none)
  }

  files.retain((other, _) => not other.starts_with(path))
  if text is some(contents) { files[path] = file(contents) }
  path
}

test "after any history, the site equals a fresh one, and each change was explained" (
  batches: List<List<Step>>,
) {
  var site = Site.new(), files = Map<Text, Found>()
  first: List<Step> = [
    :write(:home, :top),
    :write(:other, :no_nuts),
    :write(:dish, :related),
    :write(:per_tag, :tagged),
    :write(:card, :named),
  ]
  for batch in [first] + batches {
    var roots = Set<Text>()
    for step in batch { roots.add(step.take_in(edit files)) }
    var found = copy files
    found.retain((path, _) => roots.any(root => path.starts_with(root)))
    before = copy site.pages
    touched = site.update(Snapshot { roots, found })

    var fresh = Site.new()
    _ = fresh.update(Snapshot { roots: Set(), found: files })
    expect site.pages == fresh.pages and site.problems() == fresh.problems()
    expect site.memory.entries == fresh.memory.entries
    for page in before.keys() + site.pages.keys() + touched.keys() {
      expect touched.has(page) == (before.get(page) != site.pages.get(page))
    }

    expect touched.all((_, reasons) => not reasons.list().is_empty())
  }
}

// What a reader of the kitchen would find at and below `roots`.
fn snapshot_of(kitchen: Kitchen, roots: [Text]) -> Snapshot {
  var found = Map<Text, Found>()
  for path, source in kitchen.files {
    if roots.any(root => path == root or path.starts_with("{root}/")) {
      found[path] = file(source.text)
    }
  }

  Snapshot { roots: Set.of(roots), found }
}

fn Site.texts(self) -> Map<Text, Text> { Map.of(@pages.keys(), page => (page, @text(page))) }

test "generated recipes and templates give the model's pages, through any history" (length: u32) {
  set_time_limit(120s)
  var site = Site.new(), now = kitchens.any_kitchen(), changed = copy layout.top_folders
  for _ in 0..=length % 8 {
    _ = site.update(snapshot_of(now, changed))
    expect site.texts() == now.site() and site.unknown_fields() == now.unknown_fields()
    changed = kitchens.change_some(edit now)
  }
}

test "through any history, a touched page is given all its true reasons, and no others" (
  length: u32,
) {
  set_time_limit(120s)
  var site = Site.new(), before = Kitchen {}
  var now = kitchens.any_kitchen(), changed = copy layout.top_folders
  for _ in 0..=length % 16 {
    touched = site.update(snapshot_of(now, changed))
    given = Map.of(touched.keys(), page => (page, Set.of(touched[page].list())))
    expect given == true_reasons.of_site(before, now)
    expect touched.all((_, reasons) => not reasons.list().is_empty())
    before = now
    changed = kitchens.change_some(edit now)
  }
}

// Returns a search, and a template that shows its list and then the same list topped up.
fn any_twin_lists() -> (Text, Text) {
  terms: Text = one_of(["", "tags:soup", "tags:$tags", "-tags:nuts", "tags:soup -tags:$tags"])
  order: Text = one_of(["", "newest", "oldest"])
  search =
    "{terms} {one_of(["", "others"])} {order} {one_of(["", "first 1", "first 2", "first 3"])}"
  lists: List<Text> = [search, "{search} fill {2 + Sim.below(3)}"]
  (search, lists.map(list => "\{% each {list} %}\{\{ id }} \{% end %}").join("|"))
}

// Reads what was found, or the extras, off a page of twin lists.
fn paths_on(page: [u8], are_extras: Bool) -> List<Text> {
  text = page.utf8_lossy()
  (found, some(all)) = text.cut('|') else panic("it has two lists")
  ids = if are_extras { all.trim_prefix(found) } else { found }
  ids.words().map(id => "recipes/{id}.recipe")
}

fn expect_true_of_the_list(reason: Str, search: Str, before: [Text], after: [Text]) {
  (name, some(news)) = reason.cut(']') else panic("a search is shown in brackets")
  expect name.cut_text("first ").1?.get(0) == search.cut_text("first ").1?.get(0)
  (gains, losses) = news.cut_text(" lost ")
  for path in gains.words().filter(word => word.starts_with("recipes/")) {
    expect after.has(path) and not before.has(path)
  }

  for path in (losses else "").words().filter(word => word.starts_with("recipes/")) {
    expect before.has(path) and not after.has(path)
  }

  expect before != after
}

test "through any history, what a reason says of a list can be seen on the page" (length: u32) {
  set_time_limit(120s)
  var site = Site.new(), files = Map<Text, Found>(), search = ""
  for round in 0..10 + length % 20 {
    for _ in 0..=Sim.below(2) {
      path = "recipes/{Sim.below(6)}.recipe"
      if round == 0 or Sim.below(8) == 0 {
        (written, template) = any_twin_lists()
        (search, files["parts/recipe.html"]) = (written, file(template))
      } else if Sim.below(5) == 0 {
        files.swap_remove(path)
      } else {
        tags: Text = one_of(["", "soup", "nuts", "soup, nuts"])
        files[path] = file(recipe_text(day: 1 + Sim.below(6), tags: tags))
      }
    }

    before = copy site.pages
    for page, reasons in site.update(Snapshot { roots: Set.of(layout.top_folders), found: files }) {
      expect not reasons.list().is_empty()
      (some(was), some(now)) = (before.get(page), site.pages.get(page)) else continue
      for reason in reasons.list() {
        if not reason.starts_with("the search") { continue }
        are_extras = reason.starts_with("the search for extras")
        (earlier, later) = (paths_on(was.value, are_extras), paths_on(now.value, are_extras))
        expect_true_of_the_list(reason, search, earlier, later)
      }
    }
  }
}
