import ./memory { Memory, PageId }
import ./samples { chars_with }
import ./sources { Updates }

const kitchen: [(Str, Str)] = [
  ("soups/leek", "title: Leek & <b>\ndate: 2027-01-03\ntags: soup\nwith: bread, gone\n\nA\n\nB"),
  ("soups/pea", "title: Pea\ndate: 2027-01-02\ntags: soup, dinner"),
  ("satay", "title: Satay\ndate: 2027-01-04\ntags: Dinner, nuts"),
  ("bread", "title: Bread\ndate: 2027-01-01"),
]

// Renders the source at `path`, with `text` as the template of both a page and each recipe.
fn rendered(text: [u8], path: Str = "pages/a.html") -> Text {
  var all = Updates()
  for (id, contents) in kitchen {
    all[layout.recipe_path(id)] = :recipe(recipe.parse(id, contents))
  }

  for file in ["pages/a.html", "pages/a.css", "parts/recipe.html"] {
    all[file] = :file(Frozen.of(copy text))
  }

  all["parts/card"] = :file(Frozen.of(copy `[{{ title }}]`.bytes))
  var known = Memory.new()
  _ = known.update(all)
  first = layout.page_of(path) else panic("this source makes a page")
  var asker = Asker(known, PageId { series: first })
  page = render(Job { first, maker: Maker { source: path } }, edit asker) catch BadPage(e) {
    return e.message
  }

  page.value.utf8_lossy()
}

fn leek(text: Str) -> Text { rendered(text, "recipes/soups/leek.recipe") }

test "a list shows what its search finds, or its else" {
  expect rendered(`{% each tags:dinner -tags:Nuts %}{{ title }} {{ url }}{% end %}`)
    == "Pea ./recipes/soups/pea.html"
  expect rendered(`{% each newest first 2 %}{{ id }} {% end %}`) == "satay soups/leek "
  expect rendered(`{% each tags:cake %}x{% else %}No cakes{% end %}`) == "No cakes"
  expect rendered(`{% count %} {% count folder:soups %}`) == "4 2"
}

test "a term that only looks like -tags:nuts is refused" {
  advice = "pages/a.html: line 1: write a term for each value, or put this one in quotes"
  expect rendered("\{% each -tags:nuts\u{a0}newest %}\{\{ title }}\{% end %}") == advice

  quoted = each("'nuts'", "\u{201c}nuts\u{201d}")
  expect rendered("\{% each -tags:{quoted} %}\{\{ title }}\{% end %}")
    == "pages/a.html: line 1: only straight double quotes can go around a value"
}

test "whatever quotes or spaces are around a value, it means the same or is refused" {
  (before, value, after) = each(
    (`{% each -tags:`, "nuts", `newest %}{{ title }}{% end %}`),
    (`{% recipe `, "bread", `%}{{ title }}{% end %}`),
    (`{% recipe bread %}{% include? `, "card", `%}{% end %}`),
  )

  quotes = chars_with("Quotation_Mark") + ['`']
  var spellings = quotes.flat_map(left => quotes.map(right => "{left}{value}{right} "))
  for space in chars_with("White_Space") { spellings += ["{value}{space}", "{space}{value} "] }

  meant = rendered("{before}{value} {after}")
  for spelling in spellings {
    page = rendered(before + spelling + after)
    expect page == meant or page.starts_with("pages/a.html: line ")
  }
}

test "a value can have an apostrophe, or have quotes inside straight double ones" {
  expect rendered(`{% count -tags:'nduja -tags:kids' -tags:"'hot'" %}`) == "4"
}

test "a recipe's page shows its fields, escaped" {
  expect leek(`{{ title }}|{{ serves }}|{{ root }}`) == "Leek &amp; &lt;b&gt;||../../"
  expect leek(`{% items body %}<p>{{ item }}{% end %}`) == "<p>A<p>B"
  expect leek(`{% if tags %}a{% end %}{% if serves %}b{% else %}c{% end %}`) == "ac"
}

test "a recipe can be named, and may not exist" {
  expect rendered(`{% recipe bread %}{{ title }}{% end %}{% recipe x %}{% else %}!{% end %}`)
    == "Bread!"
  expect leek(
    `{% items with %}{% recipe $item %}{{ title }}{% else %}{{ item }}?{% end %}{% end %}`
  ) == "Breadgone?"
}

test "a search can use the recipe at hand" {
  expect leek(`{% each tags:$tags others %}{{ id }}{% end %}`) == "soups/pea"
  expect leek(`{% each others newest first 2 %}{{ id }} {% end %}`) == "satay soups/pea "
  expect leek(`{% each others oldest first 1 %}{{ id }}{% end %}`) == "bread"
  expect leek(`{% count tags:$serves %} {% count -tags:$serves %}`) == "0 4"
  expect rendered(`{% count -tags:$tags %}`, "recipes/soups/pea.recipe") == "1"
}

test "a value's empty pieces don't count, and one with no others is like a missing field" {
  nothing = each("", " ", ",", " ,\u{a0}, \u{200b}")
  expect leek("\{% count tags:\"{nothing}\" %} \{% count -tags:\"{nothing}\" %}") == "0 4"
  expect leek("\{% count tags:\"soup,{nothing},dinner\" %}") == "1"
}

fn ids(search: Str) -> Text {
  leek("\{% each {search} %}\{\{ id }};\{% else %}none\{% end %}")
}

test "a list without nuts is never topped up with nuts" {
  expect ids("tags:dinner -tags:nuts fill 9") == "soups/pea;soups/leek;bread;"
  expect ids("tags:cake -tags:\"nuts, soup\" -id:bread fill 1") == "none"

  // The search gives up at `$serves`, before it comes to the nuts.
  expect ids("tags:$serves -tags:nuts -tags:$tags fill 9") == "bread;"
}

test "a search that finds nothing for want of a field needs a recipe for its extras" {
  expect ids("tags:$serves others fill 2") == "satay;soups/pea;"
  (search, word) = each(("others", "others"), ("-tags:$avoid", "avoid"))
  expect rendered("\{% each tags:\"\" {search} fill 1 %}\{% end %}")
    .starts_with("pages/a.html: line 1: `{word}` needs a recipe")
}

test "`fill` can be as large as `first`, which still limits the list" {
  expect ids("id:bread others fill 72057594037927935") == "bread;satay;soups/pea;"
  expect ids("tags:soup first 0 fill 3") == "none"
}

test "`values` goes through all the site's, with the recipe at hand left as it is" {
  expect rendered(`{% values tags %}{{ item }}={% count tags:$item %};{% end %}`)
    == "Dinner=2;nuts=1;soup=2;"
  expect leek(`{% values folder %}{{ item }} {{ id }}{% end %}`) == "soups soups/leek"
  expect rendered(`{% values diet %}x{% else %}none{% end %}`) == "none"
}

test "`slug` is encoded for a link, and needs an item" {
  expect leek(`{% items title %}{% slug %}{% end %}`) == "leek-b"
  expect slug_for_link("Crème Brûlée!") == "cr%C3%A8me-br%C3%BBl%C3%A9e"
  expect leek(`{% slug %}`).starts_with("parts/recipe.html: line 1: `slug` is only known inside")
}

test "an unpaged page is 1 of 1, and a recipe can still have a field named page" {
  expect leek(
    `{% page %}/{% pages %}{{ page }}{% previous %}p{% end %}{% next %}n{% else %}.{% end %}`
  ) == "1/1."
}

test "a part is included with the recipe at hand, and may be optional" {
  expect rendered(`{% recipe bread %}{% include card %}{% end %}{% include? banner %}`) == "[Bread]"
  expect rendered(`{% include banner %}`) == "pages/a.html: line 1: parts/banner is missing"
}

test "a file that isn't a template is copied" {
  expect rendered(`{{ a }}`, "pages/a.css") == `{{ a }}`
}

test "a mistake names the file that it's in" {
  expect rendered(`{% include card %}`)
    == "parts/card: line 1: `title` needs a recipe, so put it inside `each` or `recipe`"
  expect leek("\n\{\{ item }}")
    == "parts/recipe.html: line 2: `item` is only known inside `items`, `values`, `previous` or `next`, or on a value's page"
  expect leek(`{% if a %}`) == "parts/recipe.html: line 1: this `if` needs its `end`"
  expect leek(`{% include recipe.html %}`)
    == "parts/recipe.html: blocks or includes nest too deeply, or include themselves"
}

expect rendered([0xff]) == "pages/a.html: it isn't UTF-8"

fn nested(blocks: Int, inside: Str) -> Text {
  rendered(`{% recipe bread %}`.repeat(blocks) + inside + `{% end %}`.repeat(blocks))
}

test "a page can nest 200 deep, counting its own template, and no deeper" {
  too_deep = "pages/a.html: blocks or includes nest too deeply, or include themselves"
  expect nested(199, "x") == "x" and nested(200, "x") == too_deep
  expect nested(198, `{% include card %}`) == "[Bread]"
  expect nested(199, `{% include card %}`) == too_deep
}
