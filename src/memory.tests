import ./samples { dish }
import ./search { Order, Query }
import ./sources { Source }

// Changes one source, and returns the pages that are told of it.
fn Memory.put(edit self, path: Str, source: Source?) -> Text {
  var updates = Updates()
  updates[path] = source
  (_, shifts) = @update(updates)
  shifts.flat_map(shift => shift.pages.map(page => copy page.series)).sorted().join(" ")
}

fn two_newest_soups() -> Lookup {
  :search(Query { wanted: ["tags:soup"], order: :newest, limit: 2 })
}

test "a lookup that found nothing is remembered" {
  var memory = Memory.new()
  expect memory.ask(PageId { series: "home" }, :file("banner")) == :nothing
  expect memory.ask(PageId { series: "pick" }, :field("leek", "title")) == :nothing
  expect memory.ask(PageId { series: "soups" }, two_newest_soups()) is :recipes([])

  expect memory.put("banner", :file(Frozen.of(List<u8>()))) == "home"
  expect memory.put("leek", dish(1, "soup", title: "Leek")) == "pick soups"
}

test "a top two only changes with its members or their order" {
  var memory = Memory.new()
  for day in 2..=4 {
    _ = memory.put("soup{day}", dish(day, "soup", title: "Soup"))
  }

  expect memory.ask(PageId { series: "soups" }, two_newest_soups()) is :recipes(["soup4", "soup3"])

  expect memory.put("stew", dish(9, "dinner", title: "Stew")) == ""
  expect memory.put("soup1", dish(1, "soup", title: "Too old")) == ""
  expect memory.put("soup4", dish(5, "soup, dinner", title: "Renamed")) == ""
  expect memory.put("soup4", none) == "soups"
  expect memory.ask(PageId { series: "soups" }, two_newest_soups()) is :recipes(["soup3", "soup2"])
}

test "forgetting a page keeps what other pages asked" {
  var memory = Memory.new()
  for page in ["a", "b"] { _ = memory.ask(PageId { series: page }, two_newest_soups()) }
  memory.forget(PageId { series: "a" })
  expect memory.put("leek", dish(1, "soup", title: "Leek")) == "b"
  memory.forget(PageId { series: "b" })
  expect memory.entries.is_empty() and memory.asked_by.is_empty()
}

type Small = Int where 1 <= it <= 3
data Dish { title: Small, day: Small, is_soup: Bool }

test "just the answers that differ from fresh ones are reported" (
  batches: List<List<(Small, Dish?)>>,
  order: Order,
) {
  asked: List<Lookup> = [
    :search(Query { wanted: ["tags:soup"], order, limit: 2 }),
    :search(Query { unwanted: ["tags:soup"], order }),
    :field("1", "title"),
  ]
  var memory = Memory.new()
  for batch in batches {
    before = asked.map(lookup => memory.ask(PageId { series: "page" }, lookup))
    var updates = Updates()
    for (path, wanted) in batch {
      updates["{path}"] =
        wanted.map(d => dish(d.day, if d.is_soup { "soup" } else { "" }, title: "{d.title}"))
    }

    (_, shifts) = memory.update(updates)
    for at, lookup in asked {
      fresh = lookup.answer(memory.sources)
      expect memory.ask(PageId { series: "page" }, lookup) == fresh
      expect shifts.any(shift => shift.lookup == lookup) == (fresh != before[at])
    }
  }
}
