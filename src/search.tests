import ./recipe

// Each row has a recipe's id, title, date and tags.
fn sources_of(rows: [(Str, Str, Str, Str)]) -> Sources {
  var all = Sources()
  for (id, title, date, tags) in rows {
    all[id] = :recipe(recipe.parse(id, "title: {title}\ndate: {date}\ntags: {tags}"))
  }

  all["style.css"] = :file(Frozen.of(List<u8>()))
  all
}

const kitchen: [(Str, Str, Str, Str)] = [
  ("soups/pea", "pea", "2027-01-02", "soup, dinner"),
  ("soups/almond", "White gazpacho", "9999-12-31", "soup, dinner, Nuts"),
  ("stew", "Beef stew", "1066-10-14", "dinner"),
  ("soups/leek", "Leek", "2027-01-02", "soup"),
]

fn found(query: Query) -> Text { query.run(sources_of(kitchen)).join(" ") }

test "a recipe needs every wanted label, and no unwanted one" {
  expect found(Query { wanted: ["tags:dinner"], unwanted: ["tags:nuts"] }) == "soups/pea stew"
  expect found(Query { wanted: ["tags:dinner", "folder:soups"] }) == "soups/almond soups/pea"
  expect found(Query { wanted: ["tags:soup"], unwanted: ["tags:soup"] }) == ""
  expect Query {}.run(Sources()).is_empty()
}

test "each order breaks ties by path" {
  expect found(Query {}) == "soups/almond soups/leek soups/pea stew"
  expect found(Query { order: :newest }) == "soups/almond soups/leek soups/pea stew"
  expect found(Query { order: :oldest }) == "stew soups/leek soups/pea soups/almond"
  expect found(Query { order: :by_title }) == "stew soups/leek soups/pea soups/almond"
}

test "a limit keeps the first of those that match" {
  expect found(Query { unwanted: ["tags:nuts"], order: :newest, limit: 1 }) == "soups/leek"
  expect found(Query { limit: 0 }) == ""
  expect found(Query { limit: 9 }) == found(Query {})
}

test "a query describes itself" {
  query = Query { wanted: ["tags:soup"], unwanted: ["tags:nuts"], order: :newest, limit: 10 }
  expect query.describe() == "tags:soup -tags:nuts newest first 10"
  expect Query {}.describe() == "all"
}
