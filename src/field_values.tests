// Each row has a recipe's id, and the lines after its title and date.
fn values(field: Str, rows: [(Str, Str)]) -> List<Text> {
  var all = Sources()
  for (id, lines) in rows {
    all["{id}.recipe"] = :recipe(recipe.parse(id, "title: Dish\ndate: 2027-01-01\n{lines}"))
  }

  of_field(all, field)
}

test "a value is spelled as it first appears in the first recipe by path" {
  rows = [("b", "tags: SOUP, Gluten  Free, Éclair"), ("a", "tags: Soup, gluten free, soup, Zest")]
  expect values("tags", rows) == ["gluten free", "Soup", "Zest", "Éclair"]
  expect values("diet", rows).is_empty()
}

test "values are the pieces between commas that can be seen, or whole folders" {
  rows = [("pies, tarts/small/a", "tags: \u{200b}\n- nuts ,\u{a0}eggs,, \u{ad}")]
  expect values("tags", rows) == ["eggs", "nuts"]
  expect values("folder", rows) == ["pies, tarts", "pies, tarts/small"]
}

test "a slug keeps letters, accents and digits, with one dash for each gap between them" {
  expect slug("Crème Brûlée!") == "crème-brûlée" and slug("CRE\u{300}ME") == "crème"
  expect slug("../../up") == "up" and slug("../..") == "" and slug("") == ""
  expect slug(" 5 -- a_day.html ") == "5-a-day-html"
  expect slug("pi\u{ad}ne\u{a0}nuts") == "pine-nuts"
  expect slug("दाल ३ 汤 ½ 🥜") == "दाल-३-汤"
  expect slug("Straße") == "strasse" and slug("STRASSE") == "strasse"
}

test "a value and its slug have the same slug" (value: Text) {
  expect slug(slug(value)) == slug(value)
}
