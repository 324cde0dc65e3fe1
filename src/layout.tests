expect page_of("recipes/soups/leek.recipe") == "recipes/soups/leek.html"
expect role_of("pages/a/feed.xml") == :template("a/feed.xml")
expect role_of("pages/style.css") == :asset("style.css")
expect role_of("parts/header.html") == :part
expect link("a/b/c.html", "recipes/crème #1.html") == "../../recipes/cr%C3%A8me%20%231.html"

test "backups, hidden files and other folders are ignored" {
  path = each("pages/a.html~", "pages/#a.html#", "recipes/.old/a.recipe", "recipes/a.txt", "site/a")
  expect role_of(path) is none
}

test "no page can take another's name, or the name of another's folder" {
  names: List<Text> = ["recipes", "pages", "a", "a.html", "a.recipe"]
  var paths = copy names
  for _ in 0..2 {
    paths = names + paths.flat_map(path => names.map(name => "{path}/{name}"))
  }

  for a in paths {
    page = page_of(a) else continue
    for b in paths {
      if a == b or b.starts_with("{a}/") { continue }  // A disk can't hold both of these.
      other = page_of(b) else continue
      expect other != page and not other.starts_with("{page}/")
    }
  }
}

test "a later page's name leads back to its list, and no other name does" {
  expect numbered("a.b/soups.html", 1) == "a.b/soups.html"
  expect numbered("a.b/v.2.xml", 10) == "a.b/v.2.10.xml"
  expect without_number("a.b/v.2.10.xml") == ("a.b/v.2.xml", 10)
  expect without_number(each("a.html", "a.1.html", "a.02.html", "a.+2.html", "a.2/b.html")) is none
}

test "only a template that's named for a field, and nothing more, makes a page for each value" {
  expect pattern_of("pages/[a]/[b_2].xml")
    == Pattern { folder: "[a]/", field: "b_2", extension: ".xml" }
  expect role_of(each("pages/[tags].html", "pages/a/[Tags].html")) == :per_value
  page = each("[tags].css", "a[tags].html", "[tags].2.html", "[].html", "[a b].html", "[a]/b.html")
  expect page_of("pages/{page}") == page
  expect role_of("parts/[tags].html") == :part
  expect role_of("pages/recipes/[tags].html") is some(:misplaced(_))
}
