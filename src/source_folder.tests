import file_details
import system { FakeDisk }

fn disk() -> FakeDisk {
  var fake = FakeDisk.new()
  paths: List<Text> = [
    "recipes/soups/leek.recipe", "recipes/soups/leek.recipe~", "recipes/soups/notes.txt",
    "recipes/.old/pea.recipe", "pages/index.html", "drafts/a.recipe",
  ]
  for path in paths { fake.files["in/{path}"] = [] }
  fake
}

with Fs, Disk, FileInfo, FileControl = disk()

fn paths_found(paths: [Text]) -> Text { read("in", paths).found.keys().join(" ") }

test "only the sources are read" {
  expect paths_found(layout.top_folders) == "pages/index.html recipes/soups/leek.recipe"
  expect paths_found(["pages/index.html", "drafts", "recipes/.old/pea.recipe"])
    == "pages/index.html"
}

test "a path with nothing at it is still covered" {
  snapshot =
    read("in", ["recipes/soups/leek.recipe", "recipes/soups", "pages/index.html/a", "parts/b"])
  expect snapshot.roots == Set.of(["recipes/soups", "pages/index.html/a", "parts/b"])
  expect snapshot.found.keys() == ["recipes/soups/leek.recipe"]
}

test "a link isn't followed" {
  file_details.make_symlink("../drafts", "in/recipes/linked")
  expect read("in", ["recipes"]).found["recipes/linked"] == :special
  expect paths_found(["recipes/linked/a.recipe"]) == ""
}

test "what can't be read isn't taken to be gone" {
  Fs.denied = [each("in/recipes/soups", "in/recipes/soups/leek.recipe")]
  expect read("in", ["recipes"]) fails io.Error { reason: :denied, .. }
}

test "a folder with neither recipes nor pages is refused" {
  expect read("in/drafts", ["recipes"]) fails NotASource {}
}
