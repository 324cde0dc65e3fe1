import clock { FakeRandom }
import file_details
import system { FakeDisk }

with Fs, Disk, FileInfo, FileControl = FakeDisk.new(), Random = FakeRandom.new()

fn listing() -> Text {
  io.walk("site", _ => true).map(entry => entry.name).join(" ")
}

fn SiteFolder.write(self, page: Str, contents: [u8]) -> Bool {
  var drafting = Drafting.new()
  draft = @draft(0, page, contents, edit drafting, syncs_each: false) else return false
  @sync_drafts([draft])
  @install(draft)
  @discard_drafts()
  true
}

test "a folder of other files is refused, but a site can be taken over again" {
  Fs.files["mine/letter.txt"] = []
  expect SiteFolder.take_over("mine") fails Refusal.has_other_files
  expect io.list_names("mine") == ["letter.txt"]

  Fs.files["site/.git/HEAD"] = []
  expect SiteFolder.take_over("site").write("a.html", "a")
  _held = SiteFolder.take_over("site")
  expect SiteFolder.take_over("site") fails Refusal.in_use
}

test "a page is only written if it differs" {
  site = SiteFolder.take_over("site")
  expect site.write("a/b.html", "one") and site.write("a/b.html", "two")
  changes = Fs.changes_tried
  expect not site.write("a/b.html", "two") and Fs.changes_tried == changes
}

test "a link or a folder in a page's place is replaced, and not followed" {
  site = SiteFolder.take_over("site")
  Fs.files["precious"] = copy "mine".bytes
  Fs.files["site/b.html/c"] = []
  file_details.make_symlink("../precious", "site/a.html")
  expect site.write("a.html", "page") and site.write("b.html", "page")
  expect io.read_text("precious") == "mine" and listing() == ".larder a.html b.html"
}

test "removing a page removes the folders that it leaves empty" {
  site = SiteFolder.take_over("site")
  expect site.write("a/b/c/d.html", "") and site.write("a/e.html", "")
  expect site.remove("a/b/c/d.html") and not site.remove("a/b/c/d.html") and not site.remove("a")
  expect listing() == ".larder a a/e.html"
}

test "every difference from the pages is found, apart from the user's hidden files" {
  site = SiteFolder.take_over("site")
  for path in ["a/right", "a/wrong", "a/.stray", ".git/HEAD", ".htaccess"] {
    Fs.files["site/{path}"] = copy path.bytes
  }

  io.make_folders("site/empty")
  names: List<Text> = ["a/right", "a/wrong", "b/missing"]
  pages = Map.of(names, name => (copy name, Frozen.of(copy "a/right".bytes)))
  expected: List<(Text, Mismatch)> = [
    ("a/wrong", :different),
    ("b/missing", :missing),
    ("a/.stray", :stray),
    ("empty", :stray),
  ]
  var setbacks = Setbacks.new()
  expect site.survey(pages, edit setbacks) == Map.of_pairs(expected) and setbacks.is_empty()
}

test "a folder that has been moved is noticed" {
  site = SiteFolder.take_over("site")
  expect site.is_at("site")
  io.rename("site", "old")
  expect not site.is_at("site")
  io.make_folders("site")
  expect not site.is_at("site")
}
