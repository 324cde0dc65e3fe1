// The folder that the site is written to. A page is drafted under another name, synced, and then
// renamed into place, so that it's whole whatever fails. One sync serves a whole batch of drafts.
import file_trees
import io
import ./relative_paths
import ./setbacks { Blocked, Setbacks }

// Marks a folder as one that this program may remove files from.
const marker = ".larder"
const marker_text = "larder removes other files from this folder.\n"
pub const drafts_folder = ".larder-drafts"

pub type SiteFolder { folder: io.Folder, lock: io.Lock }

pub type Refusal = in_use | has_other_files

// Makes the folder if it's missing, and keeps other runs out of it until the result is dropped.
pub fn SiteFolder.take_over(path: Path) -> SiteFolder {
  claim if succeeds { was_seen_to_be_a_site() }
  claim before io.Folder.save(_, _, _) { was_seen_to_be_a_site() }

  // It may yet refuse the folder, so it removes nothing, and changes nothing but the marker.
  claim never uses files except [
    files.read,
    io.Folder.open_or_create,
    io.Folder.lock,
    io.Folder.save,
  ]

  folder = io.Folder.open_or_create(path)
  lock = folder.lock(0s) catch io.Error { reason: :busy, .. } { fail Refusal.in_use }
  taken = SiteFolder { folder, lock }
  taken.mark()
  taken
}

// Either larder wrote its .larder, or it has none, and only hidden names.
pub spec fn was_seen_to_be_a_site() -> Bool {
  (any io.Folder.read(_, path, _) returned bytes {
    path == ".larder" and bytes == marker_text.bytes
  })
    or any io.Folder.list_names(_, below) returned names {
      below == "" and every name in names { name.starts_with(".") and name != ".larder" }
    }
}

pub fn SiteFolder.is_marked(self) -> Bool { @holds(marker, marker_text) }

// Marks the folder as a site, unless it is one already. Refuses one that may be the user's own.
pub fn SiteFolder.mark(self) {
  claim if succeeds { was_seen_to_be_a_site() }
  claim before io.Folder.save(_, path, _) { path == ".larder" and was_seen_to_be_a_site() }

  if @is_marked() { return }
  if @folder.list_names().any(name => name == marker or not name.starts_with(".")) {
    fail Refusal.has_other_files
  }

  @folder.save(marker, marker_text)
}

// Returns false if the folder has been removed or moved, or `path` now leads to another.
pub fn SiteFolder.is_at(self, path: Path) -> Bool {
  there = io.stat(path) else return false
  @folder.stat() is some(held) and held.is_same_file(there)
}

pub fn SiteFolder.name_of(self, path: Str) -> Text { @folder.name_of(path) }

// It takes an exact marker to let larder change a folder, but anything of that name spares one.
fn SiteFolder.is_another_site(self, path: Str) -> Bool {
  @folder.stat("{path}/{marker}") is not none
}

// Returns the other site that a path is inside, if any. One can be made at any time, so this is
// asked before each change.
fn SiteFolder.site_above(self, path: Str) -> Text? {
  for above in relative_paths.folders_above(path) {
    if @is_another_site(above) { return above }
  }

  none
}

// Removes whatever is at and below `path`, or nothing if that takes in another site.
fn SiteFolder.clear(self, path: Str) {
  if @folder.stat(path)?.kind is some(:folder) {
    if @is_another_site(path) { fail Blocked { site: path } }
    _ = @folder.walk(path, below => {
      site = "{path}/{below}"
      if @is_another_site(site) { fail Blocked { site } }
      true
    })
  }

  @folder.remove_tree(path, durable: false)
}

// Hidden names at the top, such as .git, are the user's, unless a killed save left them.
fn is_left_alone(path: Str) -> Bool {
  path.starts_with(".") and (path.has('/') or not file_trees.is_unfinished(path))
}

// How a path in the folder differs from the site that it should hold.
pub type Mismatch = missing | different | stray

// Compares the whole folder, apart from what's in other sites, with the pages that it should have.
// What can't be looked at is a setback.
pub fn SiteFolder.survey(
  self,
  pages: Map<Text, Frozen<List<u8>>>,
  edit setbacks: Setbacks,
) -> Map<Text, Mismatch> {
  var found = Map<Text, Mismatch>()
  entries = @folder.walk(
    "",
    below => not below.starts_with(".") and not @is_another_site(below),
  ) catch e {
    // No strays are found then, but the pages that can be reached shouldn't be held up.
    setbacks.add(e)
    for page, contents in pages { @compare(page, contents.value, edit found, edit setbacks) }
    return found
  }

  var needed_folders = Set<Text>(), seen = Set<Text>()
  for page, _ in pages { needed_folders.extend(relative_paths.folders_above(page)) }

  for entry in entries {
    if pages.get(entry.name) is some(contents) {
      seen.add(entry.name)
      @compare(entry.name, contents.value, edit found, edit setbacks)
    } else if not is_left_alone(entry.name) {
      if entry.stat.kind is not :folder or not needed_folders.has(entry.name) {
        found[entry.name] = :stray
      }
    }
  }

  for page, _ in pages {
    if not seen.has(page) { found[page] = :missing }
  }

  found
}

fn SiteFolder.compare(
  self,
  page: Str,
  contents: [u8],
  edit found: Map<Text, Mismatch>,
  edit setbacks: Setbacks,
) {
  mismatch = @mismatch_at(page, contents) catch e {
    return setbacks.add(@folder.error(page, e.reason))
  }

  if mismatch is some(how) { found[page] = how }
}

fn SiteFolder.mismatch_at(self, page: Str, contents: [u8]) -> Mismatch? {
  if @holds(page, contents) { return none }
  if @folder.stat(page) is none { :missing } else { :different }
}

fn SiteFolder.holds(self, page: Str, contents: [u8]) -> Bool {
  stat = @folder.stat(page) else return false
  stat.kind is :file and stat.size == contents.size and @folder.read(page) == contents
}

pub type Draft { pub readonly page: Text, pub readonly file: Text }

// What a set of drafts has done to the folder so far, and needn't do again.
pub type Drafting { has_begun: Bool, made_folders: Set<Text> }

pub fn Drafting.new() -> Drafting { Drafting { has_begun: false, made_folders: Set() } }

// Each draft needs its own `number`. Returns none if the page is already right.
pub fn SiteFolder.draft(
  self,
  number: Int,
  page: Str,
  contents: [u8],
  edit drafting: Drafting,
  syncs_each: Bool,
) -> Draft? {
  if @site_above(page) is some(site) { fail Blocked { site } }

  // Only a page that's known to have changed is drafted, so it needn't be readable.
  stat = @folder.stat(page)
  is_right =
    stat is not none and (@holds(page, contents) catch io.Error { reason: :denied, .. } { false })
  if is_right { return none }

  @begin(edit drafting)
  if stat is some(there) {
    if there.kind is not :file { @clear(page) }
  } else if page.cut_last('/') is (parent, some(_)) {
    @make_folder(parent, edit drafting)
  }

  file = "{drafts_folder}/{number}"
  @folder.stage(page, contents, at: file, durable: syncs_each)
  Draft { page, file }
}

// Discards any earlier drafts. That waits for the first new one, so that if it fails, each page
// that it holds up is named.
fn SiteFolder.begin(self, edit drafting: Drafting) {
  if drafting.has_begun { return }
  @discard_drafts()
  @folder.make_folders(drafts_folder, durable: false)
  drafting.has_begun = true
}

// A batch's pages share a few folders, so each is only made once.
fn SiteFolder.make_folder(self, path: Str, edit drafting: Drafting) {
  if drafting.made_folders.has(path) { return }
  @folder.make_folders(path, durable: false)
  drafting.made_folders.add(path)
}

pub fn SiteFolder.sync_drafts(self, drafts: [Draft]) {
  @folder.sync_all(drafts.map(draft => draft.file))
}

pub fn SiteFolder.install(self, draft: Draft) {
  if @site_above(draft.page) is some(site) { fail Blocked { site } }
  @folder.rename(draft.file, draft.page, durable: false)
}

pub fn SiteFolder.discard_drafts(self) { @clear(drafts_folder) }

// Until this is called, a power cut may bring back older pages.
pub fn SiteFolder.sync(self) { @folder.sync_tree() }

// Removes a file or an empty folder, and any folders that this leaves empty, since a full rebuild
// wouldn't make them. Returns false if there was nothing of this site's to remove.
pub fn SiteFolder.remove(self, path: Str) -> Bool {
  if @site_above(path) is not none { return false }
  stat = @folder.stat(path) else return false
  if stat.kind is not :folder {
    @folder.remove(path, durable: false)
  } else if not @folder.remove_folder_if_empty(path, durable: false) {
    return false
  }

  for above in reverse relative_paths.folders_above(path) {
    // The path itself is gone either way. A sweep takes a folder that's left for a stray.
    is_gone = @folder.remove_folder_if_empty(above, durable: false) catch _ { false }
    if not is_gone { break }
  }

  true
}
