// Reads the source folder. An event only says where to look: what's there is always taken from the
// disk, so it doesn't matter if events are repeated or out of order.
import io
import system
import ./layout
import ./site { Snapshot }

// Without this, a mistyped folder would empty the site.
pub data NotASource {}

pub fn open(top: Path) -> io.Folder {
  folder = io.Folder.open_to_read(top)
  if not folder.exists("recipes") and not folder.exists("pages") { fail NotASource {} }
  folder
}

// Reads everything at and below each of `paths`. It fails if something is there but can't be read,
// since leaving that out would remove its pages.
pub fn read(top: Path, paths: [Text]) -> Snapshot {
  folder = open(top)
  var snapshot = Snapshot { roots: Set(), found: Map() }

  // A folder sorts before what's in it, which then needn't be read again.
  for root in paths.sorted() {
    if not layout.is_relevant(root) or snapshot.covers(root) { continue }
    snapshot.roots.add(root)
    for (path, kind) in list(folder, root) {
      if kind is not :file {
        snapshot.found[path] = :special
      } else if layout.role_of(path) is not none {
        contents = folder.read(path) catch e {
          if is_gone(e) { continue } else { fail e }
        }

        snapshot.found[path] = :file(Frozen.of(contents))
      }
    }
  }

  snapshot
}

// Returns whatever is at or below `root`, apart from folders and what's ignored.
fn list(folder: io.Folder, root: Str) -> List<(Text, system.FileKind)> {
  found = folder.stat(root) catch e {
    if is_gone(e) { return [] } else { fail e }
  }

  stat = found else return []
  if stat.kind is not :folder { return [(root, stat.kind)] }

  entries = folder.walk(root, below => layout.is_relevant("{root}/{below}")) catch e {
    if is_gone(e) and not folder.exists(root) { return [] }
    fail e
  }

  entries.filter_map(entry => {
    path = "{root}/{entry.name}"
    if entry.stat.kind is not :folder and layout.is_relevant(path) {
      (path, entry.stat.kind)
    } else {
      none
    }
  })
}

// Whether the path, or a folder above it, was removed or replaced since it was named.
fn is_gone(e: io.Error) -> Bool {
  e.reason is :missing | :not_folder | :is_folder | :link | :not_file
}
