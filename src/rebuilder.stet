// Carries changes from the source folder to the site's folder, and says what it did and why.
import io
import printf
import tasks
import ./complaints { Complaints }
import ./explain { Reasons }
import ./layout
import ./setbacks { Setbacks }
import ./site { Site }
import ./site_folder {
  Draft, Drafting, Mismatch, Refusal, SiteFolder, drafts_folder, was_seen_to_be_a_site,
}
import ./source_folder { NotASource }

// Why none of the work could go on.
pub type Halt = overlap | stopped

pub type Rebuilder {
  pub readonly source: Path,
  target: Path,
  folder: SiteFolder,
  pub readonly site: Site = Site.new(),
  // The paths in the site that may be wrong on the disk. One whose sources have changed stays here
  // until it has been put right.
  pending: Map<Text, Reasons> = Map(),
  mistakes: Complaints = Complaints.new(),  // in the sources
  has_read_sources: Bool = false,
}

pub fn Rebuilder.start(source: Path, target: Path) -> Rebuilder {
  check_folders(source, target)
  Rebuilder { source, target, folder: SiteFolder.take_over(target) }
}

fn check_folders(source: Path, target: Path) {
  folder = source_folder.open(source)
  if io.is_within(source, target) { fail Halt.overlap }
  for name in layout.top_folders {
    // Nothing is read through a link, and it may lead where the program isn't allowed to look.
    if folder.stat(name)?.kind is some(:link) { continue }
    if io.is_within(target, "{source}/{name}") { fail Halt.overlap }
  }
}

// Reads every source and compares every page, so it's right whatever happened before it.
pub fn Rebuilder.sweep(edit self) -> Setbacks {
  check_folders(@source, @target)
  if @folder.is_at(@target) { @folder.mark() } else { @folder = SiteFolder.take_over(@target) }
  @read_sources(layout.top_folders)

  // At first every page is new to this run, which isn't why any of them is written.
  if not @has_read_sources { @pending.clear() }
  @has_read_sources = true

  @mend()
}

// Publishes what's pending, and whatever else is wrong in the site's folder.
fn Rebuilder.mend(edit self) -> Setbacks {
  var setbacks = Setbacks.new()
  var mismatches = @folder.survey(@site.pages, edit setbacks)
  mismatches.retain((path, _) => not @pending.has(path))
  for path, mismatch in mismatches {
    @pending[path] = explain.mismatched(mismatch, @site.why_left_out(path))
  }

  @publish(edit setbacks) catch e {
    @forget(mismatches)
    fail e
  }

  @forget(mismatches)
  setbacks
}

// If these weren't mended, the next try is a sweep, which finds what's wrong with them by then.
fn Rebuilder.forget(edit self, mismatches: Map<Text, Mismatch>) {
  for path, _ in mismatches { @pending.swap_remove(path) }
}

// Reads only what's at and below these paths, and touches only the pages that this changes.
pub fn Rebuilder.refresh(edit self, paths: [Text]) -> Setbacks {
  if not @folder.is_at(@target) or not @folder.is_marked() { return @sweep() }
  @read_sources(paths)
  var setbacks = Setbacks.new()
  @publish(edit setbacks)
  setbacks
}

fn Rebuilder.read_sources(edit self, paths: [Text]) {
  snapshot = source_folder.read(@source, paths)
  for page, reasons in @site.update(snapshot) {
    @pending.get_or_insert(page, Reasons {}).add_later(reasons)
  }

  // A page may have been mended while it waited to be removed.
  for page, edit reasons in @pending {
    if reasons.is_unrenderable { reasons.is_unrenderable = @site.is_unrenderable(page) }
  }

  warnings = @site.unknown_fields()
    .map(name => "warning: a `-` term leaves out nothing, since no recipe has the field {name}")
  @mistakes.update(@site.problems() + warnings)
}

// A page that can't be written doesn't hold up the others.
fn Rebuilder.publish(edit self, edit setbacks: Setbacks) {
  // A draft only takes a page's place once it has itself been synced, either with its batch or as
  // it was written. None is written without a sync after that.
  claim before io.Folder.rename(_, from, _) {
    (last io.Folder.sync_all(_, synced) returned _ and synced.has(from))
      or io.Folder.stage(at: from, durable: true) returned _
  }

  claim before io.Folder.stage(durable: syncs_each) { syncs_each == (io.Folder.sync_all called) }

  // Each batch sees for itself that the folder is still a site, before it changes anything there.
  claim before io.Folder.save(_, _, _) { was_seen_to_be_a_site() }
  claim before io.Folder.stage(_, _, _, _) { was_seen_to_be_a_site() }
  claim before io.Folder.rename(_, _, _) { was_seen_to_be_a_site() }
  claim before io.Folder.make_folders(_, _) { was_seen_to_be_a_site() }
  claim before io.Folder.remove(_, _) { was_seen_to_be_a_site() }
  claim before io.Folder.remove_tree(_, _) { was_seen_to_be_a_site() }
  claim before io.Folder.remove_folder_if_empty(_, _) { was_seen_to_be_a_site() }

  paths = @pending.keys().sorted()
  @folder.mark()  // The folder may have been put to another use while the pages were rendered.
  @remove_all(paths, edit setbacks)  // A new page may need the name of an old folder.
  drafts = @draft_and_sync(paths, edit setbacks)
  @folder.mark()  // Drafting and syncing can take seconds too.
  @install_all(drafts, edit setbacks)
  setbacks.catching(drafts_folder, @folder.name_of(drafts_folder), () => @folder.discard_drafts())
}

// Removes those of the sorted paths that aren't pages, from the deepest.
fn Rebuilder.remove_all(edit self, paths: [Text], edit setbacks: Setbacks) {
  for path in reverse paths {
    if @site.pages.has(path) { continue }
    setbacks.catching(path, @folder.name_of(path), () => {
      @settle(path, if @folder.remove(path) { "removed" } else { none })
    })
  }
}

fn Rebuilder.draft_and_sync(edit self, paths: [Text], edit setbacks: Setbacks) -> List<Draft> {
  drafts = @draft_all(paths, edit setbacks, syncs_each: false)
  @folder.sync_drafts(drafts) catch _ {
    // One draft can fail them all, as when it has the mode of a page that can't be read. They're
    // written again, since a second sync could succeed without saving what the first one lost.
    return @draft_all(drafts.map(draft => copy draft.page), edit setbacks, syncs_each: true)
  }

  drafts
}

// Replaces any earlier drafts with those of the pages that differ.
fn Rebuilder.draft_all(
  edit self,
  paths: [Text],
  edit setbacks: Setbacks,
  syncs_each: Bool,
) -> List<Draft> {
  var drafts = List<Draft>(), drafting = Drafting.new()
  for number, path in paths {
    invariant every draft in drafts {
      io.Folder.stage(at: draft.file, durable: syncs_each) returned _
    }

    contents = @site.pages.get(path) else continue
    if not tasks.yield_now() {
      @folder.discard_drafts() catch _ {}  // If they're in its way, the next run says so.
      fail Halt.stopped
    }

    setbacks.catching(path, @folder.name_of(path), () => {
      draft = @folder.draft(number, path, contents.value, edit drafting, syncs_each)
      if draft is some(made) { drafts.push(made) } else { @settle(path, none) }
    })
  }

  drafts
}

fn Rebuilder.install_all(edit self, drafts: [Draft], edit setbacks: Setbacks) {
  for draft in drafts {
    setbacks.catching(draft.page, @folder.name_of(draft.page), () => {
      @folder.install(draft)
      @settle(draft.page, "wrote")
    })
  }
}

// Records that a path is now right, and says what was done to it, if anything.
fn Rebuilder.settle(edit self, path: Str, action: Str?) {
  reasons = @pending.swap_remove(path) else panic("only a pending path is published")
  verb = action else return
  Console.print(printf.replace_control_chars("{verb} {path}: {reasons.in_brief()}"))
}

pub fn Rebuilder.sync(self) { @folder.sync() }

// Does some work on the folders. If it fails, this returns what to tell the user.
pub fn attempt(work: fn() fails io.Error | NotASource | Refusal | Halt) -> Text? {
  work() catch e {
    return match e {
      io.Error(error) => error.unquoted()
      NotASource(_) => "the source folder has no recipes/ or pages/"
      Refusal(:in_use) => "another larder is writing this site"
      Refusal(:has_other_files) => "the site's folder has other files, so name a new or empty one"
      Halt(:overlap) => "the site and its sources can't be inside one another"
      Halt(:stopped) => "stopped before the site was complete"
    }
  }

  none
}
