// larder build SOURCE SITE
// larder watch SOURCE SITE [--sweep DURATION]
//
// Renders the recipes and templates in SOURCE into a site. README.md has the details.
import cli
import io
import sockets
import ./complaints { complain }
import ./rebuilder { Rebuilder }
import ./site_folder { SiteFolder }
import ./watcher

// No page is ever written in place. Bytes only go to the marker or to a draft, and only `publish`
// renames anything.
claim before io.Folder.save(_, path, _) { path == ".larder" }
claim before io.Folder.stage(_, _, _, at) { at.starts_with(".larder-drafts/") }
claim never uses io.Folder.rename except [Rebuilder.publish]

claim never uses files except [
  files.read,
  io.Folder.open_or_create,
  io.Folder.lock,
  io.Folder.save,
  io.Folder.stage,
  io.Folder.sync_all,
  io.Folder.sync_tree,
  io.Folder.rename,
  io.Folder.make_folders,
  io.Folder.remove,
  io.Folder.remove_tree,
  io.Folder.remove_folder_if_empty,
]

// The only folder that's opened for changes is one that `take_over` has looked at.
claim never uses io.Folder.open_or_create except [SiteFolder.take_over]

// Only these change it, and each has claims that it first sees the folder to be a site.
claim never uses files except [
  files.read,
  io.Folder.sync_tree,
  SiteFolder.take_over,
  SiteFolder.mark,
  Rebuilder.publish,
]

// A whole tree is only removed by `clear`, which looks in it for another site.
claim never uses io.Folder.remove_tree except [SiteFolder.clear]

// Renders a recipe site, and rewrites only the pages that need it.
data Larder { command: Command }

type Command =
  | build(source: cli.File, site: cli.File)            // bring the site up to date, once
  | watch(source: cli.File, site: cli.File, Watching)  // keep it up to date, until stopped

data Watching {
  sweep: Interval = 1m,  // how often to check every file, for changes that had no event
}

type Interval = Duration where it > 0s, "has to be more than 0s"

Larder is cli.Cli { command as "COMMAND" }
Watching is cli.Cli { sweep as "--sweep DURATION" }

// Returns 1 if a source has a mistake, and 2 if a page was held up.
fn build(source: Path, site: Path) -> u8 {
  var builder = Rebuilder.start(source, site)
  setbacks = builder.sweep()
  for message in setbacks.messages() { complain(message) }
  if not setbacks.is_empty() { return 2 }

  builder.sync()
  if builder.site.problems().is_empty() { 0 } else { 1 }
}

fn run(command: Command) -> u8 {
  var exit_code: u8 = 0
  failure = rebuilder.attempt(() => match command {
    :build(source, site) => exit_code = build(source.path(), site.path())
    :watch(source, site, options) => {
      var builder = Rebuilder.start(source.path(), site.path())
      watcher.run(edit builder, options.sweep)
    }
  })

  message = failure else return exit_code
  complain(message)
  2
}

fn main() -> u8 {
  larder = cli.read<Larder>("larder") catch e { return cli.report(e) }
  (exit_code, received) = sockets.until_signal([:int, :term, :hup], 5s, () => run(larder.command))
  if received is some(signal) { Signals.exit_with_signal(signal) }
  exit_code
}
