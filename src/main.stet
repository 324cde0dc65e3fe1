// larder build SOURCE SITE
// larder watch SOURCE SITE [--sweep DURATION]
//
// Renders the recipes and templates in SOURCE into a site. README.md has the details.
import cli
import sockets
import ./rebuilder { Rebuilder }
import ./watcher

// Renders a recipe site, and rewrites only the pages that need it.
data Larder { command: Command }

type Command =
  | build(source: cli.File, site: cli.File)            // bring the site up to date, once
  | watch(source: cli.File, site: cli.File, Watching)  // keep it up to date, until stopped

data Watching {
  sweep: Interval = 1m,  // how often to check every file, for changes that had no event
}

type Interval = Duration where it > 0s, "has to be more than 0s"

Larder is cli.Cli { command as "COMMAND" }
Watching is cli.Cli { sweep as "--sweep DURATION" }

// Returns 1 if a source has a mistake, and 2 if the site couldn't be brought up to date.
fn run(command: Command) -> u8 {
  var exit_code: u8 = 0
  trouble = rebuilder.attempt(() => match command {
    :build(source, site) => {
      var builder = Rebuilder.start(source.path(), site.path())
      builder.sweep()
      builder.sync()
      if not builder.site.problems().is_empty() { exit_code = 1 }
    }
    :watch(source, site, options) => {
      var builder = Rebuilder.start(source.path(), site.path())
      watcher.run(edit builder, options.sweep)
    }
  })

  message = trouble else return exit_code
  rebuilder.complain(message)
  2
}

fn main() -> u8 {
  larder = cli.read<Larder>("larder") catch e { return cli.report(e) }
  (exit_code, received) = sockets.until_signal([:int, :term, :hup], 5s, () => run(larder.command))
  if received is some(signal) { Signals.exit_with_signal(signal) }
  exit_code
}
