// Keeps the site up to date until the task is canceled.
//
// Events make that quick, and sweeps make it right. Linux says when its queue overflows, but not
// when a file is written through a hard link elsewhere, a mapping or a network disk, or when the
// source's path comes to mean another folder. So there's a sweep after any loss or failure, and
// also at regular intervals.
import file_watch { TreeWatch }
import system
import tasks
import ./complaints { Complaints, complain }
import ./layout
import ./rebuilder { Rebuilder }
import ./setbacks { Setbacks }

// An editor's save or a checkout is many events. They're taken together once there's a pause, or
// after `longest_batch` if there's none.
const pause = 50ms
const longest_batch = 1s

const first_retry = 1s

// What a wait for events came to.
type Events = changed(List<Text>) | lost | nothing

pub fn run(edit builder: Rebuilder, interval: Duration) {
  var retry = first_retry, reported = Complaints.new()

  // These last until a batch gets to its end, so a try that fails sooner doesn't end them.
  var setbacks = Setbacks.new()
  while not tasks.is_canceled() {
    // Each sweep gets a new watch, which starts first so that nothing can slip in between.
    var watch: TreeWatch? = none, messages = List<Text>()
    watch = file_watch.watch_tree_filtered(builder.source, [], skips) catch e {
      messages.push("can't watch for changes, so only sweeps will find them: {e.unquoted()}")
      none
    }

    failure = rebuilder.attempt(() => {
      setbacks = builder.sweep()
      if not setbacks.is_empty() { return }
      reported.update(messages)
      retry = first_retry
      setbacks = follow(edit builder, edit watch, Clock.monotonic() + interval)
    })

    var trouble = setbacks.messages()
    if failure is some(message) { trouble.push(message) }
    if not trouble.is_empty() and not tasks.is_canceled() {
      reported.update(trouble.map(message => "{message} (will try again)"))
      _ = wait_for_events(edit watch, Clock.monotonic() + min(retry, interval))
      retry = min(retry * 2, interval)
    }
  }
}

// Acts on events, until a sweep is due or a batch has setbacks.
fn follow(edit builder: Rebuilder, edit watch: TreeWatch?, next_sweep: MonotonicTime) -> Setbacks {
  var setbacks = Setbacks.new()
  while setbacks.is_empty() and Clock.monotonic() < next_sweep and not tasks.is_canceled() {
    match wait_for_events(edit watch, next_sweep) {
      :changed(paths) => setbacks = builder.refresh(paths)
      :lost => {
        complain("events were lost, so everything will be read again")
        break
      }
      :nothing => {}
    }
  }

  setbacks
}

fn wait_for_events(edit watch: TreeWatch?, deadline: MonotonicTime) -> Events {
  some(tree) = edit watch else {
    _ = tasks.sleep(deadline - Clock.monotonic())
    return :nothing
  }

  var paths = Set<Text>(), is_lost = false
  var end = deadline, patience = deadline - Clock.monotonic()
  while patience > 0s {
    received = tasks.limit_waits(patience, () => tree.next_skipping(skips)) catch _ {
      // The sweep's new watch will report this if it lasts. The pause keeps that from spinning.
      _ = tasks.sleep(pause)
      return :lost
    }

    changes = received else break
    for change in changes {
      if change.kind is :events_lost | :watch_ended { is_lost = true }
      paths.add(system.decode_file_name(change.name))
    }

    now = Clock.monotonic()
    end = min(end, now + longest_batch)
    patience = min(pause, end - now)
  }

  if is_lost { :lost } else if paths.is_empty() { :nothing } else { :changed(paths.keys()) }
}

fn skips(path: [u8], _is_folder: Bool) -> Bool {
  not layout.is_relevant(system.decode_file_name(path))
}
