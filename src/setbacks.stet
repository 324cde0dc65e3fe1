// Trouble with the disk that holds up some paths, while the work on the others goes on. Trouble
// that stops all the work is a failure instead.
import io

// A change would go inside another site, or replace it.
pub data Blocked { site: Text }

pub type Setbacks { told: Set<Text> }

pub fn Setbacks.new() -> Setbacks { Setbacks { told: Set() } }
pub fn Setbacks.is_empty(self) -> Bool { @told.is_empty() }
pub fn Setbacks.messages(self) -> List<Text> { @told.keys() }
pub fn Setbacks.add(edit self, error: io.Error) { @told.add(error.unquoted()) }

// Does some work for one path, and blames any failure on that, and not on a draft or a folder.
// `name` is the path with the site's folder before it.
pub fn Setbacks.catching(edit self, path: Str, name: Str, work: fn() fails io.Error | Blocked) {
  work() catch e {
    match e {
      io.Error(error) => @add(io.Error { path: name, reason: error.reason })
      Blocked(blocked) =>
        @told.add("{path}: it can't be written, since {blocked.site} is another site")
    }
  }
}
