// Tells the user of problems, on standard error.
import io
import printf

pub fn complain(message: Str) {
  io.print_error("larder: {printf.replace_control_chars(message)}")
}

// The problems that have been reported, and haven't ended.
pub type Complaints { standing: Set<Text> }

pub fn Complaints.new() -> Complaints { Complaints { standing: Set() } }

// Takes all the problems that there are now. One that lasts is only reported when it begins.
pub fn Complaints.update(edit self, messages: [Text]) {
  for message in messages {
    if @standing.add(message) { complain(message) }
  }

  @standing = Set.of(messages)
}
