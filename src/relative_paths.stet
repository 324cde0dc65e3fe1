// Paths below the source folder or the site's, with a / between their names.

// Returns a, and then a/b, for a/b/c.
pub fn folders_above(path: Str) -> List<Text> {
  claim every folder: Text { result.has(folder) == path.starts_with(folder + "/") }

  var folders = List<Text>()
  for at, byte in path.bytes {
    if byte == '/' { folders.push(path[..at]) }
  }

  folders
}
