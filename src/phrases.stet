// Wording that reasons and complaints share.

// How many reasons or recipes are named, before the rest are only counted.
const max_named = 5

pub fn first_few(names: [Text], separator: Str) -> Text {
  named = names.first_items(max_named).join(separator)
  if names.size <= max_named {
    named
  } else {
    "{named}{separator}and {names.size - max_named} more"
  }
}
