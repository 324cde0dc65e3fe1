// Wording that reasons and complaints share.

// How many reasons or recipes are named, before the rest are only counted.
const max_named = 5

pub fn first_few(all: [Text], separator: Str) -> Text {
  named = all.first_items(max_named).join(separator)
  if all.size <= max_named { named } else { "{named}{separator}and {all.size - max_named} more" }
}
