// The terms for claims that follow an item from the line that it's typed on to its label.
part of recipe

// The name of the field that the last of the first `count` lines gives, or adds an item to.
spec fn last_name(lines: [Str], count: Int) -> [u8] {
  line = lines.get(count - 1) else return []
  if line.trim_start().strip_prefix("- ") is not none { return last_name(lines, count - 1) }
  line.cut(':').0.trim().lower_ascii()
}

spec fn is_on_line(item: Text, line: Str) -> Bool {
  opaque
  not item.is_empty()
    and if line.trim_start().strip_prefix("- ") is some(rest) {
      unicode.trim(rest) == item
    } else {
      line.cut(':').1 is some(rest) and is_between_commas(item, unicode.trim(rest))
    }
}

spec fn is_between_commas(item: Text, value: Str) -> Bool {
  any piece in value.split(',') { unicode.trim(piece) == item }
}

// Whether one of the first `count` lines gives this item to this field.
spec fn is_typed(name: Text, item: Text, lines: [Str], count: Int) -> Bool {
  any at, line in lines {
    at < count and last_name(lines, at + 1) == name and is_on_line(item, line)
  }
}

spec fn has_item(fields: Map<Text, Field>, name: Text, item: Text) -> Bool {
  fields.get(name) is some(field) and field.items.has(item)
}

spec fn has_plain_tags(fields: Map<Text, Field>) -> Bool {
  every tag: Text {
    if has_item(fields, "tags", tag) { is_plain(tag) }
  }
}

spec fn is_plain(tag: [u8]) -> Bool {
  opaque
  every byte in tag { byte is not '[' | ']' | ';' | '#' | '"' }
}

// An id or a folder is a path, where a comma is only part of a name.
spec fn is_from_path(name: Text) -> Bool { name is "id" | "folder" }

// Whether one of the field's items, or a piece of a typed one between commas, has this label.
spec fn Field.earns(self, name: Text, text: Text) -> Bool {
  opaque
  any item in @items { item_earns(name, item, text) }
}

spec fn item_earns(name: Text, item: Text, text: Text) -> Bool {
  opaque
  is_label(text, name, key_of(item))
    or (not is_from_path(name)
      and any piece in item.split(',') { is_label(text, name, key_of(piece)) })
}

spec fn is_label(text: [u8], name: [u8], key: Text?) -> Bool {
  key is some(word) and text == name + [':'] + word
}

// For claims. A proof can't tell that `name_key` returns, and takes these as none if it doesn't.
fn key_of(word: Str) -> Text? { item_key(word) }
fn title_key_of(title: Str) -> Text? { unicode.name_key(title) }

// Whether anything is left of a word, without its spaces and what can't be seen.
pub spec fn has_a_key(word: Text) -> Bool { key_of(word) is some(key) and not key.is_empty() }

// Whether the field has an item that reads as this word, or a typed one has it between commas.
pub spec fn Recipe.lists(self, name: Text, word: Text) -> Bool {
  opaque
  name != "body"
    and key_of(word) is some(key)
    and @fields.get(name) is some(field)
    and any item in field.items {
      key_of(item) == key
        or (not is_from_path(name) and any piece in item.split(',') { key_of(piece) == key })
    }
}

// A search's label finds just the recipes that list its word, in that field and no other.
pub proof fn labels_are_as_listed(dish: Recipe, name: Text, word: Text) {
  require not name.has(':')
  claim dish.labels.has(label(name, word)) == dish.lists(name, word)

  prove every other, _ in dish.fields {
    every key: Text {
      is_label(label(name, word), other, key) == (other == name and key == item_key(word))
    }
  } by {
    label_splits_once(label(name, word), name, item_key(word), other, key)
  }
}

proof fn label_splits_once(text: [u8], a: [u8], x: Text, b: [u8], y: Text) {
  require not a.has(':'), not b.has(':'), is_label(text, a, x)
  claim is_label(text, b, y) == (a == b and x == y)
}
