// The values that the recipes have in a field, such as all the site's tags, and their slugs.
import unicode
import ./field_names
import ./recipe
import ./sources { Source, Sources }

// Returns each value once, as it's first spelled in the first recipe by path, in alphabetical
// order.
pub fn of_field(all: Sources, field: Str) -> List<Text> {
  claim result == in_field(all, field)

  distinct(field, typed_in(all, field))
}

pub spec fn in_field(all: Sources, field: Text) -> [Text] {
  opaque
  distinct_of(field, typed_in(all, field)) else []
}

// A proof takes this as none if it doesn't return.
fn distinct_of(field: Str, typed: [List<Text>]) -> List<Text>? { distinct(field, typed) }

// The values depend on nothing but that field of each recipe.
pub proof fn equal_items_agree(a: Sources, b: Sources, field: Text) {
  require every path: Text { items_of(a.get(path), field) == items_of(b.get(path), field) }
  claim in_field(a, field) == in_field(b, field)

  same_members_sorted(holders(a, field), holders(b, field), (x, y) => x < y)
  prove typed_in(a, field) == typed_in(b, field)
}

pub fn items_of(source: read Source?, field: Str) -> [Text] {
  some(:recipe(dish)) = source else return []
  if dish.fields.get(field) is some(found) { found.items } else { [] }
}

// Returns the paths of the recipes that have items in the field.
fn holders(all: Sources, field: Str) -> List<Text> {
  claim every path: Text {
    result.has(path) == not items_of(all.get(path), field).is_empty()
  }

  claim every j in 0..result.size {
    every i in 0..j { result[i] < result[j] }
  }

  claim never panics
  claim terminates

  all.keys().filter(path => not items_of(all.get(path), field).is_empty()).sorted()
}

fn typed_in(all: Sources, field: Str) -> List<List<Text>> {
  claim never panics
  claim terminates

  holders(all, field).map(path => copy items_of(all.get(path), field))
}

fn distinct(field: Str, typed: [List<Text>]) -> List<Text> {
  var seen = Set<Text>(), spellings = Map<Text, Text>()
  for items in typed {
    for item in items {
      // Most items are repeats, and working out a key is the slow part.
      if not seen.add(item) { continue }
      for piece in pieces_of(field, item) {
        key = recipe.item_key(piece)
        if not spellings.has(key) { spellings[key] = piece }
      }
    }
  }

  ranks = spellings.values().map(value => (unicode.name_key(value), value))
  ranks.sorted().map(rank => rank.1)
}

// Unlike a term's words, these are trimmed, since pages show them.
fn pieces_of(field: Str, item: Str) -> List<Text> {
  if not field_names.splits_at_commas(field) { return [item] }
  item.split(',').map(piece => copy unicode.trim(piece)).filter(piece => recipe.is_visible(piece))
}

// All the spellings of a value have one slug, since it's made from the one that searches compare.
pub fn slug(value: Str) -> Text {
  claim every byte in result { byte is not '.' | '/' }

  var made = "", is_after_gap = false
  for c in recipe.item_key(value).chars {
    invariant every byte in made { byte is not '.' | '/' }

    if not is_in_slugs(c) {
      is_after_gap = true
      continue
    }

    if is_after_gap and not made.is_empty() { made.push('-') }
    made.push_char(c)
    is_after_gap = false
  }

  made
}

fn is_in_slugs(c: Char) -> Bool {
  if Int(c) < 128 { return c is 'a'..='z' | '0'..='9' }
  unicode.is_letter(c)
    or unicode.is_digit(c)
    or unicode.category(c) is :nonspacing_mark | :spacing_mark | :enclosing_mark
}
