// The values that the recipes have in a field, such as all the site's tags, and their slugs.
import unicode
import ./recipe
import ./sources { Source, Sources }

// Returns each value once, as it's first spelled in the first recipe by path, in alphabetical
// order.
pub fn of_field(all: Sources, field: Str) -> List<Text> {
  claim result == in_field(all, field)

  distinct(field, typed_in(all, field))
}

pub spec fn in_field(all: Sources, field: Text) -> [Text] {
  opaque
  of_field(all, field)
}

pub fn items_of(source: read Source?, field: Str) -> [Text] {
  some(:recipe(dish)) = source else return []
  if dish.fields.get(field) is some(found) { found.items } else { [] }
}

// Returns the field's items in each recipe that has some, by path.
fn typed_in(all: Sources, field: Str) -> List<List<Text>> {
  paths = all.keys().filter(path => not items_of(all.get(path), field).is_empty())
  paths.sorted().map(path => copy items_of(all.get(path), field))
}

fn distinct(field: Str, typed: [List<Text>]) -> List<Text> {
  var seen = Set<Text>(), spellings = Map<Text, Text>()
  for items in typed {
    for item in items {
      // Most items are repeats, and working out a key is the slow part.
      if not seen.add(item) { continue }
      for piece in pieces_of(field, item) {
        key = recipe.item_key(piece)
        if not spellings.has(key) { spellings[key] = piece }
      }
    }
  }

  ranks = spellings.values().map(value => (unicode.name_key(value), value))
  ranks.sorted().map(rank => rank.1)
}

// `nuts, eggs` is two tags, but the folder `soups, stews` is just one name.
fn pieces_of(field: Str, item: Str) -> List<Text> {
  if field == "folder" { return [item] }
  item.split(',').map(piece => copy unicode.trim(piece)).filter(piece => recipe.is_visible(piece))
}

// All the spellings of a value have one slug, since it's made from the one that searches compare.
pub fn slug(value: Str) -> Text {
  var made = "", is_after_gap = false
  for c in recipe.item_key(value).chars {
    if not is_in_slugs(c) {
      is_after_gap = true
      continue
    }

    if is_after_gap and not made.is_empty() { made.push('-') }
    made.push_char(c)
    is_after_gap = false
  }

  made
}

fn is_in_slugs(c: Char) -> Bool {
  if Int(c) < 128 { return c is 'a'..='z' | '0'..='9' }
  unicode.is_letter(c)
    or unicode.is_digit(c)
    or unicode.category(c) is :nonspacing_mark | :spacing_mark | :enclosing_mark
}
