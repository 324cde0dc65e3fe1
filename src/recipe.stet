// A recipe's file has `name: value` lines, then a blank line, and then a body of free text.
//
//     title: Leek soup
//     date: 2027-01-03
//     tags: soup, dinner
//     ingredients:
//     - 2 leeks, sliced
//     - 1 potato
//
//     Soften the leeks.
import time
import unicode

// A field can be shown whole, or an item at a time. The body's items are its paragraphs.
pub data Field { text: Text, items: List<Text> }

pub data Recipe {
  fields: Map<Text, Field>,
  // What a search can find it by: a `label` for each item, apart from the body's.
  labels: Set<Text>,
  day: time.DayNumber,
  title_key: Text,
}

pub data BadRecipe { message: Text }

pub const name_letters = ascii_set_where(c => c is 'a'..='z' | '0'..='9' | '_')

// The fields that the program supplies, which a recipe can't set.
const reserved_names: List<Text> = ["id", "folder", "body", "url", "root", "item"]

pub fn is_field_name(name: Str) -> Bool {
  not name.is_empty() and name.skip(0, name_letters) == name.size
}

// Case is ignored, so that a search that leaves out "nuts" also leaves out "Nuts".
pub fn label(field: Str, item: Str) -> Text { "{field}:{unicode.name_key(item)}" }

// `id` is the file's path below recipes/, without its extension, such as soups/leek.
pub fn parse(id: Str, contents: [u8]) -> Recipe {
  text = contents.utf8() else fail BadRecipe { message: "it isn't UTF-8" }
  lines = text.lines()
  header_size = lines.find_where(line => line.is_blank()) else lines.size
  var fields = parse_header(lines[..header_size])

  title = fields.get("title") else fail BadRecipe { message: "it has no title" }
  title_key = unicode.name_key(title.text)
  date = fields.get("date") else fail BadRecipe { message: "it has no date" }
  day = time.Date.parse(date.text)?.day_number()
    else fail BadRecipe { message: "its date isn't a real YYYY-MM-DD" }

  fields["id"] = Field { text: id, items: [id] }
  if id.cut_last('/') is (folder, some(_)) {
    fields["folder"] = Field { text: folder, items: folders_above(id) }
  }

  var labels = Set<Text>()
  for name, field in fields {
    // The line `- nuts, eggs` is one item, but a search that leaves out nuts must still see them.
    for item in field.items {
      labels.add(label(name, item))
      for piece in item.split(',') { labels.add(label(name, piece)) }
    }
  }

  paragraphs = paragraphs_of(lines[header_size..])
  if not paragraphs.is_empty() {
    fields["body"] = Field { text: paragraphs.join("\n\n"), items: paragraphs }
  }

  Recipe { fields, labels, day, title_key }
}

// Returns a, and then a/b, for a/b/c.
pub fn folders_above(path: Str) -> List<Text> {
  var folders = List<Text>()
  for at, byte in path.bytes {
    if byte == '/' { folders.push(path[..at]) }
  }

  folders
}

// Returns the fields that have a value.
fn parse_header(lines: [Str]) -> Map<Text, Field> {
  var fields = Map<Text, Field>(), latest: Text? = none
  for index, line in lines {
    if line.trim_start().strip_prefix("- ") is some(rest) {
      name = latest else fail bad_line(index, "this item has no field above it")
      fields[name].add_item(unicode.trim(rest))
      continue
    }

    (written_name, some(rest)) = line.cut(':') else fail bad_line(index, "expected `name: value`")
    name = written_name.trim().lower_ascii()
    if not is_field_name(name) {
      fail bad_line(index, "a name has only letters, digits and _")
    }

    if reserved_names.has(name) { fail bad_line(index, "a recipe can't set `{name}`") }

    // Letting a second `tags` line win could drop an allergen from the first.
    if fields.has(name) { fail bad_line(index, "`{name}` is given twice") }

    value = unicode.trim(rest)
    items = value.split(',').map(item => copy unicode.trim(item))
    fields[name] = Field { text: value, items: items.filter(item => not item.is_empty()) }
    latest = name
  }

  fields.retain((_, field) => not field.text.is_empty())
  fields
}

fn Field.add_item(edit self, item: Str) {
  if item.is_empty() { return }
  if not @text.is_empty() { @text.add(", ") }
  @text.add(item)
  @items.push(item)
}

fn bad_line(index: Int, message: Str) -> BadRecipe {
  BadRecipe { message: "line {index + 1}: {message}" }
}

fn paragraphs_of(lines: [Str]) -> List<Text> {
  var paragraphs = List<Text>()
  for paragraph in lines.split_where(line => line.is_blank()) {
    if not paragraph.is_empty() { paragraphs.push(paragraph.join("\n")) }
  }

  paragraphs
}
