// A recipe's file has `name: value` lines, then a blank line, and then a body of free text.
//
//     title: Leek soup
//     date: 2027-01-03
//     tags: soup, dinner
//     ingredients:
//     - 2 leeks, sliced
//     - 1 potato
//
//     Soften the leeks.
import time
import unicode
import ./field_names
import ./relative_paths

part recipe_rules

// A field can be shown whole, or an item at a time. The body's items are its paragraphs.
pub data Field { text: Text, items: List<Text> }

pub type Recipe {
  pub readonly fields: Map<Text, Field>,
  // What a search can find it by: a `label` for each item, apart from the body's.
  pub readonly labels: Set<Text>,
  pub readonly day: time.DayNumber,
  pub readonly title_key: Text,
}
  // It's ordered by its own title and date, and labeled by just its own items.
  claim @fields.get("title") is some(title) and title_key_of(title.text) == @title_key
  claim @fields.get("date") is some(date) and time.Date.parse(date.text)?.day_number() == @day
  claim @fields.has("id") and every name, _ in @fields { not name.has(':') }
  claim every text: Text {
    @labels.has(text) == any name, field in @fields { name != "body" and field.earns(name, text) }
  }

pub data BadRecipe { message: Text }

pub fn label(field: Str, item: Str) -> Text { "{field}:{item_key(item)}" }

// Items that read alike have one key, so that a search that leaves out "pine nuts" also leaves out
// "Pine Nuts", and a pasted one with a no-break space or a soft hyphen in it.
pub fn item_key(item: Str) -> Text { unicode.name_key(as_read(item)) }

// Drops what can't be seen, and leaves one plain space between words.
pub fn as_read(item: Str) -> Text {
  visible = unicode.split_where(item, unicode.is_default_ignorable).join("")
  unicode.words(visible).join(" ")
}

pub fn is_visible(word: Str) -> Bool {
  claim result == has_a_key(word)

  not item_key(word).is_empty()
}

pub fn is_in_quotes(word: Str) -> Bool {
  word.char_list() is [first, .., last] and is_quote(first) and is_quote(last)
}

// The first and last code point of each range.
const quotation_marks: List<Int> =
  unicode.property_ranges("Quotation_Mark") else panic("Unicode has this property")

fn is_quote(c: Char) -> Bool {
  c == '`' or quotation_marks.chunks(2).any(ends => ends[0] <= Int(c) <= ends[1])
}

// `id` is the file's path below recipes/, without its extension, such as soups/leek.
pub fn parse(id: Str, contents: [u8]) -> Recipe {
  // A field's items are just those that are typed for it, above the first blank line.
  claim if succeeds and contents.utf8() is some(typed) {
    spec lines = typed.lines()
    spec header = lines[..lines.find_where(line => line.is_blank()) else lines.size]
    every name: Text {
      every item: Text {
        name is "id" | "folder" | "body"
          or has_item(result.fields, name, item) == is_typed(name, item, header, header.size)
      }
    }
  }

  // No tag is hidden in another notation, or in the body.
  claim if succeeds { has_plain_tags(result.fields) }
  claim if succeeds and contents.utf8() is some(typed) {
    spec lines = typed.lines()
    every at in (lines.find_where(line => line.is_blank()) else lines.size)..lines.size {
      not lines[at].bytes.first_items(5).equals_no_case_ascii("tags:")
    }
  }

  text = contents.utf8() else fail BadRecipe { message: "it isn't UTF-8" }
  lines = text.lines()
  header_size = lines.find_where(line => line.is_blank()) else lines.size
  var fields = parse_header(lines[..header_size])

  title = fields.get("title") else fail BadRecipe { message: "it has no title" }
  title_key = unicode.name_key(title.text)
  date = fields.get("date") else fail BadRecipe { message: "it has no date" }
  day = time.Date.parse(date.text)?.day_number()
    else fail BadRecipe { message: "its date isn't a real YYYY-MM-DD" }

  if lines[header_size..].find_where(begins_like_tags) is some(at) {
    fail bad_line(header_size + at, "`tags` has to be above the first blank line")
  }

  fields["id"] = Field { text: id, items: [id] }
  if id.cut_last('/') is (folder, some(_)) {
    fields["folder"] = Field { text: folder, items: relative_paths.folders_above(id) }
  }

  labels = labels_of(fields)
  paragraphs = paragraphs_of(lines[header_size..])
  if not paragraphs.is_empty() {
    fields["body"] = Field { text: paragraphs.join("\n\n"), items: paragraphs }
  }

  Recipe { fields, labels, day, title_key }
}

fn begins_like_tags(line: Str) -> Bool { line.bytes.first_items(5).equals_no_case_ascii("tags:") }

fn labels_of(fields: Map<Text, Field>) -> Set<Text> {
  claim every text: Text {
    result.has(text) == any name, field in fields { field.earns(name, text) }
  }

  var labels = Set<Text>()
  for name, field in fields {
    invariant every text: Text {
      labels.has(text)
        == any done, other in fields { not _rest.has(done) and other.earns(done, text) }
    }

    spec earlier = labels
    for at, item in field.items {
      invariant every text: Text {
        labels.has(text)
          == (earlier.has(text) or any done in field.items[..at] { item_earns(name, done, text) })
      }

      add_labels(edit labels, name, item)
    }
  }

  labels
}

// The line `- nuts, eggs` is one item, but a search that leaves out nuts must still see them.
// Unlike a term's words, the pieces aren't sifted for empty ones, since no search asks for such a
// label.
fn add_labels(edit labels: Set<Text>, name: Str, item: Str) {
  claim every text: Text {
    labels.has(text) == ((old labels).has(text) or item_earns(name, item, text))
  }

  labels.add(label(name, item))
  if not field_names.splits_at_commas(name) { return }

  for at, piece in item.split(',') {
    invariant _rest.remaining() == item.parts(',')[at..]
    invariant every text: Text {
      labels.has(text)
        == ((old labels).has(text)
          or is_label(text, name, key_of(item))
          or any i, done in item.split(',') { i < at and is_label(text, name, key_of(done)) })
    }

    labels.add(label(name, piece))
  }
}

// Returns the fields that have a value.
fn parse_header(lines: [Str]) -> Map<Text, Field> {
  claim if succeeds {
    every name, _ in result { not name.has(':') and name != "body" }
  }

  claim if succeeds {
    every name: Text {
      every item: Text {
        has_item(result, name, item) == is_typed(name, item, lines, lines.size)
      }
    }
  }

  claim if succeeds { has_plain_tags(result) }

  var fields = Map<Text, Field>(), latest: Text? = none
  for index, line in lines {
    invariant every name, _ in fields { not name.has(':') and name != "body" }
    invariant if latest is some(name) { name == last_name(lines, index) }
    invariant has_plain_tags(fields)
    invariant every _, field in fields { field.items.is_empty() or not field.text.is_empty() }
    invariant every name: Text {
      every item: Text {
        has_item(fields, name, item) == is_typed(name, item, lines, index)
      }
    }

    if line.trim_start().strip_prefix("- ") is some(rest) {
      name = latest else fail bad_line(index, "this item has no field above it")
      item = unicode.trim(rest)
      if name == "tags" { check_tags(index, [item]) }
      fields[name].add_item(item)
      continue
    }

    (written_name, some(rest)) = line.cut(':') else fail bad_line(index, "expected `name: value`")
    name = written_name.trim().lower_ascii()
    if not field_names.is_field_name(name) {
      fail bad_line(index, "a name has only letters, digits and _")
    }

    if field_names.is_supplied(name) { fail bad_line(index, "a recipe can't set `{name}`") }

    // Letting a second `tags` line win could drop an allergen from the first.
    if fields.has(name) { fail bad_line(index, "`{name}` is given twice") }

    field = Field.of_value(unicode.trim(rest))
    if name == "tags" { check_tags(index, field.items) }
    fields[name] = field
    latest = name
  }

  fields.retain((_, field) => not field.text.is_empty())
  fields
}

// Refuses what would be a tag that -tags:nuts doesn't leave out, such as `nuts]` or `'nuts'`.
fn check_tags(index: Int, items: [Text]) {
  claim if succeeds {
    every item in items { is_plain(item) }
  }

  if items.any(item => field_names.has_list_mark_or_quote(item)) {
    fail bad_line(index, `tags go between commas, and can't have any of [ ] ; # "`)
  }

  if items.any(item => item.split(',').any(piece => is_in_quotes(as_read(piece)))) {
    fail bad_line(index, "a tag can't be in quotation marks")
  }
}

fn Field.of_value(value: Str) -> Field {
  claim result.items.is_empty() or not result.text.is_empty()
  claim every item: Text {
    result.items.has(item) == (not item.is_empty() and is_between_commas(item, value))
  }

  items = value.split(',').map(item => copy unicode.trim(item))
  Field { text: value, items: items.filter(item => not item.is_empty()) }
}

fn Field.add_item(edit self, item: Str) {
  if item.is_empty() { return }
  if not @text.is_empty() { @text.add(", ") }
  @text.add(item)
  @items.push(item)
}

fn bad_line(index: Int, message: Str) -> BadRecipe {
  BadRecipe { message: "line {index + 1}: {message}" }
}

fn paragraphs_of(lines: [Str]) -> List<Text> {
  var paragraphs = List<Text>()
  for paragraph in lines.split_where(line => line.is_blank()) {
    if not paragraph.is_empty() { paragraphs.push(paragraph.join("\n")) }
  }

  paragraphs
}
