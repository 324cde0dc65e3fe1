const header = "title: Leek soup\ndate: 2027-01-03\n"

fn problem(contents: [u8]) -> Text {
  _ = parse("leek", contents) catch e { return e.message }
  "none"
}

test "a field is both a text and a list of items" {
  leek = parse("leek", "{header}Tags: soup,  dinner,\nneeds:\n- 2 leeks, sliced\n- salt\nnote:\n")
  expect leek.fields["tags"] == Field { text: "soup,  dinner,", items: ["soup", "dinner"] }
  expect leek.fields["needs"]
    == Field { text: "2 leeks, sliced, salt", items: ["2 leeks, sliced", "salt"] }
  expect not leek.fields.has("note") and not leek.fields.has("body")
}

test "the body's items are its paragraphs, which aren't searched" {
  leek = parse("leek", "{header}\nChop.\ndiet: vegan\n\n \nBoil.\n")
  expect leek.fields["body"].items == ["Chop.\ndiet: vegan", "Boil."]
  expect leek.labels == Set.of(["title:leek soup", "date:2027-01-03", "id:leek"])
}

test "a recipe is in each folder above it" {
  expect parse("soups/cold/leek", header).fields["folder"]
    == Field { text: "soups/cold", items: ["soups", "soups/cold"] }
  expect not parse("leek", header).fields.has("folder")
}

test "a tag is found however it's typed" {
  tags = each(
    "tags: nuts",
    "TAGS : Nuts ",
    "tags: a,\u{a0}NUTS\r\n",
    "tags: a\n  - nuts",
    "tags:\n- eggs, nuts",
  )
  expect parse("leek", "\u{feff}{header}{tags}").labels.has(label("tags", "nuts"))
}

test "a recipe that can't be understood is refused" {
  expect problem("") == "it has no title"
  expect problem("title:\ndate: 2027-01-03") == "it has no title"
  expect problem("title: a") == "it has no date"
  expect problem("title: a\ndate: 2027-02-30") == "its date isn't a real YYYY-MM-DD"
  expect problem([0xff]) == "it isn't UTF-8"
  expect problem("- salt") == "line 1: this item has no field above it"
  expect problem("{header}tags nuts") == "line 3: expected `name: value`"
  expect problem("{header}my tags: nuts") == "line 3: a name has only letters, digits and _"
  expect problem("{header}url: x") == "line 3: a recipe can't set `url`"
  expect problem("{header}tags: nuts\ntags: soup") == "line 4: `tags` is given twice"
}

test "damaged text is read or refused, and never panics" (position: u8, new_byte: u8?) {
  var contents = concat([header, "tags: é, b\n- c\n\nBoil.\n"])
  at = Int(position) % contents.size
  if new_byte is some(byte) { contents[at] = byte } else { contents.truncate(at) }
  _ = problem(contents)
}

// Each kind of place that a tag can be typed in, and its line.
fn placings(name: Str, tag: Str) -> List<(Text, Int)> {
  [
    ("{header}{name}: {tag}", 3),
    ("{header} {name.upper_ascii()} : a,\u{a0}{tag} , b\r\n", 3),
    ("{header}{name}:\n- {tag}\n- b", 4),
    ("{header}{name}: a\n- b\n  - c, \u{200b} {tag}\u{ad}, d\nserves: 2", 5),
  ]
}

test "a tag with any sign in it or quotes around it is refused, just if that's another notation" {
  var tags = List<(Text, Bool)>()
  for code in 0x21..0x7f {
    sign = Char(u8(code))
    is_refused = sign is '[' | ']' | ';' | '#' | '"'
    tags += [("a{sign}nuts", is_refused), ("{sign}nuts", is_refused), ("nuts{sign}", is_refused)]
  }

  quotes = "'`«»‘’‚‛“”„\u{201f}‹›⹂「」『』\u{301d}\u{301e}\u{301f}﹁﹂﹃﹄\u{ff02}＇｢｣"
  for left in quotes.chars {
    tags += [("{left}", false), ("{left}nduja, kids{left}", false), ("a{left}n{left}b", false)]
    for right in quotes.chars { tags.push(("{left}nuts{right}", true)) }
  }

  for (tag, is_refused) in tags {
    for (text, line) in placings("tags", tag) {
      expect problem(text).starts_with(if is_refused { "line {line}: " } else { "none" })
    }

    for (text, _) in placings("hashtags", tag) { expect problem(text) == "none" }
  }
}

test "tags are refused anywhere in the body, but other mentions of them aren't" {
  (above, line) = each(("\n", 4), ("tags: soup\n \nChop.\n", 6), ("\r\nChop.\r\n\r\n", 6))
  expect problem(header + above + each("tags: nuts", "Tags:", "tAGS:nuts\n\nBoil."))
    == "line {line}: `tags` has to be above the first blank line"
  expect problem("{header}{above}Its tags: [nuts]\ntags\ntagsé\ndiet: vegan") == "none"
}
