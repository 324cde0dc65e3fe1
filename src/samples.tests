// Sample inputs that the tests of several modules share.
import unicode
import ./recipe
import ./sources { Source }

// `day` is in January 2027, so day 0 makes a broken recipe. The text has no line break at its end.
pub fn recipe_text(title: Str = "Dish", day: Int = 2, tags: Str? = none) -> Text {
  header = "title: {title}\ndate: 2027-01-0{day}"
  if tags is some(typed) { "{header}\ntags: {typed}" } else { header }
}

pub fn soup(title: Str, day: Int = 2) -> Text { recipe_text(title, day, "soup") }

// A recipe as the program holds it, once it has been read.
pub fn dish(day: Int, tags: Str, title: Str = "Dish") -> Source {
  :recipe(recipe.parse("dish", recipe_text(title, day, tags)))
}

// Returns every character that has a Unicode property, such as White_Space.
pub fn chars_with(property: Str) -> List<Char> {
  ranges = unicode.property_ranges(property) else panic("Unicode has this property")
  var chars = List<Char>()
  for ends in ranges.chunks(2) {
    for code in ends[0]..=ends[1] {
      chars.push(Char.of(u32(code)) else panic("it's a character"))
    }
  }

  chars
}
