// What each file in the source folder is for, and where its page goes in the site.
//
//     recipes/soups/leek.recipe   is rendered by parts/recipe.html, to recipes/soups/leek.html
//     pages/soups.html            is rendered to soups.html
//                                 and if it's paged, to soups.2.html and so on
//     pages/tags/[tags].html      is rendered for each tag, to tags/soup.html and so on
//     pages/style.css             is copied to style.css
//     parts/header.html           is only there to be included
import system
import ./field_names

pub type Role =
  | recipe(id: Text)
  | template(page: Text)
  | per_value
  | asset(page: Text)
  | part
  | misplaced(reason: Text)

// The name of a [FIELD] template's page is `folder`, then a slug, and then `extension`.
pub data Pattern { folder: Text, field: Text, extension: Text }

pub const top_folders: List<Text> = ["recipes", "pages", "parts"]
pub const recipe_template = "parts/recipe.html"

pub fn recipe_path(id: Str) -> Text { "recipes/{id}.recipe" }
pub fn part_path(name: Str) -> Text { "parts/{name}" }

// Returns false for a file or a folder that has nothing to do with the site, such as an editor's
// backup. That holds for everything below it too.
pub fn is_relevant(path: Str) -> Bool {
  top_folders.has(path.cut('/').0)
    and not path.split('/')
      .any(name => name.starts_with(".") or name.starts_with("#") or name.ends_with("~"))
}

// Returns none for a file that's ignored. The misplaced ones are those whose page could need the
// same name as another page, or as another page's folder.
pub fn role_of(path: Str) -> Role? {
  if not is_relevant(path) { return none }
  (folder, some(rest)) = path.cut('/') else return :misplaced("it should be a folder")
  match folder {
    "recipes" => {
      id = try rest.strip_suffix(".recipe")
      if id.contains(".html/") {
        :misplaced("a folder of recipes can't end in .html")
      } else {
        :recipe(id)
      }
    }
    "pages" if rest.cut('/').0 == "recipes" => :misplaced("the site's recipes/ is for recipes")
    "pages" if pattern_of(path) is not none => :per_value
    "pages" if rest.ends_with(".html") or rest.ends_with(".xml") => :template(rest)
    "pages" => :asset(rest)
    else => :part
  }
}

// Returns none unless the path is that of a [FIELD] template.
pub fn pattern_of(path: Str) -> Pattern? {
  claim if result is some(found) {
    path == "pages/" + found.folder + "[" + found.field + "]" + found.extension
      and (found.folder.is_empty() or found.folder.ends_with("/"))
      and found.extension is ".html" | ".xml"
  }

  (folder, some(rest)) = (try path.strip_prefix("pages/")).cut_last('[') else return none
  (field, some(extension)) = rest.cut(']') else return none
  if not (folder.is_empty() or folder.ends_with("/")) { return none }
  if extension is not ".html" | ".xml" or not field_names.is_field_name(field.lower_ascii()) {
    return none
  }

  Pattern { folder, field, extension }
}

// Returns the path in the site of the page that a source makes under its own name, if there's one.
pub fn page_of(path: Str) -> Text? {
  match try role_of(path) {
    :recipe(id) => "recipes/{id}.html"
    :template(page) | :asset(page) => page
    :per_value | :part | :misplaced(_) => none
  }
}

// Returns the path of the source that would make this page under its own name.
pub fn source_for(page: Str) -> Text? {
  claim result == own_source(page)

  path = if page.starts_with("recipes/") {
    "{try page.strip_suffix(".html")}.recipe"
  } else {
    "pages/{page}"
  }

  if page_of(path) == page { path } else { none }
}

pub spec fn own_source(page: Text) -> [u8]? {
  opaque

  claim every path: Text { (result == some(path)) == (page_of(path) == some(page)) }

  path = if page.starts_with("recipes/") {
    page[..page.size - 5] + ".recipe"
  } else {
    "pages/" + page
  }

  if path.size <= Size.max_items() and is_utf8(path) and page_of(path) == some(page) {
    path
  } else {
    none
  }
}

// Returns the name of one page of a list, whose first page is `first`.
pub fn numbered(first: Str, number: Int) -> Text {
  claim result == name_of(first, number)

  if number == 1 { return first }
  (stem, some(extension)) = first.cut_last('.') else panic("only a template has a second page")
  "{stem}.{number}.{extension}"
}

pub spec fn name_of(first: Text, number: Int) -> [u8] {
  if number != 1 and first.cut_last('.') is (stem, some(extension)) {
    stem + "." + signed_decimal(number) + "." + extension
  } else {
    first
  }
}

// Returns soups.html and 2 for soups.2.html, and none for a name that no later page could have.
pub fn without_number(page: Str) -> (Text, Int)? {
  claim if result is some((first, number)) { number >= 2 and name_of(first, number) == page }
  claim never panics
  claim terminates

  (rest, some(extension)) = page.cut_last('.') else return none
  (stem, some(digits)) = rest.cut_last('.') else return none
  number = try digits.to_int()
  if number >= 2 and digits == "{number}" { ("{stem}.{extension}", number) } else { none }
}

pub proof fn later_pages_lead_back(first: Text, number: Int, page: Text) {
  require first.has('.'), 2 <= number <= Size.largest(), name_of(first, number) == page
  claim without_number(page) == some((first, number))

  spec digits = signed_decimal(number)
  if first.cut_last('.') is (stem, some(extension)) {
    prove page == stem + "." + digits + "." + extension
    prove not extension.has('.') and first == stem + "." + extension
    prove page.cut_last('.') is (rest, some(last))
      and rest == stem + "." + digits
      and last == extension
    if page.cut_last('.') is (rest, some(_)) {
      prove rest.cut_last('.') is (front, some(middle)) and front == stem and middle == digits
    }
  }
}

pub proof fn no_page_has_two_sources(a: Text, b: Text) {
  require page_of(a) is some(page) and page_of(b) == some(page)
  claim a == b

  page_is_named_for_its_source(a)
  page_is_named_for_its_source(b)
}

proof fn page_is_named_for_its_source(path: Text) {
  claim if page_of(path) is some(page) {
    if page.starts_with("recipes/") {
      page.size >= 5 and path == page[..page.size - 5] + ".recipe"
    } else {
      path == "pages/" + page
    }
  }
}

// Returns a relative link to the top of the site. Links are relative so that the site works from
// any folder.
pub fn link_to_root(page: Str) -> Text {
  if page.has('/') { "../".repeat(page.count("/")) } else { "./" }
}

pub fn link(page: Str, target: Str) -> Text {
  names = target.split('/').map(name => system.raw_name_bytes(name).percent_encode())
  link_to_root(page) + names.join("/")
}
