// What makes the page that has a given name: its own source, or a [FIELD] template for some value.
import ./field_values
import ./layout { Pattern }
import ./render
import ./sources { Sources }
import ./template

pub data Maker { source: Text, value: Text? = none }

const max_slug_bytes = 200

// The pages that the [FIELD] templates would make. Several makers may want one name.
pub type Plan {
  pub readonly wanted: Map<Text, List<Maker>> = Map(),
  pub readonly problems: List<Text> = [],
}

pub fn Maker.describe(self) -> Text {
  if @value is some(value) { "{@source} for \"{value}\"" } else { @source }
}

// Whether a [FIELD] template would make this page for one of the site's values.
pub spec fn Maker.wants(self, all: Sources, page: Text) -> Bool {
  opaque
  all.get(@source) is some(:file(_))
    and layout.pattern_of(@source) is some(pattern)
    and why_no_pages(pattern) is none
    and @value is some(value)
    and field_values.in_field(all, pattern.field).has(value)
    and page_for(pattern, value) == some(page)
}

// A source keeps its own name, and otherwise a page is only made if nothing else wants its name.
pub spec fn Maker.alone_makes(self, all: Sources, page: Text) -> Bool {
  if layout.source_for(page) is some(own) and all.has(own) { return self == Maker { source: own } }
  @wants(all, page) and every other: Maker { other == self or not other.wants(all, page) }
}

pub spec fn Plan.is_for(self, all: Sources) -> Bool {
  every page: Text {
    every maker: Maker {
      (@wanted.get(page) is some(wanting) and wanting.has(maker)) == maker.wants(all, page)
    }
  }
}

pub fn Plan.new(all: Sources) -> Plan {
  claim result.is_for(all)

  var plan = Plan {}
  templates = all.filter_map((path, _) => layout.pattern_of(path).map(_ => copy path))
  for path in templates.sorted() { plan.add_template(all, path) }
  plan
}

fn Plan.add_template(edit self, all: Sources, path: Str) {
  some(:file(contents)) = all.get(path) else panic("a template is a file")
  pattern = layout.pattern_of(path) else panic("this is a [FIELD] template")
  if why_no_pages(pattern) is some(mistake) { return @problems.push("{path}: {mistake}") }

  // Otherwise this would go unnoticed until the field had a value.
  if render.why_unparsed(path, contents.value) is some(mistake) { @problems.push(mistake) }

  for value in field_values.of_field(all, pattern.field) {
    if page_for(pattern, value) is some(page) {
      @wanted.get_or_insert(page, []).push(Maker { source: path, value })
    } else {
      @problems.push(
        "{path}: \"{value}\" gets no page, since its slug is empty or over {max_slug_bytes} bytes"
      )
    }
  }
}

fn why_no_pages(pattern: Pattern) -> Text? { template.why_no_values(pattern.field) }

fn page_for(pattern: Pattern, value: Str) -> Text? {
  slug = field_values.slug(value)
  if 1 <= slug.size <= max_slug_bytes { pattern.folder + slug + pattern.extension } else { none }
}

// Returns all that would make a page of this name, as the first of a series. A source with that
// name replaces the others.
pub fn Plan.makers_of(self, all: Sources, page: Str) -> List<Maker> {
  if layout.source_for(page) is some(source) and all.has(source) { return [Maker { source }] }
  @wanted.get(page) else []
}

// Returns none if there are no makers, or if they clash.
pub fn sole(wanting: [Maker]) -> Maker? {
  first = try wanting.first()
  if wanting.all(other => other == first) { first } else { none }
}
