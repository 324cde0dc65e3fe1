// What makes the page that has a given name: its own source, or a [FIELD] template for some value.
import ./field_values
import ./layout { Pattern }
import ./render
import ./sources { Sources }
import ./template

pub data Maker { source: Text, value: Text? = none }

const max_slug_bytes = 200

// The pages that the [FIELD] templates would make. Several makers may want one name.
pub type Plan {
  pub readonly wanted: Map<Text, List<Maker>> = Map(),
  pub readonly problems: List<Text> = [],
}

pub fn Maker.describe(self) -> Text {
  if @value is some(value) { "{@source} for \"{value}\"" } else { @source }
}

// Whether a [FIELD] template would make this page for one of the site's values.
pub spec fn Maker.wants(self, all: Sources, page: Text) -> Bool {
  opaque
  all.get(@source) is some(:file(_))
    and layout.pattern_of(@source) is some(pattern)
    and why_no_pages(pattern) is none
    and @value is some(value)
    and field_values.in_field(all, pattern.field).has(value)
    and page_for(pattern, value) == some(page)
}

// A source keeps its own name, and otherwise a page is only made if nothing else wants its name.
pub spec fn Maker.alone_makes(self, all: Sources, page: Text) -> Bool {
  if layout.own_source(page) is some(own) and all.has(own) { return self == Maker { source: own } }
  @wants(all, page) and every other: Maker { other == self or not other.wants(all, page) }
}

pub spec fn Plan.is_for(self, all: Sources) -> Bool {
  every page: Text {
    every maker: Maker { @lists(page, maker) == maker.wants(all, page) }
  }
}

spec fn Plan.lists(self, page: Text, maker: Maker) -> Bool {
  @wanted.get(page) is some(wanting) and wanting.has(maker)
}

pub fn Plan.new(all: Sources) -> Plan {
  claim result.is_for(all)

  var plan = Plan {}
  templates = all.keys().filter(path => layout.pattern_of(path) is not none).sorted()
  for at, path in templates {
    invariant every page: Text {
      every maker: Maker {
        plan.lists(page, maker) == (templates[..at].has(maker.source) and maker.wants(all, page))
      }
    }

    plan.add_template(all, path)
  }

  plan
}

fn Plan.add_template(edit self, all: Sources, path: Str) {
  claim every page: Text {
    every maker: Maker {
      @lists(page, maker)
        == ((old self).lists(page, maker) or (maker.source == path and maker.wants(all, page)))
    }
  }

  some(:file(contents)) = all.get(path) else panic("a template is a file")
  pattern = layout.pattern_of(path) else panic("this is a [FIELD] template")
  if why_no_pages(pattern) is some(mistake) { return @problems.push("{path}: {mistake}") }

  // Otherwise this would go unnoticed until the field had a value.
  if render.why_unparsed(path, contents.value) is some(mistake) { @problems.push(mistake) }

  values = field_values.of_field(all, pattern.field)
  for at, value in values {
    invariant every page: Text {
      every maker: Maker {
        spec is_added = maker.source == path
          and maker.value is some(done)
          and values[..at].has(done)
          and page_for(pattern, done) == some(page)
        @lists(page, maker) == ((old self).lists(page, maker) or is_added)
      }
    }

    if page_for(pattern, value) is some(page) {
      @wanted.get_or_insert(page, []).push(Maker { source: path, value })
    } else {
      @problems.push(
        "{path}: \"{value}\" gets no page, since its slug is empty or over {max_slug_bytes} bytes"
      )
    }
  }
}

fn why_no_pages(pattern: Pattern) -> Text? { template.why_no_values(pattern.field) }

fn page_for(pattern: Pattern, value: Str) -> Text? {
  slug = field_values.slug(value)
  if 1 <= slug.size <= max_slug_bytes { pattern.folder + slug + pattern.extension } else { none }
}

// Returns all that would make a page of this name, as the first of a series. A source with that
// name replaces the others.
pub fn Plan.makers_of(self, all: Sources, page: Str) -> List<Maker> {
  claim result == @makers_in(all, page)

  if layout.source_for(page) is some(source) and all.has(source) { return [Maker { source }] }
  @wanted.get(page) else []
}

pub spec fn Plan.makers_in(self, all: Sources, page: Text) -> [Maker] {
  if layout.own_source(page) is some(source) and all.has(source) { return [Maker { source }] }
  @wanted.get(page) else []
}

pub proof fn makers_are_as_meant(
  plan: Plan,
  known: Sources,
  all: Sources,
  page: Text,
  maker: Maker,
) {
  require plan.is_for(known), every path: Text { all.get(path) == known.get(path) }
  claim maker.alone_makes(all, page) == is_only(maker, plan.makers_in(known, page))

  prove every other: Maker { other.wants(all, page) == other.wants(known, page) } by {
    if layout.pattern_of(other.source) is some(pattern) {
      field_values.equal_items_agree(all, known, pattern.field)
    }
  }
}

pub proof fn nothing_is_made_from_nothing(plan: Plan, all: Sources, page: Text) {
  require plan.is_for(all), all.is_empty()
  claim plan.makers_in(all, page).is_empty()

  if plan.wanted.get(page) is some(wanting) and wanting.first() is some(maker) {
    prove plan.lists(page, maker)
  }
}

// A value's page is in its template's folder, under a name that has no other dots or slashes.
pub proof fn values_stay_in_their_folder(maker: Maker, all: Sources, page: Text) {
  require maker.wants(all, page)
  claim layout.pattern_of(maker.source) is some(pattern)
    and page.starts_with(pattern.folder)
    and page.ends_with(pattern.extension)
    and page.size > pattern.folder.size + pattern.extension.size
    and every at in pattern.folder.size..page.size - pattern.extension.size {
      page[at] is not '.' | '/'
    }
}

pub proof fn no_value_has_a_number(plan: Plan, all: Sources, page: Text) {
  require plan.is_for(all), layout.without_number(page) is not none
  claim (plan.wanted.get(page) else []).is_empty()

  if plan.wanted.get(page) is some(wanting) and wanting.first() is some(maker) {
    values_stay_in_their_folder(maker, all, page)
  }
}

pub spec fn is_only(maker: Maker, wanting: [Maker]) -> Bool {
  wanting.has(maker) and every other in wanting { other == maker }
}

// Returns none if there are no makers, or if they clash.
pub fn sole(wanting: [Maker]) -> Maker? {
  claim every maker: Maker { (result == some(maker)) == is_only(maker, wanting) }

  claim never panics
  claim terminates

  first = try wanting.first()
  if wanting.all(other => other == first) { first } else { none }
}
