// What makes the page that has a given name.
import ./layout
import ./sources { Sources }

pub data Maker { source: Text }

pub fn Maker.describe(self) -> Text { @source }

// Returns all that would make a page of this name, as the first of a series.
pub fn of_page(all: Sources, page: Str) -> List<Maker> {
  source = layout.source_for(page) else return []
  if all.has(source) { [Maker { source }] } else { [] }
}

// Returns none if there are no makers, or if they clash.
pub fn sole(wanting: [Maker]) -> Maker? {
  first = try wanting.first()
  if wanting.all(other => other == first) { first } else { none }
}
