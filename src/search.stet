// Searches of the recipes, such as for the ten newest soups.
import ./recipe { Recipe }
import ./sources { Source, Sources }

pub type Order = by_path | by_title | newest | oldest

// `wanted` and `unwanted` hold labels, such as tags:soup.
pub data Query {
  wanted: List<Text> = [],
  unwanted: List<Text> = [],
  order: Order = :by_path,
  limit: Size? = none,
}

// A lower rank comes first in a list. Ranks end with the path, so no two recipes ever tie, and a
// list doesn't depend on the order in which its recipes arrived.
pub type Rank = (Int, Text, Text)

pub fn Query.matches(self, found: Recipe) -> Bool {
  @wanted.all(label => found.labels.has(label))
    and not @unwanted.any(label => found.labels.has(label))
}

// Returns where a source would stand in the list, or none if it doesn't belong there.
pub fn Query.rank(self, path: Str, source: read Source?) -> Rank? {
  some(:recipe(found)) = source else return none
  if not @matches(found) { return none }
  match @order {
    :by_path => (0, "", path)
    :by_title => (0, found.title_key, path)
    :newest => (-found.day, "", path)
    :oldest => (found.day, "", path)
  }
}

// Returns the paths of the recipes that the query finds.
pub fn Query.run(self, all: Sources) -> List<Text> {
  var ranks = all.filter_map((path, source) => @rank(path, source))
  ranks.sort()
  if @limit is some(limit) { ranks.truncate(limit) }
  ranks.map(rank => rank.2)
}

// Writes the query as a template would.
pub fn Query.describe(self) -> Text {
  var words = @wanted + @unwanted.map(label => "-{label}")
  match @order {
    :by_path => {}
    :by_title => words.push("alphabetical")
    :newest => words.push("newest")
    :oldest => words.push("oldest")
  }

  if @limit is some(limit) { words.push("first {limit}") }
  if words.is_empty() { "all" } else { words.join(" ") }
}
