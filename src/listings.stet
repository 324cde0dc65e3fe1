// A list with `others` or `fill` is picked out of a search that many pages share, so its lookups
// don't say what it showed. Each page keeps a note of that, to be told what became of the list.
import ./search { Query }
import ./template { Search }

// Tells a page's lists apart, so that each can be compared with itself in the next rendering. The
// query is the shared one that it's picked from.
pub type Listing =
  | others(query: Query, limit: Size?, left_out: Text)
  // This query has only the `-` terms. The rest are in `written`, where a `$field` or `$item` means
  // whatever is at hand. So without `recipe` and `item`, an `each` inside a loop would be taken for
  // the same list each time around.
  | extras(query: Query, written: Search, recipe: Text?, item: Text?)

// What a list showed.
pub type Picks =
  // For `others`, which shows `others_among` these. They're the shared search's answer, since a
  // list of its own on each page could fill the memory.
  | among(candidates: Frozen<List<Text>>)
  // For `extras`, which follow the recipes that the list's own search found.
  | topped_up(found: Frozen<List<Text>>, extras: List<Text>)

pub type Listings = Map<Listing, Picks>

pub fn others_among(paths: [Text], left_out: Str, limit: Size?) -> List<Text> {
  var rest = paths.filter(path => path != left_out)
  if limit is some(count) { rest.truncate(count) }
  rest
}
