// A list with `others` or `fill` is picked out of a search that many pages share, so its lookups
// don't say what it showed. Each page keeps a note of that, to be told what became of the list.
import ./search { Query }
import ./template { Search }

// Which list it is. The query is the shared one that it's picked from.
pub type Listing =
  | others(query: Query, limit: Size?, left_out: Text)
  | extras(query: Query, written: Search, recipe: Text?, item: Text?)

// For `others`, `found` is the shared answer, since a copy on each page could fill the memory.
pub data Picks { found: Frozen<List<Text>>, extras: List<Text> = [] }

pub type Listings = Map<Listing, Picks>

pub fn others_among(paths: [Text], left_out: Str, limit: Size?) -> List<Text> {
  var rest = paths.filter(path => path != left_out)
  if limit is some(count) { rest.truncate(count) }
  rest
}
