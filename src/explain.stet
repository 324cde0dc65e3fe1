// Puts into words why a page was touched.
import ./memory { Shift }
import ./search { Query }
import ./sources { Edit, Edits }

// How many reasons or recipes are named, before the rest are only counted.
const max_named = 5

pub fn edited(path: Str, change: Edit) -> Text {
  if change.before is none { return "{path} is new" }
  if change.after is none { "{path} is gone" } else { "{path} changed" }
}

// Returns none if the shift follows from another one that the same pages are told of.
pub fn shifted(shift: Shift, edits: Edits) -> Text? {
  match shift.lookup {
    :file(path) => edited(path, edits[path])
    // This is how a page asks whether a recipe exists.
    :field(path, "id") => edited(path, edits[path])
    // The page got this recipe from a search or by its id, which says that it's gone.
    :field(path, _) if edits[path].after is none => none
    :field(path, name) => "the {name} of {path} changed"
    :search(query) => {
      (:recipes(before), :recipes(after)) =
        (shift.before, shift.after) else panic("a search is answered with recipes")
      "the search [{query.describe()}] {difference(query, before.value, after.value, edits)}"
    }
  }
}

// Why a recipe entered or left a list.
table Cause | of_gain: Str   | of_loss: Str {
  presence  | "new"          | "gone"
  labels    | "now matches"  | "no longer matches"
  rank      | "moved up"     | "moved down"
  others    | "next in line" | "pushed out"
}

fn cause(query: Query, path: Str, edits: Edits, is_gain: Bool) -> Cause {
  change = edits.get(path) else return :others
  if change.before is none or change.after is none { return :presence }
  before = query.rank(path, change.before) else return :labels
  after = query.rank(path, change.after) else return :labels

  // Other changes can carry a recipe into or out of a list, though it moved the opposite way.
  is_own_move = if is_gain { after < before } else { after > before }
  if is_own_move { :rank } else { :others }
}

fn difference(query: Query, before: [Text], after: [Text], edits: Edits) -> Text {
  gained = without(after, before)
    .map(path => "{path} ({cause(query, path, edits, is_gain: true).of_gain})")
  lost = without(before, after)
    .map(path => "{path} ({cause(query, path, edits, is_gain: false).of_loss})")
  var parts = List<Text>()
  if not gained.is_empty() { parts.push("gained {first_few(gained, ", ")}") }
  if not lost.is_empty() { parts.push("lost {first_few(lost, ", ")}") }
  if parts.is_empty() { "has a new order" } else { parts.join(" and ") }
}

fn without(paths: [Text], others: [Text]) -> List<Text> {
  excluded = Set.of(others)
  paths.filter(path => not excluded.has(path))
}

pub fn first_few(all: [Text], separator: Str) -> Text {
  named = all.first_items(max_named).join(separator)
  if all.size <= max_named { named } else { "{named}{separator}and {all.size - max_named} more" }
}
