// What the site is made from, held in memory.
import ./recipe { Recipe }

pub type Source = recipe(Recipe) | file(Frozen<List<u8>>)

// Each key is a path below the source folder, such as recipes/soups/leek.recipe.
pub type Sources = Map<Text, Source>

// What's now at each of some paths, or none where there's no source.
pub type Updates = Map<Text, Source?>

pub data Edit { before: Source?, after: Source? }
pub type Edits = Map<Text, Edit>

// Makes the updates, and returns those that changed something.
pub fn apply(edit all: Sources, updates: Updates) -> Edits {
  var edits = Edits()
  for path, after in updates {
    if all.get(path) == after { continue }
    edits[path] = Edit { before: all.get(path), after }
    if after is some(source) { all[path] = source } else { all.swap_remove(path) }
  }

  edits
}
