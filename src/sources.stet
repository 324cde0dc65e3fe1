// What the site is made from, held in memory.
import ./recipe { Recipe }

pub type Source = recipe(Recipe) | file(Frozen<List<u8>>)

// Each key is a path below the source folder, such as recipes/soups/leek.recipe.
pub type Sources = Map<Text, Source>

// What's now at each of some paths, or none where there's no source.
pub type Updates = Map<Text, Source?>

pub data Edit { before: Source?, after: Source? }
pub type Edits = Map<Text, Edit>

pub fn Edit.came_or_went(self) -> Bool { @before is none or @after is none }

// Whether `edits` has just the differences between two versions of the sources.
pub spec fn accounts_for(edits: Edits, before: Sources, after: Sources) -> Bool {
  every path: Text {
    if edits.get(path) is some(change) {
      change.before != change.after
        and identical(change.before, before.get(path))
        and identical(change.after, after.get(path))
    } else {
      identical(before.get(path), after.get(path))
    }
  }
}

// Whether `after` is `before` with each of the updates made, and no other change.
pub spec fn are_made(updates: Updates, before: Sources, after: Sources) -> Bool {
  every path: Text {
    after.get(path) == if updates.get(path) is some(wanted) { wanted } else { before.get(path) }
  }
}

// Makes the updates, and returns those that changed something.
pub fn apply(edit all: Sources, updates: Updates) -> Edits {
  claim accounts_for(result, old all, all)
  claim are_made(updates, old all, all)

  var edits = Edits()
  for path, after in updates {
    invariant accounts_for(edits, old all, all)
    invariant every other: Text {
      if edits.has(other) { updates.has(other) and not _rest.has(other) }
    }

    invariant every other: Text {
      all.get(other)
        == if updates.get(other) is some(wanted) and not _rest.has(other) {
          wanted
        } else {
          (old all).get(other)
        }
    }

    if all.get(path) == after { continue }
    edits[path] = Edit { before: all.get(path), after }
    if after is some(source) { all[path] = source } else { all.swap_remove(path) }
  }

  edits
}
