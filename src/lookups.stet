// The questions that a page can ask about the sources, and which changes can alter their answers.
import ./recipe { Field }
import ./search { Query }
import ./sources { Edits, Source, Sources }

// A page asks for each field separately, so that mending a recipe's method doesn't disturb a list
// that only shows its title.
pub type Lookup = file(path: Text) | field(path: Text, name: Text) | search(Query)

pub type Answer = nothing | file(Frozen<List<u8>>) | field(Field) | recipes(Frozen<List<Text>>)

pub fn Lookup.answer(self, all: Sources) -> Answer {
  match self {
    :file(path) => contents_of(all.get(path))
    :field(path, name) => field_of(all.get(path), name)
    :search(query) => :recipes(Frozen.of(query.run(all)))
  }
}

fn contents_of(source: read Source?) -> Answer {
  if source is some(:file(contents)) { :file(contents) } else { :nothing }
}

fn field_of(source: read Source?, name: Str) -> Answer {
  some(:recipe(found)) = source else return :nothing
  :field(found.fields.get(name) else return :nothing)
}

// Returns false if the edits can't have changed the answer. It only looks at the edited sources,
// so most searches needn't be run again.
pub fn Lookup.is_in_doubt(self, edits: Edits) -> Bool {
  match self {
    :file(path) | :field(path, _) => edits.has(path)
    :search(query) => edits.any((path, change) => {
      query.rank(path, change.before) != query.rank(path, change.after)
    })
  }
}
