// The questions that a page can ask about the sources, and which changes can alter their answers.
import ./field_values
import ./recipe { Field }
import ./search { Query }
import ./sources { Edits, Source, Sources }

// A page asks for each field separately, so that mending a recipe's method doesn't disturb a list
// that only shows its title.
pub type Lookup =
  | file(path: Text)
  | field(path: Text, name: Text)
  | search(Query)
  | values(field: Text)
  | taken(path: Text)  // Is there a source at this path, or below it?

pub type Answer =
  | nothing
  | file(Frozen<List<u8>>)
  | field(Field)
  | recipes(Frozen<List<Text>>)
  | values(Frozen<List<Text>>)
  | taken

pub spec fn Lookup.is_answered_by(self, all: Sources, given: Answer) -> Bool {
  match self {
    :file(path) => if all.get(path) is some(:file(contents)) {
      given == :file(contents)
    } else {
      given is :nothing
    }
    :field(path, name) => if all.get(path) is some(:recipe(dish))
        and dish.fields.get(name) is some(field) {
      given == :field(field)
    } else {
      given is :nothing
    }
    :search(query) => given is :recipes(paths) and query.finds(all, paths.value)
    :values(field) => given is :values(found) and found.value == field_values.in_field(all, field)
    :taken(path) => given == if is_taken(all, path) { :taken } else { :nothing }
  }
}

pub spec fn is_taken(all: Sources, path: Text) -> Bool {
  any other, _ in all { is_within(other, path) }
}

fn is_within(path: Str, top: Str) -> Bool {
  path.starts_with(top) and (path.size == top.size or path[top.size] == '/')
}

pub proof fn answer_is_unique(lookup: Lookup, all: Sources, a: Answer, b: Answer) {
  require lookup.is_answered_by(all, a), lookup.is_answered_by(all, b)
  claim a == b

  if lookup is :search(query) and a is :recipes(first) and b is :recipes(second) {
    search.answer_is_unique(query, all, first.value, second.value)
  }
}

pub fn Lookup.answer(self, all: Sources) -> Answer {
  claim @is_answered_by(all, result)

  match self {
    :file(path) => contents_of(all.get(path))
    :field(path, name) => field_of(all.get(path), name)
    :search(query) => :recipes(Frozen.of(query.run(all)))
    :values(field) => :values(Frozen.of(field_values.of_field(all, field)))
    :taken(path) => if all.any((other, _) => is_within(other, path)) { :taken } else { :nothing }
  }
}

fn contents_of(source: read Source?) -> Answer {
  if source is some(:file(contents)) { :file(contents) } else { :nothing }
}

fn field_of(source: read Source?, name: Str) -> Answer {
  some(:recipe(found)) = source else return :nothing
  :field(found.fields.get(name) else return :nothing)
}

// Returns false if the edits can't have changed the answer. It only looks at the edited sources,
// so most searches needn't be run again.
pub fn Lookup.is_in_doubt(self, edits: Edits) -> Bool {
  match self {
    :file(path) | :field(path, _) => edits.has(path)
    :search(query) => edits.any((path, change) => {
      query.rank(path, change.before) != query.rank(path, change.after)
    })
    :values(field) => edits.any((_, change) => {
      field_values.items_of(change.before, field) != field_values.items_of(change.after, field)
    })
    :taken(path) => edits.any((other, _) => is_within(other, path))
  }
}

// An answer that isn't in doubt is still right.
pub proof fn answer_survives(
  lookup: Lookup,
  given: Answer,
  edits: Edits,
  before: Sources,
  after: Sources,
) {
  require sources.accounts_for(edits, before, after)
  require lookup.is_answered_by(before, given), not lookup.is_in_doubt(edits)
  claim lookup.is_answered_by(after, given)

  if lookup is :search(query) {
    prove every path: Text {
      query.rank(path, before.get(path)) == query.rank(path, after.get(path))
    }
  }

  if lookup is :values(field) { field_values.equal_items_agree(before, after, field) }
}

pub proof fn equal_sources_agree(lookup: Lookup, given: Answer, a: Sources, b: Sources) {
  require lookup.is_answered_by(a, given), every path: Text { b.get(path) == a.get(path) }
  claim lookup.is_answered_by(b, given)

  if lookup is :search(query) {
    prove every path: Text {
      query.rank(path, a.get(path)) == query.rank(path, b.get(path))
    }
  }

  if lookup is :values(field) { field_values.equal_items_agree(a, b, field) }
}
