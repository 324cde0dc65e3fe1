// The rules that go by a field's name, which recipes and templates both keep.

pub const name_letters = ascii_set_where(c => c is 'a'..='z' | '0'..='9' | '_')

pub fn is_field_name(name: Str) -> Bool {
  not name.is_empty() and name.skip(0, name_letters) == name.size
}

// Whether the field comes from where the recipe's file is.
pub fn is_path(name: Str) -> Bool { name is "id" | "folder" }

// `nuts, eggs` is two tags, but the folder `soups, stews` is just one name.
pub fn splits_at_commas(name: Str) -> Bool { not is_path(name) }

// Whether the program supplies the field, so that a recipe can't set it.
pub fn is_supplied(name: Str) -> Bool { is_path(name) or name is "body" | "url" | "root" | "item" }

// The paths are the only supplied fields that a recipe is labeled by. The body is free text, and
// the rest depend on the page that shows them.
pub fn can_be_searched(name: Str) -> Bool { is_path(name) or not is_supplied(name) }

// No tag has these, which belong to other ways of writing a list. Taken as it stands, `nuts]` would
// be a tag that -tags:nuts doesn't leave out, and -tags:[nuts] would leave out nothing.
const list_marks = ascii_set("[];#")

pub fn has_list_mark(tag: Str) -> Bool { tag.bytes.find_in(list_marks) is not none }

// A recipe's tag can't have a `"` either. A term is only checked for the others, since in a
// template that's how a value is quoted.
pub fn has_list_mark_or_quote(tag: Str) -> Bool { has_list_mark(tag) or tag.has('"') }
