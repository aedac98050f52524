// When two names are the same, whether they're of children, evaluators, skills, days or teams.
import unicode

pub type Matching =
  // Capitals, the shape of an apostrophe and the length of a space don't make another name.
  | loose
  // Only capitals are overlooked. That's just for a sheet with an "Exact names" column, which a
  // download has if its names would be misread without one.
  | exact

// Two names match if they have the same key.
pub fn Matching.key_of(self, name: Str) -> Text {
  if self == :exact { return unicode.name_key(name) }
  var key = unicode.words(unicode.name_key(name)).join(" ")
  for curly in ["’", "‘", "ʼ"] {
    if key.contains(curly) { key = key.replace(curly, "'") }
  }

  key
}

// An older tryout may have two spellings of one name, so the one that's spelled alike comes first.
pub fn Matching.find_name(self, names: [Text], name: Str) -> Size? {
  if names.find_where(other => other == name) is some(at) { return at }
  key = @key_of(name)
  names.find_where(other => @key_of(other) == key)
}

// Outside such a sheet, names always match loosely, as they do in these three.

pub fn key_of(name: Str) -> Text { Matching.loose.key_of(name) }

pub fn find_name(names: [Text], name: Str) -> Size? { Matching.loose.find_name(names, name) }

pub fn are_same(first: Str, second: Str) -> Bool { key_of(first) == key_of(second) }
