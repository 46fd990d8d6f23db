// When two spellings are the same name, and who has it.
part of state

pub fn State.is_name_taken(self, name: Str) -> Bool { not @people_called(name).is_empty() }

fn State.people_called(self, name: Str) -> List<Text> {
  claim every id: Text {
    result.has(id) == (@people.row(id) is some(person) and words_of(person.name) == words_of(name))
  }

  wanted = words_of(name)
  @people.all()
    .keys()
    .filter(id => @people.get(id) is some(person) and words_of(person.name) == wanted)
}

// The ids of those who have each name, by its `words_of`. An earlier release let people share one.
pub fn State.people_by_name(self, _user: User) -> Map<Text, List<Text>> {
  var found = Map<Text, List<Text>>()
  for row in @people.all() {
    found.get_or_insert(words_of(row.value().name), []).push(row.key())
  }

  found
}

// What a reader takes in of a name, whatever its case, spacing, punctuation and hidden characters.
pub fn words_of(name: Str) -> Text {
  var visible = ""
  for c in name.chars {
    if not unicode.is_default_ignorable(c) { visible.push_char(c) }
  }

  folded = unicode.name_key(unicode.nfkc(visible))
  parts = unicode.split_where(folded, c => not unicode.is_word_char(c))
  parts.filter(part => not part.is_empty()).join(" ")
}
