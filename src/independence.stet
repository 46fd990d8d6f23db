// Who is independent for an item. The rules, the mutations and the page all go by these answers, so
// each has a claim that's worded from the rows alone.
part of state

// ## What the words mean

spec fn State.wrote(self, id: Str, code: Str) -> Bool {
  @items.row(code) is some(item) and item.contributors.has(id)
}

spec fn State.wrote_neither(self, id: Str, item: Item) -> Bool {
  not item.contributors.has(id) and not (item.source is some(source) and @wrote(id, source))
}

pub spec fn State.can_review(self, id: Str, item: Item) -> Bool {
  item.qualified.has(id)
    and @wrote_neither(id, item)
    and @people.row(id) is some(person)
    and person.has_joined
    and not person.is_disabled
}

pub spec fn State.is_last_reviewer(self, id: Str, code: Str) -> Bool {
  opaque

  @items.row(code) is some(item)
    and not item.is_retired
    and @can_review(id, item)
    and every other: Text { other == id or not @can_review(other, item) }
}

// ## Who is independent

// Whether someone can review an item, and if not, why not.
pub table Standing | label: Str {
  independent      | "Independent"
  wrote_item       | "Helped write it"
  wrote_source     | "Helped write its source"
  not_qualified    | "Not qualified"
  disabled         | "Account disabled"
}

pub fn State.standing(self, id: Str, item: Item) -> Standing {
  claim (result is :independent) == @can_review(id, item)
  claim (result is :wrote_item) == item.contributors.has(id)
  claim (result is :wrote_item | :wrote_source) == not @wrote_neither(id, item)

  if item.contributors.has(id) { return :wrote_item }
  if @source_of(item) is some(source) and source.contributors.has(id) { return :wrote_source }
  if not item.qualified.has(id) { return :not_qualified }
  if @is_active(id) { :independent } else { :disabled }
}

pub fn State.is_independent(self, id: Str, item: Item) -> Bool {
  @standing(id, item) is :independent
}

pub fn State.independent_for(self, item: Item) -> List<Text> {
  claim every id: Text { result.has(id) == @can_review(id, item) }
  claim if item.qualified.all_distinct(id => id) { result.all_distinct(id => id) }

  item.qualified.filter(id => @is_independent(id, item))
}

pub fn State.has_reviewer(self, item: Item) -> Bool {
  claim result == any id in item.qualified { @can_review(id, item) }

  item.qualified.any(id => @is_independent(id, item))
}

pub fn State.last_reviewer(self, user: User, code: Str) -> Text? {
  claim if succeeds and @is_valid() {
    every id: Text { (result == id) == @is_last_reviewer(id, code) }
  }

  item = @item(user, code)
  if not item.is_retired and @independent_for(item) is [id] { id } else { none }
}

// Who would be independent for an item that's about to be listed, and so has no contributors.
pub fn State.independent_for_new(self, source: Text?, qualified: [Text]) -> List<Text> {
  claim every item: Item, id: Text {
    if item.source == source and item.qualified == qualified and item.contributors.is_empty() {
      result.has(id) == @can_review(id, item)
    }
  }

  barred: List<Text> = if source is some(code) {
    @items.get(code)?.contributors else []
  } else {
    []
  }

  qualified.filter(id => @is_active(id) and not barred.has(id))
}
