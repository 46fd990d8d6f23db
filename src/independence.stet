// Who is independent for an item. The rules, the mutations and the page all go by these answers.
part of state

// Whether someone can review an item, and if not, why not.
pub table Standing | label: Str {
  independent      | "Independent"
  not_qualified    | "Not qualified"
  disabled         | "Account disabled"
}

pub fn State.standing(self, id: Str, item: Item) -> Standing {
  if not item.qualified.has(id) { return :not_qualified }
  if @is_active(id) { :independent } else { :disabled }
}

pub fn State.is_independent(self, id: Str, item: Item) -> Bool {
  @standing(id, item) is :independent
}

pub fn State.independent_for(self, item: Item) -> List<Text> {
  item.qualified.filter(id => @is_independent(id, item))
}

pub fn State.has_reviewer(self, item: Item) -> Bool {
  item.qualified.any(id => @is_independent(id, item))
}
