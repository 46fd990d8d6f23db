// Who may see what. Everyone on the team sees the whole register, and nobody else sees any of it.
// So each function that gives out a row takes a User, which only a signed-in call has.
part of state

// ## Items

pub fn State.all_items(self, _user: User) -> List<(Text, Item)> { @items.all().to_list() }

pub fn State.is_listed(self, _user: User, code: Str) -> Bool { @items.has(code) }

pub fn State.item(self, _user: User, code: Str) -> Item {
  @items.get(code) else fail calls.not_found("That item isn't in the register.")
}

pub fn State.put_item(edit self, code: Str, take item: Item) { @items.put(code, item) }
