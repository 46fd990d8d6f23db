// Who may see what. Everyone on the team sees the whole register, and nobody else sees any of it.
// So each function that gives out a row takes a User, which only a signed-in call has.
part of state

// ## People

pub fn State.everyone(self, _user: User) -> List<Text> { @people.all().keys() }

pub fn State.name_of(self, _user: User, id: Str) -> Text { @people.get(id)?.name else "" }

// ## Items

pub fn State.codes(self, _user: User) -> List<Text> { @items.all().keys() }

pub fn State.is_listed(self, _user: User, code: Str) -> Bool { @items.has(code) }

pub fn State.item(self, _user: User, code: Str) -> Item {
  @items.get(code) else fail calls.not_found("That item isn't in the register.")
}

// Returns an item that can still be changed.
pub fn State.item_in_use(self, user: User, code: Str) -> Item {
  item = @item(user, code)
  if item.is_retired { fail calls.invalid("{code} has been retired.") }
  item
}

pub fn State.in_use(self, user: User, codes: [Text]) -> List<Text> {
  claim if succeeds {
    every code: Text {
      result.has(code) == (codes.has(code) and @items.row(code)?.is_retired == false)
    }
  }

  codes.filter(code => not @item(user, code).is_retired)
}

// An item's code, and then those of the items derived directly from it.
pub fn State.with_derived(self, _user: User, code: Str) -> List<Text> { @reach_of(code) }

// ## Verdicts

// These are oldest first.
pub fn State.reviews_of(self, _user: User, code: Str) -> List<Review> {
  claim result == @verdicts_on(code)
  claim every number: Int {
    if @reviews.row((code, number)) is some(review) { result.has(review) }
  }

  claim every review in result {
    any key: (Text, Int) { key.0 == code and @reviews.row(key) == review }
  }

  @reviews.all().under(code).values()
}

// ## History, newest first

pub fn State.history_of(self, _user: User, code: Str) -> List<Event> {
  @history.all().under(code).reversed().values()
}

pub fn State.history_page(self, _user: User, cursor: Str, size: Int) -> store.Page<Event> {
  @history.all_by(it => it.number).reversed().page(cursor, size, (_, event) => some(copy event))
}
