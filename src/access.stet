// Who may see what. Everyone on the team sees the whole register, and nobody else sees any of it.
// So each function that gives out a row takes a User, which only a signed-in call has.
part of state

// ## People

pub fn State.everyone(self, _user: User) -> List<Text> { @people.all().keys() }

pub fn State.name_of(self, _user: User, id: Str) -> Text { @people.get(id)?.name else "" }

pub fn State.is_active(self, id: Str) -> Bool {
  @people.get(id) is some(person) and person.has_joined and not person.is_disabled
}

pub fn State.is_built_in(self, id: Str) -> Bool { @people.get(id)?.is_built_in == true }

pub fn State.is_name_taken(self, name: Str) -> Bool { not @people_called(name).is_empty() }

fn State.people_called(self, name: Str) -> List<Text> {
  claim every id: Text {
    result.has(id) == (@people.row(id) is some(person) and words_of(person.name) == words_of(name))
  }

  wanted = words_of(name)
  @people.all()
    .keys()
    .filter(id => @people.get(id) is some(person) and words_of(person.name) == wanted)
}

// The ids of those who have each name, by its `words_of`. An earlier release let people share one.
pub fn State.people_by_name(self, _user: User) -> Map<Text, List<Text>> {
  var found = Map<Text, List<Text>>()
  for row in @people.all() {
    found.get_or_insert(words_of(row.value().name), []).push(row.key())
  }

  found
}

// What a reader takes in of a name, whatever its case, spacing, punctuation and hidden characters.
pub fn words_of(name: Str) -> Text {
  var visible = ""
  for c in name.chars {
    if not unicode.is_default_ignorable(c) { visible.push_char(c) }
  }

  folded = unicode.name_key(unicode.nfkc(visible))
  parts = unicode.split_where(folded, c => not unicode.is_word_char(c))
  parts.filter(part => not part.is_empty()).join(" ")
}

pub spec fn State.person(self, id: Str) -> Person? { @people.row(id) }

pub spec fn State.is_invitee_of(self, id: Text, sender: Str) -> Bool {
  @people.row(id) is some(person) and not person.has_joined and person.invited_by == sender
}

// The ids of those who haven't accepted an invitation that this person was the last to send.
pub fn State.invitees_of(self, sender: Str) -> List<Text> {
  claim every id: Text { result.has(id) == @is_invitee_of(id, sender) }

  @people.all()
    .keys()
    .filter(
      id => @people.get(id) is some(person)
        and not person.has_joined
        and person.invited_by == sender
    )
}

pub fn State.add_person(edit self, id: Str, take person: Person) { @people.insert(id, person) }

// Their account has refused this already if they've joined, since it then has a password.
pub fn State.remove_invitee(edit self, id: Str) {
  if @people.get(id)?.has_joined == true { fail calls.invalid("They have already joined.") }
  @people.remove(id)
}

pub fn State.set_joined(edit self, id: Str) {
  _ = @people.update(id, person => { person.has_joined = true })
}

pub fn State.set_disabled(edit self, id: Str, is_disabled: Bool) {
  _ = @people.update(id, person => { person.is_disabled = is_disabled })
}

// ## Items

pub fn State.codes(self, _user: User) -> List<Text> { @items.all().keys() }

pub fn State.is_listed(self, _user: User, code: Str) -> Bool { @items.has(code) }

pub fn State.item(self, _user: User, code: Str) -> Item {
  @items.get(code) else fail calls.not_found("That item isn't in the register.")
}

// Returns an item that can still be changed.
pub fn State.item_in_use(self, user: User, code: Str) -> Item {
  item = @item(user, code)
  if item.is_retired { fail calls.invalid("{code} has been retired.") }
  item
}

pub fn State.in_use(self, user: User, codes: [Text]) -> List<Text> {
  claim if succeeds {
    every code: Text {
      result.has(code) == (codes.has(code) and @items.row(code)?.is_retired == false)
    }
  }

  codes.filter(code => not @item(user, code).is_retired)
}

// Whether the item has nothing on record that has to be kept.
pub fn State.is_unused(self, code: Str) -> Bool {
  spec has_verdict = any number: Int { @reviews.row((code, number)) is not none }
  spec has_derived = any other: Text { @items.row(other) is some(item) and item.source == code }
  claim result
    == (@items.row(code) is some(item)
      and item.contributors.is_empty()
      and not item.is_retired
      and not has_verdict
      and not has_derived)

  @items.get(code) is some(item)
    and item.contributors.is_empty()
    and not item.is_retired
    and @reviews.count_under(code) == 0
    and @items.count_by(it => it.source, code) == 0
}

pub fn State.source_has_contributor(self, code: Str) -> Bool {
  @items.get(code) is some(item)
    and @source_of(item) is some(source)
    and not source.contributors.is_empty()
}

// An item's code, and then those of the items derived directly from it.
pub fn State.with_derived(self, _user: User, code: Str) -> List<Text> { @reach_of(code) }

pub fn State.put_item(edit self, code: Str, take item: Item) { @items.put(code, item) }
pub fn State.remove_item(edit self, code: Str) { @items.remove(code) }

// ## Verdicts

// These are oldest first.
pub fn State.reviews_of(self, _user: User, code: Str) -> List<Review> {
  claim result == @verdicts_on(code)
  claim every number: Int {
    if @reviews.row((code, number)) is some(review) { result.has(review) }
  }

  claim every review in result {
    any key: (Text, Int) { key.0 == code and @reviews.row(key) == review }
  }

  @reviews.all().under(code).values()
}

pub fn State.add_review(edit self, code: Str, take review: Review) {
  claim if @items.row(code) is some(item)
      and @wrote_neither(review.reviewer_id, item)
      and not @is_out_of_date_spec(item, review) {
    only_an_approval_verifies(old self, self)
  }

  spec added = review
  spec number = @reviews.count_in(:under(code))
  @reviews.insert((code, @reviews.count_under(code)), review)
  prove every other: Text, earlier: Int, verdict: Verdict {
    if @counts_as(other, earlier, verdict) {
      (other == code and earlier == number) or (old self).counts_as(other, earlier, verdict)
    }
  }

  prove every other: Text, earlier: Int, verdict: Verdict {
    if (old self).counts_as(other, earlier, verdict)
        and not @counts_as(other, earlier, verdict)
        and @items.row(code) is some(item)
        and not @is_out_of_date_spec(item, added) {
      other == code and @counts_as(code, number, added.verdict)
    }
  }
}

// ## History, newest first

pub fn State.history_of(self, _user: User, code: Str) -> List<Event> {
  @history.all().under(code).reversed().values()
}

pub fn State.history_page(self, _user: User, cursor: Str, size: Int) -> store.Page<Event> {
  @history.all_by(it => it.number).reversed().page(cursor, size, (_, event) => some(copy event))
}

pub fn State.log(edit self, tx: Tx, code: Str, take action: Action, origin: Origin = :by_hand) {
  claim every other: Text {
    @history.count_in(:under(other))
      == (old self).history.count_in(:under(other)) + if other == code { 1 } else { 0 }
  }

  number = @history.size()
  @history.insert((code, number), Event {
    number,
    at: tx.now,
    actor_id: tx.user_id,
    code,
    action,
    origin,
  })
}

// The history has only gained entries, at its end, by this caller and at this time.
spec fn only_logs(tx: Tx, before: State, after: State) -> Bool {
  after.history.size() >= before.history.size() and every key: (Text, Int) {
    after.history.row(key) == before.history.row(key)
      or (before.history.row(key) is none
        and after.history.row(key) is some(event)
        and (event.code, event.number, event.actor_id, event.at)
          == (key.0, key.1, tx.user_id, tx.now)
        and before.history.size() <= key.1 < after.history.size())
  }
}

fn State.log_each(edit self, tx: Tx, codes: [Text], action: Action, origin: Origin = :by_hand) {
  claim only_logs(tx, old self, self)
  claim every key: (Text, Int) {
    if is_new_entry(key, old self, self) { codes.has(key.0) }
  }

  claim every code: Text {
    @history.count_in(:under(code))
      >= (old self).history.count_in(:under(code)) + if codes.has(code) { 1 } else { 0 }
  }

  for code in codes { @log(tx, code, action, origin) }
}
