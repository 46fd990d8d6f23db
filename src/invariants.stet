// What's true of all the saved rows, whichever release saved them.
part of state

pub spec fn State.is_valid(self) -> Bool {
  (every code: Text { @is_valid_item(code) }) and every key: (Text, Int) { @is_valid_verdict(key) }
}

pub proof fn new_state_is_valid() { claim State {}.is_valid() }

// One person who was qualified twice would look like two, so the register wouldn't warn. And
// `standing` would take a missing source for one that nobody wrote. A sweeping revision that was
// still to come would put new verdicts out of date.
fn State.is_valid_item(self, code: Str) -> Bool {
  item = @items.get(code) else return true
  has_no_repeats(item.qualified)
    and item.sweeping_revision <= item.revision
    and if item.source is some(source) { source != code and @items.has(source) } else { true }
}

// A verdict is about revisions and a round that have begun, of an item that's listed.
fn State.is_valid_verdict(self, key: (Text, Int)) -> Bool {
  review = @reviews.get(key) else return true
  item = @items.get(key.0) else return false
  if review.baseline.revision > item.revision or review.round > item.round { return false }
  seen = review.baseline.source_revision else return true
  @source_of(item) is some(source) and seen <= source.revision
}

fn State.has_valid_rows(self) -> Bool {
  claim result == @is_valid()

  @items.all().keys().all(code => @is_valid_item(code))
    and @reviews.all().keys().all(key => @is_valid_verdict(key))
}

fn has_no_repeats(ids: [Text]) -> Bool {
  claim result == ids.all_distinct(id => id)

  for at, id in ids {
    if ids[..at].has(id) { return false }
  }

  true
}
