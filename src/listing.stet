// What a quality lead does to the register.
import calls { Edit }
import server/backend { Staff, Tx, User }
import ./records { Code, Item, Kind, Lapse, Location, Origin, Title }
import ./state { State }

pub data NewItem {
  code: Code,
  kind: Kind,
  title: Title,
  location: Location,
  source: Text?,
  qualified: List<Text>,
}

pub data Source { key code: Text, title: Text }

// The items that a new one can derive from.
export query sources(lead: Staff, db: State) -> List<Source> {
  user = User.of_staff(lead)
  db.in_use(user, db.codes(user)).map(code => Source { code, title: db.item(user, code).title })
}

// Returns the code as it was saved.
export mutation add(lead: Staff, edit db: State, edit tx: Tx, new: NewItem) -> Text {
  list_item(edit db, tx, User.of_staff(lead), new, :by_hand)
}

pub fn list_item(edit db: State, tx: Tx, user: User, new: NewItem, origin: Origin) -> Text {
  claim if succeeds { state.only_lists_and_edits(tx, old db, db) }
  claim if succeeds and (old db).is_valid() { db.is_valid() }
  claim if succeeds {
    (old db).listed(result) is none and is_listed_as(db, result, new) and every other: Text {
      other == result or db.listed(other) == (old db).listed(other)
    }
  }

  code = new.code.upper_ascii()
  if db.is_listed(user, code) {
    fail calls.invalid("{code} is already in the register.", field: "code")
  }

  source = new.source.map(it => it.upper_ascii())
  if source is some(other) { _ = db.item_in_use(user, other) }
  qualified = first_qualified(db, source, new.qualified)
  item = Item { kind: new.kind, title: new.title, location: new.location, source, qualified }
  prove db.has_reviewer(item)
  db.log(tx, code, :listed_as(item), origin)
  db.put_item(code, item)
  code
}

pub spec fn is_listed_as(db: State, code: Text, new: NewItem) -> Bool {
  code == new.code.upper_ascii()
    and has_details(db, code, Details {
      title: new.title,
      location: new.location,
      qualified: new.qualified,
    })
    and db.listed(code)?.kind == new.kind
    and db.listed(code)?.source == new.source.map(it => it.upper_ascii())
}

pub data Details { title: Title, location: Location, qualified: List<Text> }

pub fn details_of(item: Item) -> Details {
  Details { title: item.title, location: item.location, qualified: item.qualified }
}

pub spec fn has_details(db: State, code: Text, details: Details) -> Bool {
  db.listed(code) is some(item)
    and item.title == details.title
    and item.location == details.location
    and every id: Text { item.qualified.has(id) == details.qualified.has(id) }
}

pub spec fn keeps_details(code: Text, before: State, after: State) -> Bool {
  (was, now) = (before.listed(code), after.listed(code))
  now?.title == was?.title and now?.location == was?.location and now?.qualified == was?.qualified
}

// The items that would lose an approval that counts, if these details were saved.
export query approvals_at_stake(
  lead: Staff,
  db: State,
  identifier: Text,
  details: Details,
) -> List<Text> {
  db.outdated_by_edit(
    User.of_staff(lead),
    identifier.upper_ascii(),
    details.title,
    details.location,
  )
}

// `warned_of` has the items that the lead was told would lose an approval.
export mutation update(
  lead: Staff,
  edit db: State,
  edit tx: Tx,
  identifier: Text,
  change: Edit<Details>,
  warned_of: List<Text>,
) -> Details {
  claim if succeeds and (old db).is_valid() {
    every other: Text {
      if (old db).can_lose_approval_spec(other) {
        db.can_lose_approval_spec(other) or warned_of.has(other)
      }
    }
  }

  claim if succeeds and (old db).is_valid() {
    state.only_an_approval_verifies(old db, db) and state.no_approval_outlives_an_edit(old db, db)
  }

  (user, code) = (User.of_staff(lead), identifier.upper_ascii())
  details = change.over(details_of(db.item_in_use(user, code)))
  outdated = db.outdated_by_edit(user, code, details.title, details.location)
  warned = Set.of(warned_of)
  if outdated.first_where(other => not warned.has(other)) is some(other) {
    fail calls.invalid(
      "Nothing was saved, since {other} has just been approved, and would lose that approval. To go ahead, save again."
    )
  }

  edit_item(edit db, tx, user, code, details, :by_hand)
}

// Returns the details as they were saved.
pub fn edit_item(
  edit db: State,
  tx: Tx,
  user: User,
  code: Str,
  details: Details,
  origin: Origin,
) -> Details {
  claim if succeeds { state.only_lists_and_edits(tx, old db, db) }
  claim if succeeds { state.rounds_follow_edits(old db, db) }
  claim if succeeds and (old db).is_valid() { db.is_valid() }
  claim if succeeds and (old db).is_valid() { state.verdicts_follow_edits(old db, db) }
  claim if succeeds {
    (old db).listed(code) is not none
      and has_details(db, code, details)
      and every other: Text { other == code or keeps_details(other, old db, db) }
  }

  spec start = db
  was = db.item_in_use(user, code)
  outdated = db.outdated_by_edit(user, code, details.title, details.location)
  item = save_details(edit db, tx, code, was, details, origin)
  spec saved = db
  prove every other: Text {
    outdated.has(other)
      == (state.is_redescribed(other, start, db) and start.can_lose_approval_spec(other))
  }

  why: Lapse = if details.location == was.location { :retitled } else { :relocated(code) }
  db.outdate_approvals(tx, outdated, why, origin)
  proof state.batches_add_up(tx, start, saved, db)
  prove every other: Text {
    state.is_redescribed(other, start, db) == state.is_redescribed(other, start, saved)
  }

  details_of(item)
}

fn save_details(
  edit db: State,
  tx: Tx,
  code: Str,
  was: Item,
  details: Details,
  origin: Origin,
) -> Item {
  proved require db.listed(code) == was and not was.is_retired
  claim if succeeds { state.only_lists_and_edits(tx, old db, db) }
  claim if succeeds and (old db).is_valid() { db.is_valid() }
  claim if succeeds {
    db.listed(code) == result
      and result == Item {
        ..was,
        title: details.title,
        location: details.location,
        qualified: result.qualified,
      }
      and has_details(db, code, details)
      and every other: Text { other == code or db.listed(other) == (old db).listed(other) }
  }

  claim if succeeds {
    every other: Text, number: Int, verdict: records.Verdict {
      db.counts_as(other, number, verdict) == (old db).counts_as(other, number, verdict)
    }
  }

  Details { title, location, qualified } = details
  var item = Item { ..was, title, location }
  if title != was.title { db.log(tx, code, :retitled(title), origin) }
  if location != was.location { db.log(tx, code, :relocated(location), origin) }
  requalify(edit db, tx, code, edit item, qualified, origin)
  prove if db.is_valid() { item.qualified.all_distinct(id => id) }
  if item != was { db.put_item(code, item) }
  item
}

// ## Who is qualified
// Someone who is named twice still counts as one reviewer.

// If these are other people than the item has, this qualifies them and says so in the history. The
// caller saves the item.
pub fn requalify(edit db: State, tx: Tx, code: Str, edit item: Item, ids: [Text], origin: Origin) {
  if Set.of(ids).same_as(Set.of(item.qualified)) { return }
  set_qualified(db, edit item, ids)
  db.log(tx, code, :requalified(item.qualified), origin)
}

pub fn set_qualified(db: State, edit item: Item, ids: [Text]) {
  claim if succeeds {
    item == Item { ..old item, qualified: item.qualified } and item.qualified.all_distinct(id => id)
  }

  claim if succeeds {
    every id: Text { item.qualified.has(id) == ids.has(id) }
  }

  claim if succeeds {
    db.has_reviewer(item) and every id in item.qualified {
      (old item).qualified.has(id) or (db.is_active(id) and not db.is_built_in(id))
    }
  }

  check_may_be_qualified(db, ids, item.qualified)
  item.qualified = Set.of(ids).into_list()
  if not db.has_reviewer(item) { fail calls.invalid(needs_reviewer) }
}

// Returns who is qualified for a new item with this source.
pub fn first_qualified(db: State, source: Text?, ids: [Text]) -> List<Text> {
  claim if succeeds {
    result.all_distinct(id => id) and every id: Text { result.has(id) == ids.has(id) }
  }

  claim if succeeds {
    every id in result { db.is_active(id) and not db.is_built_in(id) }
  }

  claim if succeeds {
    every item: Item {
      if item.source == source and item.qualified == result and item.contributors.is_empty() {
        db.has_reviewer(item)
      }
    }
  }

  check_may_be_qualified(db, ids, [])
  qualified = Set.of(ids).into_list()
  if db.independent_for_new(source, qualified).is_empty() { fail calls.invalid(needs_reviewer) }
  qualified
}

const needs_reviewer = "Qualify at least one person who is independent for this item."

// Those who are already qualified may stay so.
fn check_may_be_qualified(db: State, ids: [Text], already: [Text]) {
  if ids.any(id => not db.is_active(id) and not already.has(id)) {
    fail calls.invalid("You can only qualify people who have joined and can still sign in.")
  }

  if ids.any(id => db.is_built_in(id) and not already.has(id)) {
    fail calls.invalid("Admin can't be qualified, since that account names no person.")
  }
}
