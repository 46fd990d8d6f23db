// What each of the rules in state.stet tests, in the same order. They look only at the rows that a
// change has touched.
part of state

// ## People

fn only_changes_own_record(user_id: Str, before: State, after: State) -> Bool {
  after.people.all_changes(before.people, (id, _, _) => id == user_id)
}

// Verdicts, sign-ons and the history hold only a person's id, and get the name from this row.
fn people_stay(before: State, after: State) -> Bool {
  after.people.all_changes(before.people, (_, old_person, new_person) => {
    was = old_person else return true
    not was.has_joined
      or (new_person is some(now)
        and now.has_joined
        and now.name == was.name
        and now.is_built_in == was.is_built_in)
  })
}

// Verdicts and the history show only names, so two people mustn't share one.
fn new_names_are_free(before: State, after: State) -> Bool {
  after.people.all_changes(before.people, (id, old_person, new_person) => {
    now = new_person else return true
    old_person?.name == now.name or after.people_called(now.name).all(other => other == id)
  })
}

fn same_people_are_disabled(before: State, after: State) -> Bool {
  after.people.all_changes(before.people, (_, was, now) => {
    (was?.is_disabled else false) == (now?.is_disabled else false)
  })
}

// So only an earlier release's invitations have no sender.
fn invitations_name_their_sender(user_id: Str, before: State, after: State) -> Bool {
  after.people.all_changes(before.people, (_, old_person, new_person) => {
    now = new_person else return true
    now.has_joined
      or now.invited_by == user_id
      or (old_person is some(was) and was.invited_by == now.invited_by)
  })
}

fn leavers_have_no_invitees(before: State, after: State) -> Bool {
  after.people.all_changes(before.people, (id, was, now) => {
    was?.is_disabled == true or now?.is_disabled != true or after.invitees_of(id).is_empty()
  })
}

// ## Listing items

fn is_same_listing(before: State, after: State) -> Bool {
  after.items.all_changes(before.items, (_, old_item, new_item) => {
    (some(was), some(now)) = (old_item, new_item) else return false
    now == Item { ..was, contributors: now.contributors, revision: now.revision, round: now.round }
  })
}

fn items_stay_put(before: State, after: State) -> Bool {
  after.items.all_changes(before.items, (_, old_item, new_item) => {
    (some(was), some(now)) = (old_item, new_item) else return true
    now.kind == was.kind and now.source == was.source
  })
}

// The source was listed before the item was, so nothing derives from itself, even indirectly.
fn new_sources_are_in_use(before: State, after: State) -> Bool {
  after.items.all_changes(before.items, (code, old_item, new_item) => {
    (none, some(now)) = (old_item, new_item) else return true
    source = now.source else return true
    after.items.get(source)?.is_retired == false
      and (before.items.has(source) or is_listed_first(source, code, before, after))
  })
}

// If one change lists both items, its entries in the history say which came first.
fn is_listed_first(source: Str, code: Str, before: State, after: State) -> Bool {
  claim result == is_logged_first(source, code, before, after)

  later = new_entries(code, before, after)
  new_entries(source, before, after).any(first => later.all(key => first.1 < key.1))
}

fn new_entries(code: Str, before: State, after: State) -> List<(Text, Int)> {
  claim every key: (Text, Int) {
    result.has(key) == (key.0 == code and is_new_entry(key, before, after))
  }

  after.history.all().under(code).keys().filter(key => not before.history.has(key))
}

// ## Signing on, and keeping a reviewer

fn contributors_stay(before: State, after: State) -> Bool {
  after.items.all_changes(before.items, (_, old_item, new_item) => {
    was = old_item else return true
    was.contributors.all(id => new_item is some(now) and now.contributors.has(id))
  })
}

fn only_signs_on(user_id: Str, before: State, after: State) -> Bool {
  after.items.all_changes(before.items, (_, old_item, new_item) => {
    now = new_item else return true
    now.contributors.all(
      id => id == user_id or (old_item is some(was) and was.contributors.has(id))
    )
  })
}

// Disabling an account isn't limited, since locking out a leaver can't wait for their replacement.
fn items_keep_a_reviewer(before: State, after: State) -> Bool {
  after.items.all_changes(before.items, (_, old_item, new_item) => {
    now = new_item else return true
    is_unaffected = old_item is some(was)
      and not is_reinstatement(was, now)
      and now.qualified == was.qualified
      and now.contributors == was.contributors
    is_unaffected or after.has_reviewer(now)
  })
}

fn derived_items_keep_a_reviewer(before: State, after: State) -> Bool {
  after.items.all_changes(before.items, (code, old_item, new_item) => {
    (some(was), some(now)) = (old_item, new_item) else return true
    now.contributors == was.contributors or after.reach_of(code).all(other => {
      after.items.get(other) is some(item) and (item.is_retired or after.has_reviewer(item))
    })
  })
}

fn only_qualifies_active(before: State, after: State) -> Bool {
  after.items.all_changes(before.items, (_, old_item, new_item) => {
    now = new_item else return true
    now.qualified.all(
      id => after.is_active(id) or (old_item is some(was) and was.qualified.has(id))
    )
  })
}

// What an earlier release let it do stays.
fn built_in_takes_no_part(before: State, after: State) -> Bool {
  after.items.all_changes(before.items, (_, old_item, new_item) => {
    now = new_item else return true
    now.qualified.all(
      id => not after.is_built_in(id) or (old_item is some(was) and was.qualified.has(id))
    )
      and now.contributors.all(
        id => not after.is_built_in(id) or (old_item is some(was) and was.contributors.has(id))
      )
  })
}

// ## Retiring and removing items

fn derived_items_retire_first(before: State, after: State) -> Bool {
  after.items.all_changes(before.items, (code, _, new_item) => {
    new_item?.is_retired != true
      or after.reach_of(code).all(other => after.items.get(other)?.is_retired == true)
  })
}

fn sources_are_reinstated_first(before: State, after: State) -> Bool {
  after.items.all_changes(before.items, (_, old_item, new_item) => {
    (some(was), some(now)) = (old_item, new_item) else return true
    not is_reinstatement(was, now) or after.source_of(now)?.is_retired != true
  })
}

// It's back in use as it was, except for who is qualified, and that its approvals may have gone out
// of date.
fn is_reinstatement(was: Item, now: Item) -> Bool {
  was.is_retired
    and now == Item { ..was, is_retired: false, qualified: now.qualified, round: now.round }
}

fn retired_items_are_only_reinstated(before: State, after: State) -> Bool {
  after.items.all_changes(before.items, (_, old_item, new_item) => {
    (some(was), some(now)) = (old_item, new_item) else return true
    not was.is_retired or is_reinstatement(was, now)
  })
}

// A retired item counts as used.
fn used_items_stay(before: State, after: State) -> Bool {
  after.items.all_changes(
    before.items,
    (code, _, new_item) => new_item is not none or before.is_unused(code),
  )
}

// It could be listed again with another source, or none.
fn barred_items_stay(before: State, after: State) -> Bool {
  after.items.all_changes(
    before.items,
    (code, _, new_item) => new_item is not none or not before.source_has_contributor(code),
  )
}

// ## Verdicts

fn only_adds_own_verdicts(user_id: Str, before: State, after: State) -> Bool {
  after.reviews.all_changes(before.reviews, ((code, _), old_review, new_review) => {
    old_review is none
      and new_review is some(review)
      and review.reviewer_id == user_id
      and after.items.get(code) is some(item)
      and not item.is_retired
      and after.is_independent(user_id, item)
  })
}

// One that named a later revision would start to count when that was issued.
fn new_verdicts_are_current(before: State, after: State) -> Bool {
  after.reviews.all_changes(before.reviews, ((code, _), _, new_review) => {
    review = new_review else return true
    after.items.get(code) is some(item)
      and after.is_latest_baseline(item, review.baseline)
      and review.round == item.round
  })
}

fn objections_have_reasons(before: State, after: State) -> Bool {
  after.reviews.all_changes(before.reviews, (_, _, new_review) => {
    review = new_review else return true
    review.verdict is :approved or not review.comment.is_blank()
  })
}

// A verdict's number decides whether it replaces another, or is replaced.
fn verdicts_go_last(now: Moment, before: State, after: State) -> Bool {
  after.reviews.all_changes(before.reviews, ((code, number), _, new_review) => {
    review = new_review else return true
    review.at == now
      and before.reviews.count_under(code) <= number < after.reviews.count_under(code)
  })
}

fn only_revises_own(user_id: Str, before: State, after: State) -> Bool {
  after.items.all_changes(before.items, (_, old_item, new_item) => {
    (some(was), some(now)) = (old_item, new_item) else return true
    now.revision == was.revision or (now.revision > was.revision and was.contributors.has(user_id))
  })
}

fn only_outdates_with_cause(user_id: Str, before: State, after: State) -> Bool {
  after.items.all_changes(before.items, (_, old_item, new_item) => {
    (some(was), some(now)) = (old_item, new_item) else return true
    has_signed_on = before.standing(user_id, was) is not :wrote_item | :wrote_source
      and after.standing(user_id, now) is :wrote_item | :wrote_source
    is_edited = now.title != was.title
      or now.location != was.location
      or after.source_of(now)?.location != before.source_of(was)?.location
    is_source_revised = after.source_of(now)?.revision != before.source_of(was)?.revision
    has_cause = has_signed_on or is_edited or is_source_revised or is_reinstatement(was, now)
    now.round == was.round or (now.round > was.round and has_cause)
  })
}

// ## The history

fn only_adds_own_events(user_id: Str, before: State, after: State) -> Bool {
  after.history.all_changes(before.history, (_, old_event, new_event) => {
    old_event is none and new_event is some(event) and event.actor_id == user_id
  })
}

// An item's history goes by an entry's key, and the register's by its fields, so they have to
// agree.
fn events_go_last(now: Moment, before: State, after: State) -> Bool {
  after.history.all_changes(before.history, ((code, number), _, new_event) => {
    event = new_event else return true
    event.at == now
      and event.code == code
      and event.number == number
      and before.history.size() <= number < after.history.size()
  })
}

fn changes_are_recorded(before: State, after: State) -> Bool {
  after.items.all_changes(before.items, (code, _, _) => has_new_event(code, before, after))
    and after.reviews.all_changes(
      before.reviews,
      ((code, _), _, _) => has_new_event(code, before, after),
    )
}

fn has_new_event(code: Str, before: State, after: State) -> Bool {
  after.history.count_under(code) > before.history.count_under(code)
}
