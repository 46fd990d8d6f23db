// Taking an item out of use. One that was listed by mistake is removed, which frees its identifier.
// One that has been used, or that someone is barred from, is retired. It keeps its record, and can
// be reinstated.
import calls { Edit, Seen }
import server/backend { Staff, Tx, User }
import ./listing
import ./reviews { Subject }
import ./state { State }

export mutation remove(lead: Staff, edit db: State, edit tx: Tx, seen: Seen<Subject>) {
  code = seen.value.code
  seen.check_unchanged(reviews.subject(db, User.of_staff(lead), code))
  if removal_refusal(db, code) is some(reason) { fail calls.invalid(reason) }
  db.remove_item(code)
  db.log(tx, code, :removed)
}

pub fn removal_refusal(db: State, code: Str) -> Text? {
  if not db.is_unused(code) {
    return "{code} now has a record that must be kept, so it can't be removed."
  }

  if not db.source_has_contributor(code) { return none }
  "{code} can't be removed, since someone has signed on to its source, which bars them from it for good. You can retire it instead."
}

export mutation retire(lead: Staff, edit db: State, edit tx: Tx, seen: Seen<Subject>) {
  (user, code) = (User.of_staff(lead), seen.value.code)
  var item = db.item_in_use(user, code)
  seen.check_unchanged(reviews.subject(db, user, code))
  derived = db.in_use(user, db.with_derived(user, code)).filter(other => other != code)
  if not derived.is_empty() {
    fail calls.invalid("First retire or remove what derives from it: {derived.join(", ")}.")
  }

  item.is_retired = true
  db.put_item(code, item)
  db.log(tx, code, :retired)
}

// Nothing holds a retired item's reviewers, so the lead may have to qualify others. Returns who is
// qualified, as it was saved.
export mutation reinstate(
  lead: Staff,
  edit db: State,
  edit tx: Tx,
  seen: Seen<Subject>,
  qualified: Edit<List<Text>>,
) -> List<Text> {
  claim if succeeds {
    (old db).listed(seen.value.code)?.is_retired == true
      and db.listed(seen.value.code)?.is_retired == false
  }

  (user, code) = (User.of_staff(lead), seen.value.code)
  var item = db.item(user, code)
  if not item.is_retired { fail calls.invalid("{code} is already in use.") }
  seen.check_unchanged(reviews.subject(db, user, code))
  if item.source is some(source) and db.item(user, source).is_retired {
    fail calls.invalid("Reinstate {source} first, since {code} derives from it.")
  }

  listing.requalify(edit db, tx, code, edit item, qualified.over(item.qualified), :by_hand)
  if not db.has_reviewer(item) {
    fail calls.invalid(
      "{code} can't be reinstated, since nobody would be left to review it. Everyone who is qualified for it is disabled, or has helped write it or its source. Qualify someone else."
    )
  }

  item.is_retired = false
  db.put_item(code, item)
  db.log(tx, code, :reinstated)

  // Only a new approval verifies an item. Its old ones may also have outlasted a move or a revision
  // of its source, or a request for changes that was voided, since none of those touches a retired
  // item.
  if db.can_lose_approval(code) { db.outdate_approvals(tx, [code], :reinstated, :by_hand) }
  item.qualified
}
