// The rules that every change has to follow, whichever mutation makes it. A change that breaks one
// saves nothing, and each `proved require` shows that no mutation ever does.
part of state

fn is_by_lead(tx: Tx) -> Bool { tx.role >= Role.lead.rank() }

fn people_rules(before: State, after: State, edit tx: Tx) {
  is_own = after.people.all_changes(before.people, (id, _, _) => id == tx.user_id)
  tx.guard_rule("only a lead changes someone else's record", is_own or is_by_lead(tx))
}

fn listing_rules(before: State, after: State, edit tx: Tx) {
  is_same_listing = after.items.all_changes(before.items, (_, _, _) => false)
  kept_listing =
    tx.keeps_rule("only a lead changes what's listed", is_by_lead(tx) or is_same_listing)
  proved require kept_listing

  stays_put = after.items.all_changes(before.items, (_, old_item, new_item) => {
    (some(was), some(now)) = (old_item, new_item) else return true
    now.kind == was.kind and now.source == was.source
  })

  kept_place = tx.keeps_rule("an item's kind and source never change", stays_put)
  proved require kept_place
}

fn cover_rules(before: State, after: State, edit tx: Tx) {
  keeps_reviewer = after.items.all_changes(before.items, (_, old_item, new_item) => {
    now = new_item else return true
    (old_item is some(was) and now.qualified == was.qualified) or after.has_reviewer(now)
  })

  kept_reviewer = tx.keeps_rule("an item keeps an independent reviewer", keeps_reviewer)
  proved require kept_reviewer
}
