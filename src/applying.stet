// Carries out an import's plan by the forms' own steps, one item at a time.
import server/backend { Tx, User }
import ./listing { has_details, is_listed_as, keeps_details }
import ./planning { Addition, Plan, Update }
import ./state { State, is_redescribed }

pub fn apply(edit db: State, tx: Tx, user: User, plan: Plan) {
  claim if succeeds { has_only_updated(plan.updates, old db, db) }
  claim if succeeds { has_only_gained(plan.additions, old db, db) }
  claim if succeeds { state.only_lists_and_edits(tx, old db, db) }
  claim if succeeds { state.rounds_follow_edits(old db, db) }
  claim if succeeds and (old db).is_valid() { db.is_valid() }
  claim if succeeds and (old db).is_valid() { state.verdicts_follow_edits(old db, db) }

  spec start = db
  edit_each(edit db, tx, user, plan.updates)
  spec edited = db
  list_each(edit db, tx, user, plan.additions)
  proof state.batches_add_up(tx, start, edited, db)
}

// ## Edits

spec fn has_only_updated(updates: Map<Text, Update>, before: State, after: State) -> Bool {
  every code: Text {
    match updates.get(code) {
      some(update) => before.listed(code) is not none and has_details(after, code, update.details)
      none => before.listed(code) is none or keeps_details(code, before, after)
    }
  }
}

fn edit_each(edit db: State, tx: Tx, user: User, updates: Map<Text, Update>) {
  claim if succeeds { state.only_lists_and_edits(tx, old db, db) }
  claim if succeeds { state.rounds_follow_edits(old db, db) }
  claim if succeeds and (old db).is_valid() { db.is_valid() }
  claim if succeeds and (old db).is_valid() { state.verdicts_follow_edits(old db, db) }
  claim if succeeds {
    every code: Text {
      match updates.get(code) {
        some(update) => (old db).listed(code) is not none and has_details(db, code, update.details)
        none => keeps_details(code, old db, db)
      }
    }
  }

  spec start = db
  for code, update in updates {
    invariant state.only_lists_and_edits(tx, start, db)
    invariant state.rounds_follow_edits(start, db)
    invariant if start.is_valid() { db.is_valid() }
    invariant if start.is_valid() { state.verdicts_follow_edits(start, db) }
    invariant every other: Text {
      if updates.get(other) is some(done) and not _rest.has(other) {
        start.listed(other) is not none and has_details(db, other, done.details)
      } else {
        keeps_details(other, start, db)
      }
    }

    spec before = db
    _ = listing.edit_item(edit db, tx, user, code, update.details, :by_import)
    proof state.batches_add_up(tx, start, before, db)

    // No item is edited twice, so no edit undoes another.
    prove every other: Text {
      is_redescribed(other, start, db)
        == (is_redescribed(other, start, before) or is_redescribed(other, before, db))
    }
  }
}

// ## New items

spec fn has_only_gained(additions: [Addition], before: State, after: State) -> Bool {
  (every addition in additions {
    code = addition.new.code.upper_ascii()
    before.listed(code) is none and is_listed_as(after, code, addition.new)
  })
    and every code: Text {
      if before.listed(code) is none and after.listed(code) is not none {
        any addition in additions { addition.new.code.upper_ascii() == code }
      }
    }
}

spec fn keeps_items(before: State, after: State) -> Bool {
  every code: Text {
    before.listed(code) is none or after.listed(code) == before.listed(code)
  }
}

fn list_each(edit db: State, tx: Tx, user: User, additions: [Addition]) {
  claim if succeeds { state.only_lists_and_edits(tx, old db, db) }
  claim if succeeds and (old db).is_valid() { db.is_valid() }
  claim if succeeds {
    has_only_gained(additions, old db, db) and keeps_items(old db, db)
  }

  spec start = db
  for at, addition in additions {
    invariant state.only_lists_and_edits(tx, start, db)
    invariant if start.is_valid() { db.is_valid() }
    invariant has_only_gained(additions[..at], start, db) and keeps_items(start, db)

    spec before = db
    _ = listing.list_item(edit db, tx, user, addition.new, :by_import)
    proof state.batches_add_up(tx, start, before, db)
  }
}
