// Listing and updating many items at once, from a spreadsheet.
import calls { Seen }
import codec
import server/backend { Staff, Tx, User }
import ./listing { has_details, is_listed_as, keeps_details }
import ./planning { Addition, Plan, Update }
import ./previewing { Preview }
import ./spreadsheet { Sheet }
import ./state { State, is_redescribed }

// `file` has the file's bytes in base64, since a query can't take an upload.
export query preview(lead: Staff, db: State, file: Text) -> Preview {
  (user, sheet) = (User.of_staff(lead), sheet_in(file))
  previewing.preview_of(db, user, planning.plan_for(db, user, sheet), sheet.ignored)
}

// The file is planned again within the change, so what's saved is what the preview would show now.
export mutation confirm(lead: Staff, edit db: State, edit tx: Tx, file: Text, seen: Seen<Preview>) {
  (user, sheet) = (User.of_staff(lead), sheet_in(file))
  plan = planning.plan_for(db, user, sheet)
  seen.check_unchanged(
    previewing.preview_of(db, user, plan, sheet.ignored),
    message: "Nothing was saved, since the register has changed in a way that affects this import.",
  )

  if not plan.problems.is_empty() {
    fail calls.invalid("Nothing was saved, since the file has errors.")
  }

  carry_out(edit db, tx, user, plan)
}

// These are the forms' own steps, one item at a time.
fn carry_out(edit db: State, tx: Tx, user: User, plan: Plan) {
  claim if succeeds { state.only_lists_and_edits(tx, old db, db) }
  claim if succeeds { state.rounds_follow_edits(old db, db) }
  claim if succeeds and (old db).is_valid() { db.is_valid() }
  claim if succeeds and (old db).is_valid() { state.verdicts_follow_edits(old db, db) }

  spec start = db
  edit_each(edit db, tx, user, plan.updates)
  spec edited = db
  list_each(edit db, tx, user, plan.additions)
  proof state.batches_add_up(tx, start, edited, db)
}

fn edit_each(edit db: State, tx: Tx, user: User, updates: Map<Text, Update>) {
  claim if succeeds { state.only_lists_and_edits(tx, old db, db) }
  claim if succeeds { state.rounds_follow_edits(old db, db) }
  claim if succeeds and (old db).is_valid() { db.is_valid() }
  claim if succeeds and (old db).is_valid() { state.verdicts_follow_edits(old db, db) }
  claim if succeeds {
    every code: Text {
      match updates.get(code) {
        some(update) => (old db).listed(code) is not none and has_details(db, code, update.details)
        none => keeps_details(code, old db, db)
      }
    }
  }

  spec start = db
  for code, update in updates {
    invariant state.only_lists_and_edits(tx, start, db)
    invariant state.rounds_follow_edits(start, db)
    invariant if start.is_valid() { db.is_valid() }
    invariant if start.is_valid() { state.verdicts_follow_edits(start, db) }
    invariant every other: Text {
      if updates.get(other) is some(done) and not _rest.has(other) {
        start.listed(other) is not none and has_details(db, other, done.details)
      } else {
        keeps_details(other, start, db)
      }
    }

    spec before = db
    _ = listing.edit_item(edit db, tx, user, code, update.details, :by_import)
    proof state.batches_add_up(tx, start, before, db)

    // No item is edited twice, so no edit undoes another.
    prove every other: Text {
      is_redescribed(other, start, db)
        == (is_redescribed(other, start, before) or is_redescribed(other, before, db))
    }
  }
}

fn list_each(edit db: State, tx: Tx, user: User, additions: [Addition]) {
  claim if succeeds { state.only_lists_and_edits(tx, old db, db) }
  claim if succeeds and (old db).is_valid() { db.is_valid() }
  claim if succeeds { has_only_gained(additions, old db, db) }

  spec start = db
  for at, addition in additions {
    invariant state.only_lists_and_edits(tx, start, db)
    invariant if start.is_valid() { db.is_valid() }
    invariant has_only_gained(additions[..at], start, db)

    spec before = db
    _ = listing.list_item(edit db, tx, user, addition.new, :by_import)
    proof state.batches_add_up(tx, start, before, db)
  }
}

spec fn has_only_gained(additions: [Addition], before: State, after: State) -> Bool {
  (every addition in additions {
    before.listed(addition.new.code.upper_ascii()) is none
      and is_listed_as(after, addition.new.code.upper_ascii(), addition.new)
  })
    and every code: Text {
      after.listed(code) == before.listed(code)
        or any addition in additions { addition.new.code.upper_ascii() == code }
    }
}

fn sheet_in(file: Str) -> Sheet {
  spreadsheet.read_sheet(
    codec.from_base64(file) else fail calls.invalid("That file can't be read.")
  )
}
