// Listing and updating many items at once, from a spreadsheet.
import calls { Seen }
import codec
import server/backend { Staff, Tx, User }
import ./listing
import ./planning { Plan }
import ./previewing { Preview }
import ./spreadsheet { Sheet }
import ./state { State }

// `file` has the file's bytes in base64, since a query can't take an upload.
export query preview(lead: Staff, db: State, file: Text) -> Preview {
  (user, sheet) = (User.of_staff(lead), sheet_in(file))
  previewing.preview_of(db, user, planning.plan_for(db, user, sheet), sheet.ignored)
}

// The file is planned again within the change, so what's saved is what the preview would show now.
export mutation confirm(lead: Staff, edit db: State, edit tx: Tx, file: Text, seen: Seen<Preview>) {
  (user, sheet) = (User.of_staff(lead), sheet_in(file))
  plan = planning.plan_for(db, user, sheet)
  seen.check_unchanged(
    previewing.preview_of(db, user, plan, sheet.ignored),
    message: "Nothing was saved, since the register has changed in a way that affects this import.",
  )

  if not plan.problems.is_empty() {
    fail calls.invalid("Nothing was saved, since the file has errors.")
  }

  carry_out(edit db, tx, user, plan)
}

// These are the forms' own steps, one item at a time.
fn carry_out(edit db: State, tx: Tx, user: User, plan: Plan) {
  for code, update in plan.updates {
    _ = listing.edit_item(edit db, tx, user, code, update.details, :by_import)
  }

  for addition in plan.additions {
    _ = listing.list_item(edit db, tx, user, addition.new, :by_import)
  }
}

fn sheet_in(file: Str) -> Sheet {
  spreadsheet.read_sheet(
    codec.from_base64(file) else fail calls.invalid("That file can't be read.")
  )
}
