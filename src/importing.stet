// Listing and updating many items at once, from a spreadsheet.
import calls
import codec
import server/backend { Staff, User }
import ./planning
import ./previewing { Preview }
import ./spreadsheet { Sheet }
import ./state { State }

// `file` has the file's bytes in base64, since a query can't take an upload.
export query preview(lead: Staff, db: State, file: Text) -> Preview {
  (user, sheet) = (User.of_staff(lead), sheet_in(file))
  previewing.preview_of(db, user, planning.plan_for(db, user, sheet), sheet.ignored)
}

fn sheet_in(file: Str) -> Sheet {
  spreadsheet.read_sheet(codec.from_base64(file) else fail calls.invalid("That file can't be read."))
}
