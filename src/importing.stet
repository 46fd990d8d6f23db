// Listing and updating many items at once, from a spreadsheet.
import calls { Seen }
import codec
import server/backend { Staff, Tx, User }
import ./applying
import ./planning
import ./previewing { Preview, shows_change }
import ./spreadsheet { Column, Sheet }
import ./state { State }

// `file` has the file's bytes in base64, since a query can't take an upload.
export query preview(lead: Staff, db: State, file: Text) -> Preview {
  (user, sheet) = (User.of_staff(lead), sheet_in(file))
  previewing.preview_of(db, user, planning.plan_for(db, user, sheet), sheet.ignored)
}

// The file is planned again within the change, so what's saved is what the preview would show now.
export mutation confirm(lead: Staff, edit db: State, edit tx: Tx, file: Text, seen: Seen<Preview>) {
  // Rule 19 in NOTES.md.
  claim if succeeds { state.only_lists_and_edits(old tx, old db, db) }

  // Rule 18.
  claim if succeeds { seen.value.problems.is_empty() }
  claim if succeeds { lists_as_shown(seen.value, old db, db) }
  claim if succeeds { edits_as_shown(seen.value, old db, db) }
  claim if succeeds and (old db).is_valid() { outdates_as_shown(seen.value, old db, db) }

  // Rule 15.
  claim if succeeds and (old db).is_valid() { state.no_approval_outlives_an_edit(old db, db) }

  (user, sheet) = (User.of_staff(lead), sheet_in(file))
  plan = planning.plan_for(db, user, sheet)
  seen.check_unchanged(
    previewing.preview_of(db, user, plan, sheet.ignored),
    message: "Nothing was saved, since the register has changed in a way that affects this import.",
  )

  if not plan.problems.is_empty() {
    fail calls.invalid("Nothing was saved, since the file has errors.")
  }

  applying.apply(edit db, tx, user, plan)
}

fn sheet_in(file: Str) -> Sheet {
  spreadsheet.read_sheet(
    codec.from_base64(file) else fail calls.invalid("That file can't be read.")
  )
}

// ## What it means to save what was shown

// The items that are new are just those that the preview had, and are as it showed them.
spec fn lists_as_shown(shown: Preview, before: State, after: State) -> Bool {
  (every row in shown.new {
    before.listed(row.code.upper_ascii()) is none
      and after.listed(row.code.upper_ascii()) is some(item)
      and item.kind.label == row.kind
      and item.title == row.title
      and item.location == row.location
      and (item.source else "") == row.source.upper_ascii()
  })
    and every code: Text {
      if before.listed(code) is none and after.listed(code) is not none {
        any row in shown.new { row.code.upper_ascii() == code }
      }
    }
}

// A title or a location changes just as the preview showed, and who is qualified only where it did.
spec fn edits_as_shown(shown: Preview, before: State, after: State) -> Bool {
  every code: Text {
    if before.listed(code) is some(was) {
      after.listed(code) is some(now)
        and shows_change(shown.changes, code, :title, was.title, now.title)
        and shows_change(shown.changes, code, :location, was.location, now.location)
        and ((every id: Text { now.qualified.has(id) == was.qualified.has(id) })
          or any it in shown.changes { it.code == code and it.column == Column.qualified.label })
    }
  }
}

// The items that lose their approvals are just those that the preview named.
spec fn outdates_as_shown(shown: Preview, before: State, after: State) -> Bool {
  every code: Text {
    (before.can_lose_approval_spec(code) and not after.can_lose_approval_spec(code))
      == any loss in shown.losses { loss.code == code }
  }
}
