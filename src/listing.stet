// What a quality lead does to the register.
import calls
import server/backend { Staff, Tx, User }
import ./records { Code, Item, Kind, Location, Title }
import ./state { State }

pub data NewItem { code: Code, kind: Kind, title: Title, location: Location, source: Text? }

// Returns the code as it was saved.
export mutation add(lead: Staff, edit db: State, edit _tx: Tx, new: NewItem) -> Text {
  user = User.of_staff(lead)
  code = new.code.upper_ascii()
  if db.is_listed(user, code) {
    fail calls.invalid("{code} is already in the register.", field: "code")
  }

  if new.source is some(source) { _ = db.item(user, source) }
  db.put_item(code, Item {
    kind: new.kind,
    title: new.title,
    location: new.location,
    source: new.source,
  })

  code
}
