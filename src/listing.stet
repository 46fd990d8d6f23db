// What a quality lead does to the register.
import calls
import server/backend { Staff, Tx, User }
import ./records { Code, Item, Kind, Location, Title }
import ./state { State }

pub data NewItem {
  code: Code,
  kind: Kind,
  title: Title,
  location: Location,
  source: Text?,
  qualified: List<Text>,
}

pub data Source { key code: Text, title: Text }

// The items that a new one can derive from.
export query sources(lead: Staff, db: State) -> List<Source> {
  user = User.of_staff(lead)
  db.codes(user).map(code => Source { code, title: db.item(user, code).title })
}

// Returns the code as it was saved.
export mutation add(lead: Staff, edit db: State, edit tx: Tx, new: NewItem) -> Text {
  user = User.of_staff(lead)
  code = new.code.upper_ascii()
  if db.is_listed(user, code) {
    fail calls.invalid("{code} is already in the register.", field: "code")
  }

  if new.source is some(source) { _ = db.item(user, source) }
  item = Item {
    kind: new.kind,
    title: new.title,
    location: new.location,
    source: new.source,
    qualified: [],
  }

  listed = with_qualified(db, item, new.qualified)
  db.log(tx, code, :listed(listed.title, listed.qualified))
  db.put_item(code, listed)
  code
}

// Someone who is named twice still counts as one reviewer.
fn with_qualified(db: State, item: Item, ids: [Text]) -> Item {
  if ids.any(id => not db.is_active(id) and not item.qualified.has(id)) {
    fail calls.invalid("You can only qualify people who have joined and can still sign in.")
  }

  changed = Item { ..item, qualified: Set.of(ids).into_list() }
  if not db.has_reviewer(changed) {
    fail calls.invalid("Qualify at least one person who is independent for this item.")
  }

  changed
}
