// The people on the team, as any of them may see the others.
import extra/text_order
import server/backend { User }
import ./state { State }

pub data Colleague { key id: Text, name: Text }

pub fn colleagues(db: State, user: User, ids: [Text]) -> List<Colleague> {
  var found = ids.map(id => Colleague { id, name: db.name_of(user, id) })
  text_order.sort_by(edit found, colleague => colleague.name)
  found
}

pub fn names(db: State, user: User, ids: [Text]) -> List<Text> {
  claim result.size == ids.size
  claim every id in ids { result.has(db.name_of(user, id)) }
  claim every name in result {
    any id in ids { db.name_of(user, id) == name }
  }

  colleagues(db, user, ids).map(colleague => colleague.name)
}

// Those who can be qualified to review, since they can sign in under their own name.
export query active(user: User, db: State) -> List<Colleague> {
  colleagues(db, user, db.everyone(user).filter(id => db.is_active(id) and not db.is_built_in(id)))
}
