// What the server saves. The tables are private to this module and its parts, so every other
// module gets its rows from access.stet, and every change has to pass rules.stet.
part access
part independence
part rules

import calls
import server/backend { User }
import server/members
import server/saved_state { Tx }
import server/store
import ./records { Item, Person }
import ./roles { Role }

pub type State {
  people: store.Table<Text, Person> = store.Table(),                            // by account id
  items: store.Table<Text, Item, store.InMemory, ItemIndexes> = store.Table(),  // by code
}

pub State is store.Tables

pub data ItemIndexes { source: store.Index<Text> }

pub ItemIndexes is store.Indexes<Text, Item> {
  fn add_keys(edit self, _code: Text, item: Item) {
    if item.source is some(source) { @source.add(source) }
  }
}

pub const database = saved_state.Database<State>.new()

// Users sign in with an email address that they've shown is theirs. Their session is in a cookie.
pub const store_options: saved_state.Options = saved_state.Options {
  members: members.Options {
    token_transport: :cookie,
    names: :confirmed_emails,
    top_role: Role.admin.rank(),  // So that an admin who leaves can be disabled by another.
  },
}

pub State is saved_state.Stored {
  keeps_members = true
  keeps_jobs = true
  staff_role = Role.lead.rank()  // The lowest rank for an export that takes `Staff`.

  fn rules(before: State, after: State, edit tx: Tx) {
    // A new table won't compile until it's listed here, as a reminder to give it rules.
    State { people: _, items: _ } = after

    people_rules(before, after, edit tx)
    listing_rules(before, after, edit tx)
    cover_rules(before, after, edit tx)
  }
}
