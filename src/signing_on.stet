// Signing on to an item, which a person does before they contribute to it. This is what they're
// shown and told, and contributing.stet has what it does.
import calls { Seen }
import server/backend { Tx, User }
import ./state { State }
import ./team

// What a person agrees to. It can't be undone, so they're asked again if it changes meanwhile.
// `voids` has the codes of the items on which they would lose a verdict that counts.
pub data Commitment { code: Text, title: Text, barred_from: List<Text>, voids: List<Text> }

// The names of those who would still be independent for an item.
pub data Effect { key code: Text, remaining: List<Text> }

pub data Preview { commitment: Commitment, effects: List<Effect>, refusal: Text? }

const built_in_refusal =
  "This account names no person, so it can't sign on. Use an account in your own name."

export query preview(user: User, db: State, identifier: Text) -> Preview {
  code = identifier.upper_ascii()
  effects = effects_of(db, user, code)
  refusal: Text? = if db.is_built_in(user.id) { built_in_refusal } else { refusal_for(effects) }
  Preview { commitment: commitment_to(db, user, code), refusal, effects }
}

// Changes are made one at a time, so of two people who try at once, the second is judged with the
// first already signed on.
export mutation sign_on(user: User, edit db: State, edit tx: Tx, seen: Seen<Commitment>) {
  code = seen.value.code
  if db.item_in_use(user, code).contributors.has(tx.user_id) { return }
  if db.is_built_in(tx.user_id) { fail calls.forbidden(built_in_refusal) }
  seen.check_unchanged(commitment_to(db, user, code))
  if not db.sign_on(tx, code) {
    reason = refusal_for(effects_of(db, user, code)) else panic("a refusal has a reason")
    fail calls.invalid(reason)
  }
}

fn commitment_to(db: State, user: User, code: Str) -> Commitment {
  Commitment {
    code,
    title: db.item(user, code).title,
    barred_from: db.with_derived(user, code),
    voids: db.voided_by_signing_on(user.id, code).map(it => it.code),
  }
}

fn effects_of(db: State, user: User, code: Str) -> List<Effect> {
  db.in_use(user, db.with_derived(user, code)).map(other => {
    remaining = db.independent_for(db.item(user, other)).filter(id => id != user.id)
    Effect { code: other, remaining: team.names(db, user, remaining) }
  })
}

fn refusal_for(effects: [Effect]) -> Text? {
  stranded = effects.filter(effect => effect.remaining.is_empty()).map(effect => effect.code)
  if stranded.is_empty() { return none }
  "You can't sign on, since nobody would be left to review {stranded.join(" or ")}. Ask a quality lead to qualify another reviewer first."
}
