// Adding to the history. history.stet puts its entries into words.
part of state

pub fn State.log(edit self, tx: Tx, code: Str, take action: Action, origin: Origin = :by_hand) {
  claim every other: Text {
    @history.count_in(:under(other))
      == (old self).history.count_in(:under(other)) + if other == code { 1 } else { 0 }
  }

  number = @history.size()
  @history.insert((code, number), Event {
    number,
    at: tx.now,
    actor_id: tx.user_id,
    code,
    action,
    origin,
  })
}

spec fn is_new_entry(key: (Text, Int), before: State, after: State) -> Bool {
  after.history.row(key) is not none and before.history.row(key) is none
}

// The history has only gained entries, at its end, by this caller and at this time.
spec fn only_logs(tx: Tx, before: State, after: State) -> Bool {
  after.history.size() >= before.history.size() and every key: (Text, Int) {
    after.history.row(key) == before.history.row(key)
      or (before.history.row(key) is none
        and after.history.row(key) is some(event)
        and (event.code, event.number, event.actor_id, event.at)
          == (key.0, key.1, tx.user_id, tx.now)
        and before.history.size() <= key.1 < after.history.size())
  }
}

fn State.log_each(edit self, tx: Tx, codes: [Text], action: Action, origin: Origin = :by_hand) {
  claim only_logs(tx, old self, self)
  claim every key: (Text, Int) {
    if is_new_entry(key, old self, self) { codes.has(key.0) }
  }

  claim every code: Text {
    @history.count_in(:under(code))
      >= (old self).history.count_in(:under(code)) + if codes.has(code) { 1 } else { 0 }
  }

  for code in codes { @log(tx, code, action, origin) }
}
