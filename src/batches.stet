// What a lead's forms do to the rows, worded so that it's true of any number of them in a row. An
// import is such a batch, and the proof that it keeps the rules goes by this.
part of state

// Items have been listed and edited, and that's all. Nobody has signed on or reviewed, and nothing
// has been retired, reinstated or removed.
pub spec fn only_lists_and_edits(tx: Tx, before: State, after: State) -> Bool {
  identical(after.people, before.people)
    and identical(after.reviews, before.reviews)
    and only_logs(tx, before, after)
    and (every key: (Text, Int) {
      if is_new_entry(key, before, after) { after.items.row(key.0) is not none }
    })
    and (every code: Text { after.entry_count(code) >= before.entry_count(code) })
    and every code: Text {
      after.items.row(code) == before.items.row(code)
        or (after.entry_count(code) > before.entry_count(code)
          and after.items.row(code) is some(now)
          and not now.is_retired
          and match before.items.row(code) {
            some(was) => is_edited(after, was, now)
            none => is_newly_listed(before, after, code, now)
          })
    }
}

spec fn State.entry_count(self, code: Text) -> Int { @history.count_in(:under(code)) }

spec fn is_edited(after: State, was: Item, now: Item) -> Bool {
  now == Item {
    ..was,
    title: now.title,
    location: now.location,
    qualified: now.qualified,
    round: now.round,
  }
    and now.round >= was.round
    and (now.qualified == was.qualified or after.may_qualify(now, was.qualified))
}

spec fn is_newly_listed(before: State, after: State, code: Text, now: Item) -> Bool {
  now.contributors.is_empty()
    and now.revision == 1
    and (any number: Int { is_new_entry((code, number), before, after) })
    and after.may_qualify(now, [])
    and if now.source is some(source) {
      after.items.row(source)?.is_retired == false
        and (before.items.row(source) is not none or is_logged_first(source, code, before, after))
    }
}

spec fn State.may_qualify(self, item: Item, already: [Text]) -> Bool {
  (any id in item.qualified { @can_review(id, item) })
    and every id in item.qualified { already.has(id) or (@is_active(id) and not @is_built_in(id)) }
}

spec fn is_logged_first(source: Text, code: Text, before: State, after: State) -> Bool {
  any first: Int {
    is_new_entry((source, first), before, after) and every later: Int {
      if is_new_entry((code, later), before, after) { first < later }
    }
  }
}

// Whether the item's title or location is different, or its source's location.
pub spec fn is_redescribed(code: Text, before: State, after: State) -> Bool {
  before.listed(code) is some(was)
    and after.listed(code) is some(now)
    and (now.title != was.title
      or now.location != was.location
      or (was.source is some(source)
        and before.listed(source) is some(moved)
        and after.listed(source)?.location != moved.location))
}

pub spec fn rounds_follow_edits(before: State, after: State) -> Bool {
  every code: Text {
    if before.listed(code) is some(was) and after.listed(code) is some(now) {
      now.round == was.round or is_redescribed(code, before, after)
    }
  }
}

// The approvals on those items, if they're in use, have stopped counting. No other verdict has, and
// none has begun to.
pub spec fn verdicts_follow_edits(before: State, after: State) -> Bool {
  every code: Text, number: Int, verdict: Verdict {
    is_outdated = verdict is :approved
      and before.listed(code)?.is_retired == false
      and is_redescribed(code, before, after)
    after.counts_as(code, number, verdict)
      == (before.counts_as(code, number, verdict) and not is_outdated)
  }
}

pub proof fn batches_add_up(tx: Tx, first: State, second: State, third: State) {
  require only_lists_and_edits(tx, first, second) and only_lists_and_edits(tx, second, third)
  claim only_lists_and_edits(tx, first, third)
}
