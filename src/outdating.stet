// How a verdict goes out of date. Each records its *baseline*, which is the revisions that the item
// and its source were at, and the item's *round* of review. It can then end in two ways.
//
// - A revision of the item itself ends every verdict on it.
// - A new round ends its approvals, and requests for changes go on counting. An item in use that
//   has an approval to lose begins one when it's retitled, moved or reinstated, when its source is
//   moved or revised, and when a sign-on voids a request for changes on it.
//
// So a source's revision ends a verdict only by a round, except in an earlier release's data.
//
// A function whose name ends in `_spec` says what a word means, and is only for claims. The one
// without that ending is the code, and is proved to give the same answer.
part of state

// ## Is a verdict out of date?

spec fn State.is_out_of_date_spec(self, item: Item, review: Review) -> Bool {
  @is_ended_by_revision(item, review.baseline) or is_ended_by_round(item, review)
}

spec fn State.is_ended_by_revision(self, item: Item, baseline: Baseline) -> Bool {
  baseline.revision != item.revision or @is_swept_spec(item, baseline)
}

spec fn is_ended_by_round(item: Item, review: Review) -> Bool {
  review.verdict is not :changes_requested and review.round != item.round
}

fn State.is_out_of_date(self, item: Item, review: Review) -> Bool {
  claim result == @is_out_of_date_spec(item, review)

  review.baseline.revision != item.revision
    or (review.verdict is :approved and review.round != item.round)
    or @is_swept(item, review.baseline)
}

// ## Did an earlier release sweep it away?
// There, a source's revision ended every verdict on its derived items, and began no round. The
// source's `sweeping_revision` is the last that did. No verdict that's recorded now is ever swept.

spec fn State.is_swept_spec(self, item: Item, baseline: Baseline) -> Bool {
  if item.source is some(code) and @items.row(code) is some(source) {
    not (baseline.source_revision is some(seen) and seen >= source.sweeping_revision)
  } else {
    baseline.source_revision is not none
  }
}

fn State.is_swept(self, item: Item, baseline: Baseline) -> Bool {
  claim result == @is_swept_spec(item, baseline)

  match (baseline.source_revision, @source_of(item)) {
    (some(seen), some(source)) => seen < source.sweeping_revision
    (none, none) => false
    else => true
  }
}

// ## Is a baseline the latest?
// A new verdict's has to be. This doesn't decide whether an older one counts, since a request for
// changes outlasts its source's revision.

spec fn State.is_latest_baseline_spec(self, item: Item, baseline: Baseline) -> Bool {
  baseline.revision == item.revision
    and if item.source is some(code) and @items.row(code) is some(source) {
      baseline.source_revision == source.revision
    } else {
      baseline.source_revision is none
    }
}

pub fn State.is_latest_baseline(self, item: Item, baseline: Baseline) -> Bool {
  claim result == @is_latest_baseline_spec(item, baseline)

  baseline == @baseline(item)
}

pub fn State.baseline(self, item: Item) -> Baseline {
  Baseline { revision: item.revision, source_revision: @source_of(item)?.revision }
}

// ## Which items need a new round?

pub spec fn State.can_lose_approval_spec(self, code: Text) -> Bool {
  @items.row(code)?.is_retired == false and @has_counting(code, :approved)
}

pub fn State.can_lose_approval(self, code: Text) -> Bool {
  claim result == @can_lose_approval_spec(code)

  @items.get(code)?.is_retired == false and not @counted(code, :approved).is_empty()
}

// The items that would lose an approval if this one had that title and location.
pub fn State.outdated_by_edit(
  self,
  _user: User,
  code: Str,
  title: Str,
  location: Str,
) -> List<Text> {
  claim if @items.row(code) is some(was) {
    every other: Text {
      is_affected = (other == code and (title != was.title or location != was.location))
        or (@items.row(other)?.source == code and location != was.location)
      result.has(other) == (is_affected and @can_lose_approval_spec(other))
    }
  }

  was = @items.get(code) else return []
  if title == was.title and location == was.location { return [] }
  affected: List<Text> = if location == was.location { [code] } else { @reach_of(code) }
  affected.filter(other => @can_lose_approval(other))
}

// The items derived from this one that would lose an approval if it were revised.
pub fn State.outdated_by_revision(self, _user: User, code: Str) -> List<Text> {
  claim every other: Text {
    result.has(other) == (@items.row(other)?.source == code and @can_lose_approval_spec(other))
  }

  @items.all_with_key(it => it.source, code).keys().filter(other => @can_lose_approval(other))
}

// ## Beginning a round

// Each item's history says why.
pub fn State.outdate_approvals(edit self, tx: Tx, codes: [Text], why: Lapse, origin: Origin) {
  claim if every code in codes { (old self).items.row(code)?.is_retired == false } {
    only_lists_and_edits(tx, old self, self)
  }

  claim has_new_rounds(old self, self, codes)
  claim if (old self).is_valid() { @is_valid() }
  claim if (old self).is_valid() {
    every code: Text, number: Int, verdict: Verdict {
      @counts_as(code, number, verdict)
        == ((old self).counts_as(code, number, verdict)
          and not (verdict is :approved and codes.has(code)))
    }
  }

  @begin_rounds(codes)
  @log_each(tx, codes, :outdated(why), origin)
}

spec fn has_new_rounds(before: State, after: State, codes: [Text]) -> Bool {
  every code: Text {
    match (before.items.row(code), after.items.row(code)) {
      (some(was), some(now)) => now == Item { ..was, round: now.round }
        and if codes.has(code) { now.round > was.round } else { now.round == was.round }
      (was, now) => was is none and now is none
    }
  }
}

fn State.begin_rounds(edit self, codes: [Text]) {
  claim has_new_rounds(old self, self, codes)
  claim if (old self).is_valid() { @is_valid() }
  claim every code: Text, id: Text {
    if (old self).items.row(code) is some(was) and @items.row(code) is some(now) {
      @can_review(id, now) == (old self).can_review(id, was)
    }
  }

  claim every code: Text, number: Int {
    @counts_as(code, number, :changes_requested)
      == (old self).counts_as(code, number, :changes_requested)
  }

  claim if (old self).is_valid() {
    every code: Text, number: Int {
      @counts_as(code, number, :approved)
        == ((old self).counts_as(code, number, :approved) and not codes.has(code))
    }
  }

  for code in codes {
    _ = @items.update(code, item => { item.round += 1 })
  }
}
