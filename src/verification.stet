// Which verdicts count, and what they add up to. That's worked out from the rows each time, so
// signing on has nothing to mark as void, and can't miss one. A verdict counts unless it's void,
// replaced by its reviewer's later one, or out of date, which outdating.stet explains.
part of state

// ## What the words mean

// These are in the order of their numbers, and so oldest first.
pub spec fn State.verdicts_on(self, code: Str) -> [Review] { @reviews.all().under(code).values() }

spec fn State.counts(self, item: Item, reviews: [Review], at: Int) -> Bool {
  review = reviews.get(at) else return false
  @wrote_neither(review.reviewer_id, item)
    and not @is_out_of_date_spec(item, review)
    and every later in reviews[at + 1..] { later.reviewer_id != review.reviewer_id }
}

spec fn State.stands(self, item: Item, reviews: [Review], verdict: Verdict) -> Bool {
  any at in 0..reviews.size {
    reviews[at].verdict == verdict and @counts(item, reviews, at)
  }
}

pub spec fn State.has_status(self, item: Item, reviews: [Review], status: Status) -> Bool {
  is_approved = @stands(item, reviews, :approved)
  is_objected_to = @stands(item, reviews, :changes_requested)
  match status {
    :retired => item.is_retired
    :changes_requested => not item.is_retired and is_objected_to
    :verified => not item.is_retired and is_approved and not is_objected_to
    :awaiting_review => not item.is_retired and not is_approved and not is_objected_to
  }
}

// ## The same, row by row
// A proof follows rows through a change, and not lists.

pub spec fn State.counts_as(self, code: Text, number: Int, verdict: Verdict) -> Bool {
  @items.row(code) is some(item)
    and @reviews.row((code, number)) is some(review)
    and review.verdict == verdict
    and @wrote_neither(review.reviewer_id, item)
    and not @is_out_of_date_spec(item, review)
    and every later: Int {
      if later > number and @reviews.row((code, later)) is some(other) {
        other.reviewer_id != review.reviewer_id
      }
    }
}

spec fn State.has_counting(self, code: Text, verdict: Verdict) -> Bool {
  any number: Int { @counts_as(code, number, verdict) }
}

spec fn State.has_counting_from(self, id: Str, code: Text, verdict: Verdict) -> Bool {
  any number: Int {
    @counts_as(code, number, verdict) and @reviews.row((code, number))?.reviewer_id == id
  }
}

spec fn State.is_verified(self, code: Text) -> Bool {
  @items.row(code)?.is_retired == false
    and @has_counting(code, :approved)
    and not @has_counting(code, :changes_requested)
}

// ## Working them out

pub table Force | label: Str {
  counts        | "Counts"
  void          | "Void"
  replaced      | "Replaced"
  out_of_date   | "Out of date"
}

pub table Status    | label: Str {
  changes_requested | "Changes requested"
  awaiting_review   | "Awaiting review"
  verified          | "Verified"
  retired           | "Retired"
}

// `reviews` has all of the item's, oldest first. The first claim is rule 12 in NOTES.md.
pub fn State.force(self, item: Item, reviews: [Review], at: Size) -> Force {
  require at < reviews.size
  spec review = reviews[at]
  claim (result is :void) == not @wrote_neither(review.reviewer_id, item)
  claim (result is :out_of_date)
    == (@wrote_neither(review.reviewer_id, item) and @is_out_of_date_spec(item, review))
  claim (result is :counts) == @counts(item, reviews, at)

  id = reviews[at].reviewer_id
  if @standing(id, item) is :wrote_item | :wrote_source { return :void }
  if @is_out_of_date(item, reviews[at]) { return :out_of_date }
  if reviews[at + 1..].any(later => later.reviewer_id == id) { :replaced } else { :counts }
}

pub fn State.status(self, item: Item, reviews: [Review]) -> Status {
  claim @has_status(item, reviews, result)

  // Nothing is verified on the word of someone who helped write it or its source, or whose approval
  // is out of date.
  claim if result is :verified {
    any review in reviews {
      review.verdict is :approved
        and @wrote_neither(review.reviewer_id, item)
        and not @is_out_of_date_spec(item, review)
    }
  }

  // Nor is it verified over an objection.
  claim if result is :verified {
    every at in 0..reviews.size {
      reviews[at].verdict is :approved or @force(item, reviews, at) is not :counts
    }
  }

  if item.is_retired { return :retired }
  if @has_verdict(item, reviews, :changes_requested) { return :changes_requested }
  if @has_verdict(item, reviews, :approved) { :verified } else { :awaiting_review }
}

fn State.has_verdict(self, item: Item, reviews: [Review], verdict: Verdict) -> Bool {
  claim result == @stands(item, reviews, verdict)

  for at, review in reviews {
    if review.verdict == verdict and @force(item, reviews, at) is :counts { return true }
  }

  false
}

// The ids of those whose verdict on the item is this one, and counts.
fn State.counted(self, code: Text, verdict: Verdict) -> List<Text> {
  claim every id: Text {
    result.has(id) == any number: Int {
      @counts_as(code, number, verdict) and @reviews.row((code, number))?.reviewer_id == id
    }
  }

  // So what's proved of the rows is true of the status that the register shows.
  claim if @items.row(code) is some(item) and @reviews.all().under(code).values() returns listed {
    @has_counting(code, verdict) == @stands(item, listed, verdict)
  }

  item = @items.get(code) else return []
  rows = @verdict_rows(code)
  reviews = rows.map(row => row.1)
  prove if @reviews.all().under(code).values() returns listed { identical(listed, reviews) }

  var ids = List<Text>()
  for at, review in reviews {
    invariant every id: Text {
      ids.has(id) == any done in 0..at {
        reviews[done].reviewer_id == id and @counts_as(code, rows[done].0.1, verdict)
      }
    }

    if review.verdict == verdict and @force(item, reviews, at) is :counts {
      ids.push(review.reviewer_id)
    }
  }

  ids
}

// This person's verdict on the item, if they have one that counts.
fn State.counting_verdict_of(self, id: Str, code: Text) -> Verdict? {
  claim every verdict: Verdict { (result == verdict) == @has_counting_from(id, code, verdict) }

  rows = @verdict_rows(code)
  latest = try rows.find_last_where(row => row.1.reviewer_id == id)
  (item, reviews) = (try @items.get(code), rows.map(row => row.1))
  if @force(item, reviews, latest) is :counts { reviews[latest].verdict } else { none }
}

// An item's verdicts with their keys, oldest first. They count in this list just as they do row by
// row.
fn State.verdict_rows(self, code: Text) -> List<((Text, Int), Review)> {
  claim every at in 0..result.size { @reviews.row((code, result[at].0.1)) == result[at].1 }
  claim every number: Int {
    if @reviews.row((code, number)) is not none {
      any at in 0..result.size { result[at].0.1 == number }
    }
  }

  claim if @items.row(code) is some(item) {
    every at in 0..result.size, verdict: Verdict {
      @counts_as(code, result[at].0.1, verdict)
        == (result[at].1.verdict == verdict and @counts(item, result.map(row => row.1), at))
    }
  }

  rows = @reviews.all().under(code).to_list()
  prove every at in 0..rows.size { @reviews.row((code, rows[at].0.1)) == rows[at].1 }
  prove every at in 0..rows.size {
    every earlier in 0..at { rows[earlier].0.1 < rows[at].0.1 }
  }

  prove every number: Int {
    if @reviews.row((code, number)) is not none {
      any at in 0..rows.size { rows[at].0.1 == number }
    }
  }

  rows
}

// ## Recording one

pub fn State.add_review(edit self, code: Str, take review: Review) {
  claim if @items.row(code) is some(item)
      and @wrote_neither(review.reviewer_id, item)
      and not @is_out_of_date_spec(item, review) {
    only_an_approval_verifies(old self, self)
  }

  spec added = review
  spec number = @reviews.count_in(:under(code))
  @reviews.insert((code, @reviews.count_under(code)), review)
  prove every other: Text, earlier: Int, verdict: Verdict {
    if @counts_as(other, earlier, verdict) {
      (other == code and earlier == number) or (old self).counts_as(other, earlier, verdict)
    }
  }

  prove every other: Text, earlier: Int, verdict: Verdict {
    if (old self).counts_as(other, earlier, verdict)
        and not @counts_as(other, earlier, verdict)
        and @items.row(code) is some(item)
        and not @is_out_of_date_spec(item, added) {
      other == code and @counts_as(code, number, added.verdict)
    }
  }
}
