// All that signing on does to the rows. signing_on.stet has the calls that the page makes.
part of state

// Signs the caller on, which voids their verdicts, and outdates the approvals that those held back.
// Returns false, and changes nothing, if it would leave an item with nobody to review it.
pub fn State.sign_on(edit self, tx: Tx, code: Str) -> Bool {
  proved require @items.row(code) is not none
  claim has_only_signed_on(tx.user_id, code, old self, self)
  claim if (old self).is_valid() { @is_valid() }

  // Every item that changes says so in its history.
  claim only_logs(tx, old self, self)
  claim every other: Text {
    @items.row(other) == (old self).items.row(other)
      or @history.count_in(:under(other)) > (old self).history.count_in(:under(other))
  }

  // A reviewer is left.
  claim only_disabling_strands_an_item(old self, self)
  claim if result { @has_reviewers_in_reach_of(code) }

  // No item turns Verified.
  claim if (old self).is_valid() {
    every other: Text {
      if @is_verified(other) { (old self).is_verified(other) }
    }
  }

  // These go by the verdicts that count, so they're found before the sign-on voids any.
  voided = @voided_by_signing_on(tx.user_id, code)
  outdated = @outdated_by_voiding(voided)
  if not @add_contributor(tx.user_id, code) { return false }
  prove if (old self).is_valid() { @is_valid() }
  prove @has_reviewers_in_reach_of(code) and has_only_signed_on(tx.user_id, code, old self, self)
  prove every other in outdated {
    (old self).items.row(other) is some(was)
      and not was.is_retired
      and (old self).wrote_neither(tx.user_id, was)
      and @is_barred(tx.user_id, other)
  }

  // No verdict has begun to count, and wherever an objection has stopped holding back an approval,
  // that approval is about to go.
  prove every other: Text, number: Int, verdict: Verdict {
    if @counts_as(other, number, verdict) { (old self).counts_as(other, number, verdict) }
  }

  prove every other: Text, number: Int {
    if (old self).counts_as(other, number, :changes_requested)
        and (old self).can_lose_approval_spec(other) {
      @counts_as(other, number, :changes_requested) or outdated.has(other)
    }
  }

  spec signed = self
  @log(tx, code, :signed_on)
  @log_each(tx, voided.map(it => it.code), :voided(code))
  @outdate_approvals(tx, outdated, :objection_voided(code), :by_hand)

  // Since the sign-on itself, only those approvals have changed.
  prove has_new_rounds(signed, self, outdated)
  prove every other: Text, number: Int, verdict: Verdict {
    if (old self).is_valid() {
      @counts_as(other, number, verdict)
        == (signed.counts_as(other, number, verdict)
          and not (verdict is :approved and outdated.has(other)))
    }
  }

  true
}

// This item may have gained the person as a contributor, and those in use that they've just become
// barred from may have begun a new round. No item has changed in any other way.
spec fn has_only_signed_on(id: Str, code: Str, before: State, after: State) -> Bool {
  every other: Text {
    match (before.items.row(other), after.items.row(other)) {
      (some(was), some(now)) => {
        is_newly_barred = before.wrote_neither(id, was) and not after.wrote_neither(id, now)
        now == Item { ..was, contributors: now.contributors, round: now.round }
          and (now.contributors == was.contributors
            or (other == code and now.contributors == was.contributors + [id]))
          and (now.round == was.round
            or (now.round > was.round and is_newly_barred and not was.is_retired))
      }
      (was, now) => was is none and now is none
    }
  }
}

// ## Keeping a reviewer

spec fn State.has_reviewers_in_reach_of(self, code: Str) -> Bool {
  every other: Text {
    if @items.row(other) is some(item)
        and not item.is_retired
        and (other == code or item.source == code) {
      any id in item.qualified { @can_review(id, item) }
    }
  }
}

// Returns false, and changes nothing, if it would leave an item with nobody to review it.
fn State.add_contributor(edit self, id: Str, code: Str) -> Bool {
  // It's refused just when it has to be.
  claim result == every other: Text {
    if (old self).items.row(other) is some(item)
        and not item.is_retired
        and (other == code or item.source == code) {
      any reviewer in item.qualified { reviewer != id and (old self).can_review(reviewer, item) }
    }
  }

  claim if result and (old self).items.row(code) is not none { @wrote(id, code) }

  // No item in use, anywhere in the register, loses its last reviewer.
  claim every other: Text {
    if (old self).items.row(other) is some(was)
        and not was.is_retired
        and (old self).has_reviewer(was) {
      @items.row(other) is some(now) and @has_reviewer(now)
    }
  }

  if @reach_of(code).any(other => @depends_on(id, other)) { return false }
  _ = @items.update(code, item => { item.contributors.push(id) })
  true
}

// Whether the item needs a reviewer, and nobody else is independent for it.
fn State.depends_on(self, id: Str, code: Str) -> Bool {
  item = @items.get(code) else return false
  not item.is_retired
    and not item.qualified.any(other => other != id and @is_independent(other, item))
}

// ## What it costs in verdicts

pub data VoidedVerdict { code: Text, verdict: Verdict }

// The verdicts that count, and that this person would lose if they signed on.
pub fn State.voided_by_signing_on(self, id: Str, code: Str) -> List<VoidedVerdict> {
  claim every it: VoidedVerdict {
    result.has(it)
      == ((it.code == code or @items.row(it.code)?.source == code)
        and @has_counting_from(id, it.code, it.verdict))
  }

  @reach_of(code).filter_map(other => VoidedVerdict {
    code: other,
    verdict: try @counting_verdict_of(id, other),
  })
}

// The items that would lose an approval with these verdicts. Voiding a request for changes doesn't
// mend the defect, so the approvals that it was holding back mustn't take over.
fn State.outdated_by_voiding(self, voided: [VoidedVerdict]) -> List<Text> {
  claim every code: Text {
    result.has(code)
      == (voided.has(VoidedVerdict { code, verdict: :changes_requested })
        and @can_lose_approval_spec(code))
  }

  voided
    .filter(it => it.verdict is :changes_requested and @can_lose_approval(it.code))
    .map(it => it.code)
}
