import server/scenarios { kill, start }
import ./crew { crew, race, with_derived_test }
import ./main { play }

with scenarios

test "a bar covers the item and those derived directly from it, even later, and no others" {
  play(() => {
    (lea, anne, bruno, _) = crew()
    lea.list("SYS-1", [anne, bruno])
    lea.list("HLR-1", [anne, bruno], source: "SYS-1")
    lea.list("HLR-2", [anne, bruno], source: "SYS-1")
    lea.list("LLR-1", [anne, bruno], source: "HLR-1")
    lea.list("TC-1", [anne, bruno], source: "LLR-1")
    anne.sign_on("HLR-1")
    expect lea.list("TC-2", [anne], source: "HLR-1") fails e
      and e.message.starts_with("Qualify at least one")
    lea.list("TC-2", [anne, bruno], source: "HLR-1")

    for code in ["HLR-1", "LLR-1", "TC-2"] { expect lea.summary(code).independent == ["Bruno"] }
    for code in ["SYS-1", "HLR-2", "TC-1"] {
      expect lea.summary(code).independent == ["Anne", "Bruno"]
    }
  })
}

test "the last reviewer can't sign on to an item or to its source" {
  play(() => {
    (lea, anne, bruno, chloe) = crew()
    lea.list("HLR-1", [anne])
    lea.list("TC-1", [bruno], source: "HLR-1")
    lea.list("TC-2", [bruno], source: "HLR-1")
    expect anne.sign_on("HLR-1") fails e and e.message.contains("left to review HLR-1. Ask")
    expect bruno.sign_on("HLR-1") fails e and e.message.contains("left to review TC-1 or TC-2. Ask")
    chloe.sign_on("HLR-1")
    expect lea.summary("HLR-1").contributors == ["Chloé"]
  })
}

test "when all three reviewers sign on at once, to an item or its source, just one is refused" {
  set_time_limit(2m)
  play(() => {
    (lea, anne, bruno, chloe) = crew()
    reviewers = [anne, bruno, chloe]
    lea.list("HLR-1", [lea])
    lea.list("TC-1", reviewers, source: "HLR-1")
    codes = ["TC-1", "HLR-1", "TC-1"]
    replies = race(List.filled_by(3, i => reviewers[i].ready(reviewers[i].signing_on(codes[i]))))
    expect replies.count(reply => reply.status() == 200) == 2
    expect replies.count(reply => reply.contains("nobody would be left to review TC-1")) == 1
    expect lea.summary("TC-1").independent.size == 1
  })
}

test "someone is asked again if a derived item was listed after they looked" {
  play(() => {
    (lea, anne, bruno, _) = crew()
    lea.list("HLR-1", [anne, bruno])
    stale = anne.signing_on("HLR-1")
    lea.list("TC-1", [anne, bruno], source: "HLR-1")
    expect anne.client.send(stale) fails e and e.code == "changed_elsewhere"
    expect lea.summary("HLR-1").contributors.is_empty()
  })
}

test "signing on lasts through a crash, and doing it again changes nothing" {
  play(() => {
    (lea, anne, bruno, _) = crew()
    lea.list("HLR-1", [anne, bruno])
    anne.sign_on("HLR-1")
    kill()
    start([])
    expect bruno.sign_on("HLR-1") fails e and e.kind is :invalid
    anne.sign_on("HLR-1")
    expect lea.summary("HLR-1").contributors == ["Anne"]
  })
}

test "a reviewer who has been disabled doesn't count as the one who's left" {
  play(() => {
    (lea, anne, bruno, chloe) = crew()
    lea.list("HLR-1", [anne, bruno])
    lea.disable(bruno)
    expect anne.sign_on("HLR-1") fails e and e.message.contains("nobody would be left")
    lea.disable(anne)
    expect lea.summary("HLR-1").cover is :nobody
    expect chloe.sign_on("HLR-1") fails e and e.message.contains("nobody would be left")
  })
}

test "the history has a sign-on, then the verdict that it voided, then the approvals that it outdated" {
  play(() => {
    (lea, anne, bruno, chloe) = with_derived_test()
    chloe.object("TC-1")
    history = lea.file("TC-1").history
    anne.revise("SYS-1")
    expect lea.file("TC-1").history == history

    bruno.approve("TC-1")
    chloe.sign_on("TC-1")
    file = lea.file("TC-1")
    expect file.summary.status is :awaiting_review
    expect file.reviews.map(it => (it.reviewer, it.force))
      == [("Bruno", :out_of_date), ("Chloé", :void)]
    expect file.history[..3].reversed().map(it => Text("{it.actor} {it.verb}"))
      == ["Chloé signed on to", "Chloé voided their verdict on", "Chloé outdated the approvals on"]
  })
}
