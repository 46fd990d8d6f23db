import test_tabs { css, wait }
import server/scenarios { kill, start }
import ./crew { Actor, crew, hire, race }
import ./desk
import ./items
import ./main { play }
import ./records { Location }
import ./signing_on
import ./state { Status }

with scenarios

fn forces(actor: Actor, code: Str) -> List<Force> {
  actor.client.send(Server.items.get(code)).reviews.map(review => review.force)
}

test "only someone independent records a verdict, and the others are told why not" {
  play(() => {
    (lea, anne, bruno, chloe) = crew()
    lea.list("HLR-1", [chloe])
    lea.list("TC-1", [anne, bruno, chloe], source: "HLR-1")
    anne.sign_on("HLR-1")
    bruno.sign_on("TC-1")
    expect anne.approve("TC-1") fails e and e.message.contains("the item that this derives from")
    expect bruno.approve("TC-1") fails e and e.message.contains("You helped write this item")
    expect lea.approve("TC-1") fails e and e.message.contains("You aren't qualified")
    expect chloe.object("TC-1", " ") fails e and e.message == "Say what has to change."
    chloe.approve("TC-1")
    expect lea.summary("TC-1").status is :verified
    expect lea.summary("HLR-1").status is :awaiting_review
  })
}

test "signing on voids that person's verdicts on the item and one step down, and no others" {
  play(() => {
    (lea, anne, bruno, _) = crew()
    codes: List<Text> = ["SYS-1", "HLR-1", "LLR-1", "TC-1"]
    for i, code in codes {
      lea.list(code, [anne, bruno], source: codes.get(i - 1))
      anne.approve(code)
    }

    bruno.approve("HLR-1")
    expect anne.client.send(Server.signing_on.preview("HLR-1")).commitment.voids
      == ["HLR-1", "LLR-1"]
    anne.sign_on("HLR-1")
    expect codes.map(code => lea.summary(code).status)
      == [:verified, :verified, :awaiting_review, :verified]
    expect forces(lea, "HLR-1") == [:counts, :void] and forces(lea, "LLR-1") == [:void]
  })
}

test "an objection outweighs a later approval, until its reviewer replaces it" {
  play(() => {
    (lea, anne, bruno, _) = crew()
    lea.list("HLR-1", [anne, bruno])
    lea.list("HLR-10", [anne])
    anne.object("HLR-10")
    anne.object("HLR-1")
    bruno.approve("HLR-1")
    expect lea.summary("HLR-1").status is :changes_requested
    anne.approve("HLR-1")
    expect lea.summary("HLR-1").status is :verified
    expect forces(lea, "HLR-1") == [:counts, :counts, :replaced]
  })
}

test "a verdict still counts after its reviewer leaves" {
  play(() => {
    (lea, anne, _, _) = crew()
    lea.list("HLR-1", [anne])
    anne.approve("HLR-1")
    lea.disable(anne)
    expect lea.summary("HLR-1").status is :verified
  })
}

test "a verdict doesn't land on another item that has taken the same identifier" {
  play(() => {
    (lea, anne, _, _) = crew()
    for code in ["HLR-1", "HLR-2"] { lea.list(code, [anne]) }
    lea.list("TC-1", [anne], source: "HLR-1")
    stale = anne.reviewing("TC-1", :approved)
    lea.remove("TC-1")
    lea.list("TC-1", [anne], source: "HLR-2")
    expect anne.client.send(stale) fails e and e.code == "changed_elsewhere"
  })
}

test "someone who approves and signs on at once never verifies their own work" {
  set_time_limit(2m)
  play(() => {
    (lea, anne, bruno, _) = crew()
    lea.list("HLR-1", [anne, bruno])
    (approving, signing) = (anne.reviewing("HLR-1", :approved), anne.signing_on("HLR-1"))
    replies = race([anne.ready(approving), anne.ready(signing)])
    expect replies.count(reply => reply.status() == 200) == 1
    item = lea.summary("HLR-1")
    expect (item.status is :verified) == item.contributors.is_empty()
  })
}

// ## Approvals that go out of date

test "signing on to mend a defect doesn't verify the item" {
  play(() => {
    (lea, anne, bruno, chloe) = crew()
    lea.list("HLR-1", [anne, bruno, chloe])
    anne.approve("HLR-1")
    bruno.object("HLR-1")
    bruno.sign_on("HLR-1")
    if each(false, true) {
      kill()
      start([])
    }

    expect lea.status_and_approvers("HLR-1") == "Awaiting review;"
    expect forces(lea, "HLR-1") == [:void, :out_of_date]
    expect anne.client.send(Server.desk.mine()).to_review.map(item => item.code) == ["HLR-1"]
    anne.approve("HLR-1")
    expect lea.status_and_approvers("HLR-1") == "Verified;Anne"
  })
}

test "nor does signing on to its source, and other people's objections still count" {
  play(() => {
    ((lea, anne, bruno, chloe), denis) = (crew(), hire("denis", "Denis"))
    lea.list("HLR-1", [anne, bruno, chloe, denis])
    lea.list("TC-1", [anne, bruno, chloe, denis], source: "HLR-1")
    anne.approve("HLR-1")
    bruno.object("TC-1")
    chloe.object("TC-1")
    anne.approve("TC-1")
    bruno.sign_on("HLR-1")
    expect lea.status_and_approvers("HLR-1") == "Verified;Anne"
    expect lea.status_and_approvers("TC-1") == "Changes requested;"
    expect forces(lea, "TC-1") == [:out_of_date, :counts, :void]
    chloe.sign_on("TC-1")
    expect lea.status_and_approvers("TC-1") == "Awaiting review;"
    denis.approve("TC-1")
    expect lea.status_and_approvers("TC-1") == "Verified;Denis"
  })
}

test "signing on after withdrawing an objection leaves other people's approvals alone" {
  play(() => {
    (lea, anne, bruno, chloe) = crew()
    lea.list("HLR-1", [anne, bruno, chloe])
    bruno.object("HLR-1")
    bruno.approve("HLR-1")
    anne.approve("HLR-1")
    bruno.sign_on("HLR-1")
    expect lea.status_and_approvers("HLR-1") == "Verified;Anne"
  })
}

test "a retired item keeps its approvals when its source is moved, or an objector signs on to that" {
  play(() => {
    (lea, anne, bruno, _) = crew()
    lea.list("HLR-1", [anne])
    lea.list("TC-1", [anne, bruno], source: "HLR-1")
    anne.approve("TC-1")
    bruno.object("TC-1")
    lea.retire("TC-1")
    lea.describe("HLR-1", location: "SRD 1")
    bruno.sign_on("HLR-1")
    expect lea.status_and_approvers("TC-1") == "Retired;Anne"
  })
}

test "an approval that arrives as an objector signs on counts only if it comes second" {
  set_time_limit(2m)
  play(() => {
    (lea, anne, bruno, _) = crew()
    lea.list("HLR-1", [anne, bruno])
    bruno.object("HLR-1")
    (approving, signing) = (anne.reviewing("HLR-1", :approved), bruno.signing_on("HLR-1"))
    replies = race([anne.ready(approving), bruno.ready(signing)])
    expect replies.all(reply => reply.status() == 200)
    file = lea.file("HLR-1")
    expect file.summary.status
      == if file.history[0].verb == "approved" { Status.verified } else { Status.awaiting_review }
  })
}

test "a new title sends an item back for review, and a new location its derived items too" {
  play(() => {
    (lea, anne, _, _) = crew()
    codes: List<Text> = ["HLR-3", "LLR-3", "TC-3"]
    for i, code in codes {
      lea.list(code, [anne], source: codes.get(i - 1), location: "SRD 3")
      anne.approve(code)
    }

    lea.describe("HLR-3", title: "Stick shaker", location: "SRD 3")
    expect codes.map(code => lea.summary(code).status) == [:awaiting_review, :verified, :verified]
    anne.approve("HLR-3")
    for location in [Location("SRD 4"), "SRD 3"] {
      lea.describe("HLR-3", title: "Stick shaker", location: location)
      expect codes.map(code => lea.status_and_approvers(code))
        == ["Awaiting review;", "Awaiting review;", "Verified;Anne"]
    }

    expect codes.map(
      code => lea.file(code).history
        .filter(it => it.verb.starts_with("outdated"))
        .map(it => it.detail)
    )
      == [
        ["The location of HLR-3 changed.", "Its title changed."],
        ["The location of HLR-3 changed."],
        [],
      ]
    expect codes.map(code => lea.file(code).subject.baseline.revision) == [1, 1, 1]
    expect anne.client.send(Server.desk.mine()).to_review.map(item => item.code) == codes[..2]
  })
}

test "an edit never clears an objection, and changing who is qualified affects no verdict" {
  play(() => {
    ((lea, anne, bruno, chloe), denis) = (crew(), hire("denis", "Denis"))
    lea.list("HLR-4", [anne, bruno, chloe, denis])
    anne.approve("HLR-4")
    bruno.object("HLR-4")
    lea.describe("HLR-4", title: "Stick shaker")
    expect lea.summary("HLR-4").status is :changes_requested
    expect forces(lea, "HLR-4") == [:counts, :out_of_date]
    bruno.approve("HLR-4")
    expect lea.status_and_approvers("HLR-4") == "Verified;Bruno"
    lea.qualify("HLR-4", [anne, bruno, chloe])
    expect lea.status_and_approvers("HLR-4") == "Verified;Bruno"
  })
}

test "a verdict that was begun before its source was moved is refused" {
  play(() => {
    (lea, anne, _, _) = crew()
    lea.list("HLR-5", [anne])
    lea.list("TC-5", [anne], source: "HLR-5")
    stale = anne.reviewing("TC-5", :approved)
    lea.describe("HLR-5", location: "SRD 5")
    expect anne.client.send(stale) fails e and e.code == "changed_elsewhere"
    expect forces(lea, "TC-5").is_empty()
    anne.approve("TC-5")
    expect lea.summary("TC-5").status is :verified
  })
}

// What can happen between opening TC-1 and deciding on it.
table Meanwhile      | stops_verdict: Bool {
  retitled           | true
  relocated          | true
  source_relocated   | true
  source_retitled    | false
  requalified        | false
  objector_signed_on | false
}

test "a verdict is refused just when its text was edited meanwhile, even if that was undone" {
  set_time_limit(2m)
  (meanwhile, is_undone) = (each(Meanwhile.all), each(false, true))
  play(() => {
    (lea, anne, bruno, chloe) = crew()
    lea.list("HLR-1", [anne])
    lea.list("TC-1", [anne, bruno, chloe], source: "HLR-1")
    if meanwhile is :objector_signed_on {
      chloe.approve("TC-1")
      bruno.object("TC-1")
    }

    begun = Verdict.all.map(verdict => anne.reviewing("TC-1", verdict, "Checked."))
    match meanwhile {
      :retitled => lea.describe("TC-1", title: "Spin")
      :relocated => lea.describe("TC-1", location: "SVCP 1")
      :source_relocated => lea.describe("HLR-1", location: "SRD 1")
      :source_retitled => lea.describe("HLR-1", title: "Spin")
      :requalified => lea.qualify("TC-1", [anne])
      :objector_signed_on => bruno.sign_on("TC-1")
    }

    if is_undone {
      for code in ["HLR-1", "TC-1"] { lea.describe(code) }
    }

    for request in begun {
      expect (anne.client.send(request) fails e and e.code == "changed_elsewhere")
        == meanwhile.stops_verdict
    }

    expect forces(lea, "TC-1").is_empty() == meanwhile.stops_verdict
  })
}

// ## Through the page

test "an item says why it lost its approval, and the totals follow" with test_tabs {
  play(() => {
    (lea, anne, bruno, _) = crew()
    lea.list("HLR-1", [anne])
    lea.list("TC-1", [anne, bruno], source: "HLR-1")
    for code in ["HLR-1", "TC-1"] { anne.approve(code) }
    bruno.object("TC-1")
    bruno.sign_on("HLR-1")
    tab = anne.open("/items/TC-1")
    expect tab.texts(css(".review .why"))[1] == "Out of date. The history below says why."
    expect tab.texts(css(".timeline p"))[0] == "Bruno outdated the approvals on TC-1"
    expect tab.texts(css(".timeline small"))[0]
      == "They signed on to HLR-1, which voided their request for changes."
    tab.visit("/")
    expect tab.texts(css(".stats a"))[..3] == ["1 of 2", "1", "0"]
  })
}

test "a reviewer objects, approves, and is warned before signing on voids both" with test_tabs {
  play(() => {
    (lea, anne, bruno, _) = crew()
    lea.list("HLR-1", [anne, bruno])
    tab = anne.open("/items/HLR-1")
    tab.click("Request changes")
    tab.click("Record verdict")
    expect tab.is_visible("Say what has to change.")
    tab.type("Comment", "Give the tolerance.")
    tab.click("Record verdict")
    expect tab.texts(css("hgroup .status")) == ["Changes requested"]

    tab.click("Approve")
    tab.click("Record verdict")
    expect tab.texts(css("hgroup .status")) == ["Verified"]
    expect tab.texts(css(".review .verdict")) == ["Approved", "Changes requested"]
    expect tab.texts(css(".review .comment")) == ["Give the tolerance."]
    expect tab.texts(css(".review .why")) == ["Replaced by their later verdict."]

    tab.click("Sign on to contribute")
    expect tab.is_visible("This voids your verdict on HLR-1.")
    tab.click("Sign on for good")
    expect tab.texts(css("hgroup .status")) == ["Awaiting review"]
    expect tab.count(css(".why.danger")) == 2 and not tab.is_visible("Record verdict")
    expect tab.is_visible("You helped write this item, so you can't review it.")
  })
}

test "a reviewer whose form was open when the source was moved has to press again" with test_tabs {
  play(() => {
    (lea, anne, _, _) = crew()
    lea.list("HLR-5", [anne])
    lea.list("TC-5", [anne], source: "HLR-5")
    tab = anne.open("/items/TC-5")
    tab.click("Approve")
    lea.describe("HLR-5", location: "SRD 5")
    wait(5s)
    tab.click("Record verdict")
    expect forces(lea, "TC-5").is_empty()
    tab.click("Record verdict")
    expect tab.texts(css("hgroup .status")) == ["Verified"]
  })
}
