import test_tabs { css }
import server/scenarios
import ./crew { crew, ids }
import ./listing { NewItem }
import ./main { play }
import ./records { Kind }

with scenarios

test "the history has each change, newest first, and none that was refused" with test_tabs {
  play(() => {
    (lea, anne, bruno, _) = crew()
    expect anne.open("/history").is_visible("Nothing has happened yet.")
    lea.list("HLR-1", [bruno])
    lea.list("TC-1", [anne, bruno], source: "HLR-1")
    anne.approve("TC-1")
    bruno.object("HLR-1")
    anne.sign_on("HLR-1")
    expect bruno.sign_on("TC-1") fails _

    tab = bruno.open("/history")
    expect tab.texts(css(".timeline p")) == [
      "Anne voided their verdict on TC-1",
      "Anne signed on to HLR-1",
      "Bruno requested changes to HLR-1",
      "Anne approved TC-1",
      "Léa listed TC-1",
      "Léa listed HLR-1",
    ]

    tab.visit("/items/TC-1")
    expect tab.count(css(".timeline li")) == 3
    expect tab.texts(css(".timeline small")) == [
      "They signed on to HLR-1.",
      "“Stall warning”, a test derived from HLR-1, with Anne, Bruno qualified.",
    ]
  })
}

test "the second page of the history starts where the first ends" with test_tabs {
  play(() => {
    (lea, anne, _, _) = crew()
    for number in 1..=52 { lea.list("HLR-{number}", [anne]) }
    tab = anne.open("/history")
    expect tab.texts(css(".timeline .code")) == List.filled_by(50, i => Text("HLR-{52 - i}"))
    tab.click("Older")
    expect tab.texts(css(".timeline .code")) == ["HLR-2", "HLR-1"]
  })
}

test "the history shows that an item was listed again with no source, and where it first was" {
  play(() => {
    (lea, anne, bruno, _) = crew()
    lea.list("HLR-1", [bruno])
    lea.list("TC-1", [anne, bruno], source: "HLR-1", location: "SVCP 4.1")
    lea.remove("TC-1")
    lea.list("TC-1", [anne, bruno], location: "SVCP 4.2")
    anne.approve("TC-1")
    lea.describe("TC-1", location: "SVCP 9")
    expect lea.file("TC-1").history.map(entry => entry.detail) == [
      "The location of TC-1 changed.",
      "It's now “SVCP 9”.",
      "",
      "“Stall warning”, a test with no source, at “SVCP 4.2”, with Anne, Bruno qualified.",
      "",
      "“Stall warning”, a test derived from HLR-1, at “SVCP 4.1”, with Anne, Bruno qualified.",
    ]
  })
}

test "items that were listed differently in any way have different entries" {
  play(() => {
    (lea, anne, bruno, _) = crew()
    for code in ["HLR-1", "HLR-2"] { lea.list(code, [anne]) }
    (kind, qualified) = (Kind.test, ids([anne]))
    usual = NewItem {
      code: "X",
      kind,
      title: "Stall",
      location: "SRD 1",
      source: "HLR-1",
      qualified,
    }

    // A new field won't compile until it's named here, as a reminder to vary it below.
    NewItem { code: _, kind: _, title: _, location: _, source: _, qualified: _ } = usual
    listings = [
      usual,
      NewItem { ..usual, kind: :requirement },
      NewItem { ..usual, title: "Spin" },
      NewItem { ..usual, location: "SRD 2" },
      NewItem { ..usual, location: "" },
      NewItem { ..usual, source: "HLR-2" },
      NewItem { ..usual, source: none },
      NewItem { ..usual, qualified: ids([anne, bruno]) },
    ]

    for new in listings { lea.remove(lea.client.send(Server.listing.add(new))) }

    entries = lea.client.send(Server.history.recent(none)).entries
    details = entries.filter(it => it.code == "X" and it.verb == "listed").map(it => it.detail)
    expect Set.of(details).size == listings.size
  })
}
