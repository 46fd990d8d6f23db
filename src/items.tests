import test_tabs { css }
import server/scenarios { becomes_true, wait }
import ./crew { crew }
import ./main { play }
import ./records { Code }

with scenarios

test "an item's screen says who is independent, and why the others aren't" with test_tabs {
  play(() => {
    (lea, anne, bruno, chloe) = crew()
    lea.list("HLR-1", [bruno, chloe])
    lea.list("LLR-1.2", [anne, bruno, chloe], source: "HLR-1")
    for number in [10, 9] { lea.list("TC-{number}", [anne, chloe], source: "LLR-1.2") }
    anne.sign_on("HLR-1")
    bruno.sign_on("LLR-1.2")

    tab = bruno.open("/items/LLR-1.2")
    expect tab.texts(css("#reviewers .name")) == ["Chloé", "Bruno", "Anne"]
    expect tab.texts(css("#reviewers .badge"))
      == ["Independent", "Helped write it", "Helped write its source"]
    expect tab.texts(css("#contributors .name")) == ["Bruno"]
    expect tab.texts(css("#source .code")) == ["HLR-1"]
    expect tab.texts(css("#derived .code")) == ["TC-9", "TC-10"]
    expect tab.texts(css(".node small")) == [
      "Independent: Bruno, Chloé",
      "Only Chloé",
      "Independent: Anne, Chloé",
      "Independent: Anne, Chloé",
    ]
    expect tab.texts(css(".alert")) == [
      "Chloé is the last independent reviewer of this item, and so can't sign on to it or to HLR-1.",
    ]
    expect not tab.is_visible("Sign on to contribute")
    expect chloe.open("/items/LLR-1.2").has_text(css(".alert"), "You are the last")

    tab.click("HLR-1")
    expect tab.count(css(".alert")) == 0
  })
}

test "an engineer sees who would be left, and signs on once whatever the network does"
    with test_tabs {
  play(() => {
    (lea, anne, bruno, chloe) = crew()
    lea.list("HLR-1", [anne, bruno, chloe])
    lea.list("TC-1", [anne, chloe], source: "HLR-1")
    tab = anne.open("/items/HLR-1")
    tab.click("Sign on to contribute")
    expect tab.texts(css(".effects .code")) == ["HLR-1", "TC-1"]
    expect tab.texts(css(".effects .end")) == ["Leaves Bruno, Chloé", "Leaves only Chloé"]
    tab.set_network(each(:ok, :lost_request(1), :lost_reply(1), :repeat(5s)))
    tab.click("Sign on for good")
    wait(45s)
    expect tab.texts(css("#contributors .name")) == ["Anne"]
    expect not tab.is_visible("Sign on for good")
  })
}

test "of the last two reviewers, the one whose request arrives second is told why not"
    with test_tabs {
  play(() => {
    (lea, anne, bruno, _) = crew()
    lea.list("HLR-1", [anne, bruno])
    (slow, quick) = (anne.open("/items/HLR-1"), bruno.open("/items/HLR-1"))
    slow.click("Sign on to contribute")
    quick.click("Sign on to contribute")
    slow.set_network(:late_request(2s))
    slow.click("Sign on for good")
    quick.click("Sign on for good")
    wait(15s)
    expect slow.has_text(css("dialog"), "nobody would be left to review HLR-1")
    expect slow.is_visible("Leaves nobody") and slow.is_disabled("Sign on for good")
    expect lea.summary("HLR-1").contributors == ["Bruno"]
  })
}

test "an address in small letters opens the same item" with test_tabs {
  play(() => {
    (lea, anne, bruno, _) = crew()
    lea.list("hlr-1", [bruno])
    tab = anne.open("/items/hlr-1")
    expect tab.texts(css("hgroup .code")) == ["HLR-1"]
    for button in ["Sign on to contribute", "Sign on for good"] { tab.click(button) }
    expect lea.summary("HLR-1").contributors == ["Anne"]
    expect lea.open("/new-item?source=hlr-1").value("Derives from") == "HLR-1 · Stall warning"
  })
}

test "each call that takes an identifier means the same item, however it's spelled" {
  (listed_as, code): (Code, Text) = (each("HLR-1A", "hlr-1a"), each("HLR-1A", "hlr-1a", "Hlr-1a"))
  play(() => {
    (lea, anne, bruno, _) = crew()
    lea.list(listed_as, [anne])
    lea.list("TC-1", [anne, bruno], source: code)
    lea.qualify(code, [anne, bruno])
    anne.sign_on(code)
    anne.revise(code)
    bruno.approve(code)

    expect lea.file(code) == lea.file("HLR-1A")
    expect lea.file(code).history.size == 5
    retitled = listing.Details { ..lea.file(code).details, title: "Spin" }
    expect lea.client.send(Server.listing.approvals_at_stake(code, retitled)) == ["HLR-1A"]
    expect lea.client.send(Server.register.list()).map(it => (it.code, it.source, it.independent))
      == [("HLR-1A", none, ["Bruno"]), ("TC-1", "HLR-1A", ["Bruno"])]
  })
}
