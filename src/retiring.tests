import test_tabs { css, wait }
import server/scenarios
import ./crew { crew }
import ./main { play }

with scenarios

const why_it_stays = "TC-2 can't be removed, since someone has signed on to its source, which bars them from it for good. You can retire it instead."

test "an item that was listed by mistake is removed, and can be listed again" with test_tabs {
  play(() => {
    (lea, anne, _, _) = crew()
    lea.list("HLR-1", [anne])
    expect anne.remove("HLR-1") fails e and e.kind is :forbidden
    tab = lea.open("/items/HLR-1")
    for button in ["Manage", "Remove", "Remove it"] { tab.click(button) }
    expect tab.address() == "/"
    lea.list("HLR-1", [anne])
    expect lea.file("HLR-1").history.map(entry => entry.verb) == ["listed", "removed", "listed"]
  })
}

test "an item isn't removed once it has a contributor, a verdict or a derived item" {
  play(() => {
    (lea, anne, bruno, _) = crew()
    lea.list("HLR-1", [anne])
    match each(1, 2, 3) {
      1 => bruno.sign_on("HLR-1")
      2 => anne.approve("HLR-1")
      else => lea.list("TC-1", [anne], source: "HLR-1")
    }

    expect lea.remove("HLR-1") fails e and e.message.contains("a record that must be kept")
  })
}

test "an item isn't removed once anyone has signed on to its source, but can be retired" {
  play(() => {
    (lea, anne, bruno, _) = crew()
    lea.list("HLR-2", [anne, bruno])
    lea.list("TC-2", [anne, bruno], source: "HLR-2")
    lea.remove("TC-2")
    lea.list("TC-2", [anne, bruno], source: "HLR-2")
    anne.sign_on("HLR-2")
    expect lea.remove("TC-2") fails e and e.message == why_it_stays
    lea.retire("TC-2")
    expect lea.summary("TC-2").status is :retired
  })
}

test "the lead is told why, even in a dialog that was opened before the sign-on" with test_tabs {
  play(() => {
    (lea, anne, bruno, _) = crew()
    lea.list("HLR-2", [anne, bruno])
    lea.list("TC-2", [anne, bruno], source: "HLR-2")
    tab = lea.open("/items/TC-2")
    for button in ["Manage", "Remove"] { tab.click(button) }
    anne.sign_on("HLR-2")
    wait(5s)
    tab.click("Remove it")
    expect tab.screen().contains(why_it_stays)

    tab.click("Manage")
    if each(true, false) {
      tab.click("Retire")
    } else {
      tab.click("Remove")
      expect tab.has_text(css("dialog"), why_it_stays)
      tab.click("Retire it instead")
    }

    tab.click("Retire it")
    expect lea.summary("TC-2").status is :retired
  })
}

test "a retired item takes no more changes, and stops holding its last reviewer" with test_tabs {
  play(() => {
    (lea, anne, bruno, chloe) = crew()
    lea.list("HLR-1", [anne])
    lea.list("TC-1", [bruno], source: "HLR-1")
    chloe.sign_on("TC-1")
    expect lea.retire("HLR-1") fails e and e.message.ends_with("derives from it: TC-1.")
    expect bruno.retire("TC-1") fails e and e.kind is :forbidden

    tab = lea.open("/items/TC-1")
    for button in ["Manage", "Retire", "Retire it"] { tab.click(button) }
    expect tab.texts(css("hgroup .status")) == ["Retired"] and tab.count(css(".alert")) == 0
    expect not tab.is_visible("Manage") and not tab.is_visible("Sign on to contribute")

    refusal = "TC-1 has been retired."
    expect anne.sign_on("TC-1") fails e and e.message == refusal
    expect bruno.approve("TC-1") fails e and e.message == refusal
    expect chloe.revise("TC-1") fails e and e.message == refusal
    expect lea.qualify("TC-1", [anne]) fails e and e.message == refusal
    expect lea.list("TC-2", [anne], source: "TC-1") fails e and e.message == refusal
    bruno.sign_on("HLR-1")
  })
}
