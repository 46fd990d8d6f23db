import test_tabs { css }
import server/scenarios
import ./crew { crew }
import ./main { play }

with scenarios

test "a revision sends an item back for review, with those derived directly from it"
    with test_tabs {
  play(() => {
    (lea, anne, bruno, _) = crew()
    codes: List<Text> = ["SYS-1", "HLR-1", "LLR-1", "TC-1"]
    for i, code in codes {
      lea.list(code, [bruno], source: codes.get(i - 1))
      bruno.approve(code)
    }

    expect anne.revise("HLR-1") fails e
      and e.message == "Sign on to this item before you revise it."
    anne.sign_on("HLR-1")
    tab = anne.open("/items/HLR-1")
    tab.click("Issue a revision")
    tab.type("What has changed", "The threshold is now 14°.")
    tab.click("Issue it")
    expect tab.is_visible("Revision 2") and tab.is_visible("Revision 2: The threshold is now 14°.")
    expect tab.has_text(
      css(".review .why"),
      "Out of date, since this item or its source has been revised.",
    )
    expect codes.map(code => lea.summary(code).status)
      == [:verified, :awaiting_review, :awaiting_review, :verified]

    bruno.approve("LLR-1")
    expect lea.summary("LLR-1").status is :verified

    bruno.object("HLR-1")
    tab.reload()
    expect tab.texts(css(".review .end")).map(text => Text(text.first_bytes(6)))
      == ["Rev. 2", "Rev. 1"]
    expect tab.texts(css(".node .status")) == ["Verified", "Changes requested", "Verified"]
  })
}

test "a verdict isn't recorded on a revision that its reviewer hasn't seen" {
  play(() => {
    (lea, anne, bruno, _) = crew()
    lea.list("HLR-1", [bruno])
    lea.list("TC-1", [bruno], source: "HLR-1")
    stale = bruno.reviewing("TC-1", :approved)
    revised = each("HLR-1", "TC-1")
    anne.sign_on(revised)
    anne.revise(revised)
    expect bruno.client.send(stale) fails e and e.code == "changed_elsewhere"
    expect lea.summary("TC-1").status is :awaiting_review
  })
}
