import test_tabs { BrowserTab, becomes_true, css, wait }
import server/scenarios { kill, start }
import ./crew { Actor, built_in_admin, crew, hire, race, with_derived_test }
import ./main { play }

with scenarios

const first_file = """
  Item;Kind;Title;Location;Derives from;Qualified
  tc-1;test;Shaker onset;;hlr-1;Chloé
  HLR-1;Requirement;"Warn; then shake";SRD 4.2;SYS-1;anne, BRUNO
  SYS-1;Requirement;Stall warning;;;Anne, Bruno, Chloé
  """

const moving_file = "location,ITEM,Status\nSRD 5.1,HLR-1,Verified"

// Léa, Anne, Bruno and Chloé, with Denis on the team and the first file imported.
fn stocked() -> (Actor, Actor, Actor, Actor) {
  team = crew()
  _ = hire("denis", "Denis")
  team.0.import_file(first_file)
  team
}

fn counts(shown: Preview) -> (Int, Int, Int) { (shown.new.size, shown.changed, shown.unchanged) }
fn faulty_rows(shown: Preview) -> List<Int> { shown.problems.map(problem => problem.row) }
fn losing(shown: Preview) -> List<Text> { shown.losses.map(loss => loss.code) }

test "a lead previews a file and confirms it, and an engineer can do neither" {
  play(() => {
    (lea, anne, _, _) = crew()
    shown = lea.preview(first_file)
    expect counts(shown) == (3, 0, 0) and shown.lone_reviewers.map(it => it.code) == ["TC-1"]
    expect anne.preview(first_file) fails e and e.kind is :forbidden
    expect anne.client.send(lea.importing(first_file)) fails e and e.kind is :forbidden
    expect lea.statuses().is_empty()

    lea.import_file(first_file)
    expect lea.statuses()
      == ["HLR-1 Awaiting review", "SYS-1 Awaiting review", "TC-1 Awaiting review"]
    listed = lea.summary("HLR-1")
    expect listed.title == "Warn; then shake" and listed.independent == ["Anne", "Bruno"]
    expect lea.entries()
      == ["TC-1", "HLR-1", "SYS-1"].map(it => Text("Léa listed {it} by an import"))
    expect counts(lea.preview(first_file.bytes.replace("é", [0xe9]))) == (0, 0, 3)
  })
}

test "every error is shown at once, and nothing can be saved while there's one" {
  play(() => {
    lea = stocked().0
    file = """
      Item;Kind;Title;Derives from;Qualified
      LLR-1;Requirement;Good;HLR-1;Anne
      LLR-2;Requirement;No accent;HLR-1;Anne, Chloe
      ;;;;
      LLR-3;Requirement;Circle;LLR-4;Anne
      LLR-4;Requirement;Circle;LLR-3;Anne
      LLR-5;Requirement;No person;;Anne, Admin
      TC-1;Test;;SYS-1;
      LLR-6;;No kind;;Anne
      """

    expect lea.preview(file).problems.map(it => Text("{it.row} {it.column}")) == [
      "3 Qualified", "5 Derives from", "6 Derives from", "7 Qualified", "8 Derives from", "9 Kind",
    ]

    expect lea.import_file(file) fails e and e.message.contains("the file has errors")
    expect lea.statuses().size == 3 and lea.entries().size == 3
  })
}

test "Qualified replaces the list, has to leave someone independent, and affects no verdict" {
  play(() => {
    (lea, anne, _, chloe) = stocked()
    chloe.approve("TC-1")
    anne.sign_on("HLR-1")
    expect faulty_rows(lea.preview("Item;Qualified\nSYS-1;Denis\nTC-1;Anne")) == [3]

    file = "Item;Qualified\nSYS-1;Denis\nTC-1;Anne, Denis"
    shown = lea.preview(file)
    expect counts(shown) == (0, 2, 0)
    expect shown.lone_reviewers.map(it => it.code) == ["SYS-1", "TC-1"]
    lea.import_file(file)
    (system, check) = (lea.summary("SYS-1"), lea.summary("TC-1"))
    expect system.independent == ["Denis"] and system.title == "Stall warning"
    expect check.independent == ["Denis"] and check.title == "Shaker onset"
    expect check.status is :verified
  })
}

test "a new location costs an item and those derived from it their approvals" {
  play(() => {
    (lea, _, bruno, chloe) = stocked()
    for code in ["SYS-1", "HLR-1"] { bruno.approve(code) }
    chloe.approve("TC-1")
    shown = lea.preview(moving_file)
    expect shown.ignored == ["Status"] and losing(shown) == ["HLR-1", "TC-1"]
    expect shown.changes.map(it => Text("{it.code} {it.column} {it.was} {it.now}"))
      == ["HLR-1 Location SRD 4.2 SRD 5.1"]

    lea.import_file(moving_file)
    expect lea.statuses() == ["HLR-1 Awaiting review", "SYS-1 Verified", "TC-1 Awaiting review"]
    for code in ["HLR-1", "TC-1"] {
      latest = lea.file(code).history[0]
      expect latest.detail == "The location of HLR-1 changed." and latest.origin is :by_import
    }
  })
}

test "a verdict that was begun before an import moved its source is refused" {
  play(() => {
    (lea, _, _, chloe) = stocked()
    begun = chloe.reviewing("TC-1", :approved)
    lea.import_file(moving_file)
    expect chloe.client.send(begun) fails e and e.code == "changed_elsewhere"
  })
}

test "a newly threatened approval stops an import, and an unrelated one doesn't" {
  play(() => {
    (lea, _, bruno, chloe) = stocked()
    expect losing(lea.preview(moving_file)).is_empty()
    stale = lea.importing(moving_file)
    chloe.approve("TC-1")
    expect lea.client.send(stale) fails e and e.code == "changed_elsewhere"
    expect lea.file("HLR-1").details.location == "SRD 4.2"
    expect losing(lea.preview(moving_file)) == ["TC-1"]

    fresh = lea.importing(moving_file)
    bruno.approve("SYS-1")
    lea.describe("HLR-1", title: "Spin", location: "SRD 4.2")
    lea.client.send(fresh)
    saved = lea.file("HLR-1").details
    expect saved.location == "SRD 5.1" and saved.title == "Spin"
  })
}

const narrowing_file = "Item;Title;Qualified\nHLR-1;;Anne\nTC-1;Spin;"

test "a sign-on that turns a row into an error stops the whole import" {
  play(() => {
    (lea, anne, _, _) = stocked()
    stale = lea.importing(narrowing_file)
    anne.sign_on("SYS-1")
    expect lea.client.send(stale) fails e and e.code == "changed_elsewhere"
    expect lea.summary("TC-1").title == "Shaker onset"
    expect faulty_rows(lea.preview(narrowing_file)) == [2]
  })
}

test "of that import and that sign-on at once, exactly one succeeds" {
  play(() => {
    (lea, anne, _, _) = stocked()
    replies = race([lea.ready(lea.importing(narrowing_file)), anne.ready(anne.signing_on("SYS-1"))])
    expect replies.count(reply => reply.status() == 200) == 1
    expect (lea.summary("TC-1").title == "Spin") == (replies[0].status() == 200)
    expect lea.summary("HLR-1").cover is :one
  })
}

// Rule 20 in NOTES.md.
test "importing an unedited download changes nothing" {
  play(() => {
    (lea, _, bruno, chloe) = stocked()
    lea.list("007", [hire("roux", "Roux, Anne"), bruno], title: "=1+2")
    bruno.approve("007")
    lea.retire("TC-1")
    lea.disable(chloe)
    (file, before) = (lea.download(), lea.entries())
    shown = lea.preview(file)
    expect counts(shown) == (0, 0, 4) and shown.problems.is_empty()
    lea.import_file(file)
    expect lea.summary("007").status is :verified and lea.entries() == before
    expect faulty_rows(lea.preview(file.replace("Shaker onset", "Spin"))) == [5]

    lea.import_file(file.replace("Bruno", "Denis"))
    expect lea.summary("007").independent == ["Denis", "Roux, Anne"]
  })
}

test "nor does it when the forms have kept spaces, or a name is odd" {
  play(() => {
    lea = hire("lea", "Léa", :lead)
    expect counts(lea.preview(lea.download())) == (0, 0, 0)
    odd = [hire("ann", " =Anne; \"B\" "), hire("bo", ","), hire("cy", "Léa,Cy")]
    lea.list("A", odd, title: " 007 ", location: "\u{a0}")
    lea.list("B", [odd[1]], title: " '007", location: "a;-b\r\n")
    shown = lea.preview(lea.download())
    expect counts(shown) == (0, 0, 2) and shown.problems.is_empty()
  })
}

test "a download can't replace a leaver in a retired item, and undoes a change that came after it" {
  play(() => {
    (lea, _) = (with_derived_test().0, hire("denis", "Denis"))
    lea.retire("TC-1")
    file = lea.download().replace("Chloé", "Denis")
    expect lea.preview(file).problems.map(it => Text("{it.row} {it.column}: {it.reason}"))
      == ["3 Qualified: It has been retired, so it can't be changed."]

    shortened = file.lines()[..2].join("\n")
    built_in_admin().describe("SYS-1", title: "Spin")
    shown = lea.preview(shortened)
    expect shown.problems.is_empty()
    expect shown.changes.map(it => Text("{it.code} {it.column}: {it.now}"))
      == ["SYS-1 Title: Stall warning", "SYS-1 Qualified: Anne, Bruno, Denis"]
    lea.import_file(shortened)
    expect lea.summary("SYS-1").independent == ["Bruno", "Denis"]
  })
}

test "a preview can't be confirmed with another file, or twice" {
  play(() => {
    lea = stocked().0
    seen = Seen.of(lea.preview("Item;Title\nTC-1;Spin"))
    other = Server.importing.confirm(codec.base64("Item;Title\nTC-1;Dive"), seen)
    expect lea.client.send(other) fails e and e.code == "changed_elsewhere"

    (first, second) = (lea.importing(moving_file), lea.importing(moving_file))
    lea.client.send(first)
    kill()
    start([])
    expect lea.client.send(second) fails e and e.code == "changed_elsewhere"
    expect lea.entries()[..2]
      == [Text("Léa changed the location of HLR-1 by an import"), "Léa listed TC-1 by an import"]
  })
}

// ## The screen

fn choose(tab: BrowserTab, file: [u8]) {
  tab.add_file("items.csv", "text/csv", file)
  tab.type(css("input[type=file]"), "items.csv")
}

fn rows_in(tab: BrowserTab, label: Str) -> List<Text> {
  tab.texts(css("section[aria-label='{label}'] tbody tr"))
}

test "a lead chooses a file from the register's screen, reads its preview and confirms"
    with test_tabs {
  play(() => {
    (lea, anne, _, _) = crew()
    expect not anne.open("/").is_visible("Import")
    expect anne.open("/import").is_visible("Only a quality lead can import items.")
    tab = lea.open("/")
    tab.click("Import")
    expect tab.texts(css(".columns-help dt")) == spreadsheet.Column.all.map(it => Text(it.label))
    choose(tab, first_file.bytes.replace("é", [0xe9]))
    expect tab.texts(css(".stats dd")) == ["3", "0", "0", "0", "1"]
    expect rows_in(tab, "Items that would have only one independent reviewer") == ["2 TC-1 Chloé"]
    expect rows_in(tab, "New items") == [
      "2 TC-1 Test Shaker onset HLR-1 Chloé",
      "3 HLR-1 Requirement Warn; then shake SRD 4.2 SYS-1 Anne, Bruno",
      "4 SYS-1 Requirement Stall warning Anne, Bruno, Chloé",
    ]

    tab.set_network(each(:ok, :lost_reply(1)))
    tab.click("Confirm the import")
    expect becomes_true(10s, () => tab.address() == "/" and tab.is_visible("Warn; then shake"))
    tab.visit("/items/TC-1")
    expect tab.texts(css(".timeline p")) == ["Léa listed TC-1 by an import"]
  })
}

test "the screen keeps a preview until it's confirmed, and then shows the new one" with test_tabs {
  play(() => {
    (lea, _, bruno, chloe) = stocked()
    tab = lea.open("/import")
    choose(tab, moving_file)
    expect tab.is_visible("These columns are ignored, so nothing in them comes in: Status.")
    expect rows_in(tab, "Changes") == ["2 HLR-1 Location SRD 4.2 SRD 5.1"]
    chloe.approve("TC-1")
    wait(5s)
    expect rows_in(tab, "Items that would lose an approval").is_empty()

    tab.click("Confirm the import")
    expect tab.has_text(css("[role=alert].alert"), "Nothing was saved")
    expect rows_in(tab, "Items that would lose an approval")
      == ["2 TC-1 The location of HLR-1 changes."]
    expect lea.summary("TC-1").status is :verified

    bruno.approve("SYS-1")
    wait(1s)
    tab.click("Confirm the import")
    expect tab.address() == "/" and lea.file("HLR-1").details.location == "SRD 5.1"
  })
}

test "the screen shows errors and refusals, and offers nothing to save" with test_tabs {
  play(() => {
    tab = stocked().0.open("/import")
    choose(tab, "Item;Kind;Title;Qualified\nA;Test;Good;Anne\nB;;Bad;Chloe")
    expect rows_in(tab, "Errors")
      == ["3 Kind A new item needs a kind.", "3 Qualified Nobody is called “Chloe”."]
    expect tab.has_text(css(".decision"), "errors in 1 row.")
      and tab.is_disabled("Confirm the import")

    choose(tab, first_file)
    expect tab.is_visible("This file changes nothing.") and tab.is_disabled("Confirm the import")

    (file, reason): (Text, Text) =
      each(("Title\nA", "no Item column"), ("A".repeat(5_000_001), "5 MB"))
    choose(tab, file)
    expect tab.has_text(css("[role=alert].alert"), reason)
      and not tab.is_visible("Confirm the import")
  })
}

test "a long list in a preview is in pages, and can be searched" with test_tabs {
  play(() => {
    tab = crew().0.open("/import")
    rows = List.filled_by(30, i => Text("HLR-{i};Requirement;Stall;Anne, Bruno"))
    choose(tab, "Item;Kind;Title;Qualified\n{rows.join("\n")}")
    expect rows_in(tab, "New items").size == 10
    tab.type(css("input[type=search]"), "hlr-27")
    wait(1s)
    expect rows_in(tab, "New items") == ["29 HLR-27 Requirement Stall Anne, Bruno"]
  })
}

// ## Headings and apostrophes

test "a heading that's wrapped, or has a no-break space or two spaces, still names its column" {
  heading = each("\"Derives\nfrom\"", "Derives\u{a0}from", "Derives  from")
  play(() => {
    lea = with_derived_test().0
    file = "Item;Kind;Title;{heading};Qualified\nTC-2;Test;Onset;SYS-1;Anne, Bruno"
    expect lea.preview(file).ignored.is_empty()
    expect faulty_rows(lea.preview(file.replace("Qualified", "Qualified;Derives from"))) == [1]
    lea.import_file(file)
    listed = lea.summary("TC-2")
    expect listed.source == "SYS-1" and listed.independent == ["Bruno"]
  })
}

test "an import keeps the apostrophes that a download wouldn't have added" {
  play(() => {
    (lea, anne, bruno, chloe) = with_derived_test()
    lea.list("HLR-1", [anne, bruno, chloe], title: "'0' means no stall")
    lea.list("HLR-2", [anne, bruno, chloe], title: "Accept '+','-'")
    for code in ["HLR-1", "HLR-2"] { bruno.approve(code) }
    file = """
      Item;Kind;Title;Location;Qualified
      HLR-1;;'0' means no stall;;
      HLR-2;;Accept '+','-';;
      HLR-3;Test;'28 V' bus is monitored;'3 Interfaces'!B2;Anne
      HLR-4;Test;'-5 V rail;'007;Anne
      """

    expect counts(lea.preview(file)) == (2, 0, 2)
    lea.import_file(file)
    expect lea.statuses()[..2] == ["HLR-1 Verified", "HLR-2 Verified"]
    (third, fourth) = (lea.file("HLR-3").details, lea.file("HLR-4").details)
    expect third.title == "'28 V' bus is monitored" and third.location == "'3 Interfaces'!B2"
    expect fourth.title == "-5 V rail" and fourth.location == "007"
    expect counts(lea.preview(lea.download())) == (0, 0, 6)
  })
}

test "the apostrophe that marks a new title as text doesn't count toward its length" {
  play(() => {
    lea = with_derived_test().0
    title: Text = "-{"a".repeat(159)}"
    file: Text = "Item;Kind;Derives from;Qualified;Title\nTC-2;Test;SYS-1;Anne, Bruno;'{title}"
    shown = lea.preview(file)
    expect shown.problems.is_empty() and shown.new.map(it => it.title) == [title]
    expect shown.lone_reviewers.map(it => Text("{it.code} {it.reviewer}")) == ["TC-2 Bruno"]
    expect lea.preview(file + "a").problems.map(it => Text("{it.row} {it.column}: {it.reason}"))
      == ["2 Title: Keep this to 160 characters."]
  })
}
