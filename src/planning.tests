import server/backend
import ./records { Person }
import ./state { empty_state }

// REQ has Anne, who wrote it, and Bo. TEST derives from it, and OLD is retired.
fn register() -> State {
  var db = empty_state()
  for name in ["Anne", "Bo", "Chloé", "Roux, Anne"] {
    db.add_person(name, Person { name: records.UserName.of(name) else never })
  }

  db.add_person("gone", Person { name: "Gone", is_disabled: true })
  db.add_person("invited", Person { name: "Invited", has_joined: false })
  db.add_person("admin", Person { name: "Admin", is_built_in: true })
  for id in ["first", "second"] { db.add_person(id, Person { name: "Twin" }) }

  usual = Item { kind: :requirement, title: "Stall", location: "SRD 1", qualified: ["Anne", "Bo"] }
  db.put_item("REQ", Item { ..usual, contributors: ["Anne"] })
  db.put_item("TEST", Item { ..usual, kind: :test, source: "REQ" })
  db.put_item("OLD", Item { ..usual, is_retired: true })
  db.put_item("LEFT", Item { ..usual, qualified: ["gone"] })
  db.put_item("LEGACY", Item { ..usual, qualified: ["admin", "first", "second"] })
  db
}

fn plan(rows: Str) -> Plan {
  sheet = spreadsheet.read_sheet("Item;Kind;Title;Location;Derives from;Qualified\n{rows}")
  plan_for(register(), backend.fake_user("lea"), sheet)
}

fn problems(rows: Str) -> List<Text> {
  plan(rows).problems.map(it => Text("{it.row} {it.column}: {it.reason}"))
}

test "a new item needs a kind, a title and reviewers, and each cell's error is given" {
  expect problems("NEW") == [
    "2 Kind: A new item needs a kind.",
    "2 Title: A new item needs a title.",
    "2 Qualified: A new item needs qualified reviewers.",
  ]

  expect problems("NEW 1;Design;{"é".repeat(161)};{"é".repeat(301)};NONE;Bo, Chloe, Roux") == [
    "2 Item: Give an identifier of up to 40 letters, digits, hyphens and dots, as in HLR-012.",
    "2 Kind: Write Requirement or Test.",
    "2 Title: Keep this to 160 characters.",
    "2 Location: Keep this to 300 characters.",
    "2 Derives from: NONE is neither in the register nor in this file.",
    "2 Qualified: Nobody is called “Chloe” or “Roux”.",
  ]

  expect problems("NEW;tEST;{"é".repeat(160)};{"é".repeat(300)};req;Bo").is_empty()
  expect plan(";Test;Spin;;;Bo").problems.map(it => it.column) == ["Item"]
  expect problems("NEW;Test;Spin;;OLD;Bo") == ["2 Derives from: OLD has been retired."]
}

test "a new item's reviewers are checked even if its other cells have errors" {
  expect problems("NEW;;;;REQ;Anne").last()
    == "2 Qualified: Qualify at least one person who is independent for this item."
}

test "names are compared as they are elsewhere, and one that's given twice counts once" {
  [addition] = plan("NEW;Test;Spin;;;CHLOE\u{301}, bo ,roux  anne,, Bo,").additions else never
  expect addition.new.qualified == ["Chloé", "Bo", "Roux, Anne"]
}

test "who is qualified is refused as the forms refuse it" {
  start = each("NEW;Test;Spin;;REQ", "TEST;;;;")
  (names, reason) = each(
    ("Bo, Gone", "You can only qualify"),
    ("Bo, Invited", "You can only qualify"),
    ("Bo, Admin", "Admin can't be qualified"),
    ("Anne", "Qualify at least one"),
    (",", "Qualify at least one"),
    ("Twin", "Several people are called “Twin”"),
  )
  expect problems("{start};{names}") is [problem] and problem.starts_with("2 Qualified: {reason}")
}

test "someone who couldn't be qualified now may stay, and an item with nobody may be retitled" {
  found = plan("LEFT;;Spin;;;gone\nLEGACY;;;;;Admin, Twin, Twin")
  expect found.updates.keys() == ["LEFT"] and found.unchanged == 1
  expect problems("LEFT;;;;;Gone, Bo\nLEGACY;;;;;Admin, Bo").is_empty()
}

test "a blank cell leaves its detail, and Qualified replaces the whole list" {
  expect plan("test;;;;;\nREQ;requirement;Stall;SRD 1;;bo, anne").unchanged == 2
  expect plan("TEST;Test;;SRD 2;req;Chloé").updates["TEST"].details
    == Details { title: "Stall", location: "SRD 2", qualified: ["Chloé"] }
}

test "a listed item keeps its kind and its source" {
  expect problems("TEST;Requirement;;;LEFT\nREQ;;;;TEST") == [
    "2 Kind: It's listed as a test, which can't be changed.",
    "2 Derives from: It derives from REQ, which can't be changed.",
    "3 Derives from: It derives from nothing, which can't be changed.",
  ]
}

test "a retired item may be in the file, but can't be changed" {
  expect plan("OLD;Requirement;Stall;SRD 1;;Bo, Anne").unchanged == 1
  expect problems("OLD;;Spin;SRD 2;;Bo")
    == ["Title", "Location", "Qualified"].map(column => Text("2 {column}: {retired}"))
}

test "each row of an identifier that's in the file twice is an error" {
  expect problems("req\nTEST\nREQ")
    == ["2 Item: REQ is also in row 4.", "4 Item: REQ is also in row 2."]
}

// Each pair is an item and its source.
fn chain(links: [(Str, Str)]) -> Plan {
  plan(links.map(((code, source)) => Text("{code};Test;Spin;;{source};Bo")).join("\n"))
}

test "new items are listed in the file's order, except that each comes after its source" {
  found = chain([("A", "C"), ("B", ""), ("C", "D"), ("D", "TEST"), ("E", "A")])
  expect found.additions.map(it => Text(it.new.code)) == ["D", "C", "A", "B", "E"]
}

test "each item in a circle is an error, but not one that only derives from it" {
  found = chain([("A", "B"), ("B", "C"), ("C", "D"), ("D", "B"), ("E", "E")])
  expect found.problems.map(it => it.row) == [3, 4, 5, 6]
}

test "a row with too many cells isn't counted" {
  found = plan("NEW;Test;Spin;;;Bo;Chloé")
  expect found.problems.size == 1 and found.additions.is_empty()
}
