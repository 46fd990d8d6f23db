// Compares the server with a plain model of NOTES.md, over runs of random steps. The server works
// out which verdicts count when it's asked, while the model throws each away when it stops
// counting.
import random
import server/scenarios { kill, start }
import ./crew { Actor, crew, signed_in }
import ./desk
import ./listing
import ./main { play }
import ./matrix
import ./people
import ./records { Location, Title }
import ./register { Summary }
import ./signing_on

// The model knows people and items by their places in these lists.
const names: List<Text> = ["Anne", "Bruno", "Chloé"]
const logins: List<Text> = ["anne", "bruno", "chloe"]
const codes: List<Text> = ["A", "B", "C", "D", "E", "F", "G", "H"]

// `share` is how often a run makes the move, compared with the others.
table Move         | share: Size | is_by_lead: Bool {
  list             | 3           | true
  retire           | 2           | true
  reinstate        | 2           | true
  remove           | 2           | true
  retitle          | 2           | true
  relocate         | 2           | true
  toggle_qualified | 4           | true
  toggle_disabled  | 3           | true
  import_file      | 5           | true
  sign_on          | 4           | false
  approve          | 4           | false
  object           | 4           | false
  revise           | 4           | false
}

// `source` and `qualified` are for listing an item, and `requalified` for reinstating one. Each of
// an import's `rows` is a step that a lead could take by hand.
data Step {
  move: Move,
  person: Int,
  item: Int,
  source: Int? = none,
  qualified: List<Int> = [],
  requalified: List<Int>? = none,
  rows: List<Step> = [],
}

// `verdicts` has those that count, newest first: who gave each, and whether it approves.
data ModelItem {
  source: Int?,
  qualified: List<Int>,
  authors: List<Int> = [],
  verdicts: List<(Int, Bool)> = [],
  revision: Int = 1,
  title: Title = "Stall warning",
  location: Location = "",
  was_reviewed: Bool = false,
  is_retired: Bool = false,
}

data Model { items: Map<Int, ModelItem> = Map(), disabled: List<Int> = [] }

fn named(people: [Int]) -> List<Text> { people.map(person => names[person]) }
fn coded(items: [Int]) -> List<Text> { items.map(item => codes[item]) }

// ## The model

fn people_where(test: fn(Int) -> Bool) -> List<Int> { [0, 1, 2].filter(test) }

fn toggled(people: [Int], person: Int) -> List<Int> {
  people_where(it => people.has(it) != (it == person))
}

// Every second edit changes the text back.
fn ModelItem.other_title(self) -> Title {
  if @title == "Spin" { "Stall warning" } else { "Spin" }
}

fn ModelItem.other_location(self) -> Location {
  if @location == "" { "SRD 1" } else { "" }
}

fn Model.listed(self) -> List<Int> { @items.keys().sorted() }

fn Model.derived(self, item: Int) -> List<Int> {
  @listed().filter(other => @items[other].source == item)
}

fn Model.with_derived(self, item: Int) -> List<Int> { [item] + @derived(item) }

fn Model.source_authors(self, item: Int) -> List<Int> {
  @items[item].source.map(source => @items[source].authors) else []
}

fn Model.independent(self, item: Int) -> List<Int> {
  people_where(person => {
    @items[item].qualified.has(person)
      and not @disabled.has(person)
      and not @items[item].authors.has(person)
      and not @source_authors(item).has(person)
  })
}

fn Model.is_in_use(self, item: Int) -> Bool { @items.get(item)?.is_retired == false }

fn Model.is_stranded(self, item: Int) -> Bool { @is_in_use(item) and @independent(item).is_empty() }

// Returns none if the step has to be refused.
fn Model.after(self, step: Step) -> Model? {
  Step { move, person, item, source, qualified, requalified, rows } = step
  if @disabled.has(person) and not move.is_by_lead { return none }
  needs_item_in_use = move is not :list | :reinstate | :toggle_disabled | :import_file
  if needs_item_in_use and not @is_in_use(item) { return none }

  var next = copy self
  match move {
    :list => {
      if @items.has(item) or qualified.any(it => @disabled.has(it)) { return none }
      if source is some(other) and not @is_in_use(other) { return none }
      next.items[item] = ModelItem { source, qualified }
      if next.is_stranded(item) { return none }
    }
    :retire => {
      if @derived(item).any(other => @is_in_use(other)) { return none }
      next.items[item].is_retired = true
    }
    :reinstate => {
      if not @items.has(item) or @is_in_use(item) { return none }
      if @items[item].source is some(other) and not @is_in_use(other) { return none }
      if requalified is some(chosen) {
        if chosen.any(it => @disabled.has(it) and not @items[item].qualified.has(it)) {
          return none
        }

        next.items[item].qualified = chosen
      }

      next.items[item].is_retired = false
      if next.is_stranded(item) { return none }
    }
    :remove => {
      if @items[item].was_reviewed or not @items[item].authors.is_empty() { return none }
      if not @derived(item).is_empty() or not @source_authors(item).is_empty() { return none }
      next.items.retain((other, _) => other != item)
    }
    :retitle => next.items[item].title = @items[item].other_title()
    :relocate => next.items[item].location = @items[item].other_location()
    :toggle_qualified => {
      if @disabled.has(person) and not @items[item].qualified.has(person) { return none }
      next.items[item].qualified = toggled(@items[item].qualified, person)
      if next.is_stranded(item) { return none }
    }
    :toggle_disabled => next.disabled = toggled(@disabled, person)
    :import_file => {
      if Set.of(rows.map(row => row.item)).size < rows.size { return none }
      for row in by_hand(rows) { next = try next.after(row) }
    }
    :sign_on => {
      if @items[item].authors.has(person) { return next }
      next.items[item].authors = toggled(@items[item].authors, person)
      for other in @with_derived(item) {
        if next.is_stranded(other) { return none }
        next.items[other].verdicts.retain(verdict => verdict.0 != person)
      }
    }
    :approve | :object => {
      if not @independent(item).has(person) { return none }
      next.items[item].verdicts.retain(verdict => verdict.0 != person)
      next.items[item].verdicts.insert(0, (person, move is :approve))
      next.items[item].was_reviewed = true
    }
    :revise => {
      if not @items[item].authors.has(person) { return none }
      next.items[item].revision += 1
      next.items[item].verdicts.clear()
    }
  }

  for other in @outdated_by(step) { next.items[other].verdicts.retain(verdict => not verdict.1) }
  next
}

// The order in which a lead would enter the rows: the edits, and then each new item after its
// source.
fn by_hand(rows: [Step]) -> List<Step> {
  var steps = rows.filter(row => row.move is not :list)
  for row in rows.filter(it => it.move is :list) {
    var line: List<Step> = [row]
    while rows.first_where(
      it => it.move is :list and it.item == line[0].source and not line.has(it)
    ) is some(source) {
      line.insert(0, source)
    }

    steps.append(line.filter(it => not steps.has(it)))
  }

  steps
}

fn Model.status(self, item: Int) -> Str {
  ModelItem { verdicts, is_retired, .. } = @items[item]
  if is_retired { return "Retired" }
  if verdicts.any(((_, approves)) => not approves) { return "Changes requested" }
  if verdicts.is_empty() { "Awaiting review" } else { "Verified" }
}

fn Model.warning(self, item: Int) -> Str {
  if not @is_in_use(item) { return "Not needed" }
  ["Nobody left", "One left", "Several", "Several"][@independent(item).size]
}

fn Model.last_reviewer_of(self, person: Int) -> List<Int> {
  @listed().filter(item => @is_in_use(item) and @independent(item) == [person])
}

// The items on which signing on to this one would cost the person a verdict.
fn Model.voided_by(self, person: Int, item: Int) -> List<Int> {
  @with_derived(item).filter(other => @items[other].verdicts.any(verdict => verdict.0 == person))
}

// The items that lose their approvals by a step that's accepted, other than by their own revision.
fn Model.outdated_by(self, step: Step) -> List<Int> {
  affected: List<Int> = match step.move {
    :sign_on => @with_derived(step.item).filter(it => @items[it].verdicts.has((step.person, false)))
    :retitle | :reinstate => [step.item]
    :relocate => @with_derived(step.item)
    :revise => @derived(step.item)
    :import_file => Set.of(step.rows.flat_map(row => @outdated_by(row))).into_list()
    else => []
  }

  affected
    .filter(it => @is_in_use(it) or step.move is :reinstate)
    .filter(it => @items[it].verdicts.any(verdict => verdict.1))
}

// What a step that's accepted adds to the history, oldest first.
fn Model.entries_for(self, step: Step) -> List<Text> {
  (name, code) = (names[step.person], codes[step.item])
  actor = if step.move.is_by_lead { "Léa" } else { name }
  outdated = coded(@outdated_by(step)).map(it => Text("{actor} outdated the approvals on {it}"))
  done: List<Text> = match step.move {
    :list => ["Léa listed {code}"]
    :retire => ["Léa retired {code}"]
    :reinstate if step.requalified is some(chosen) and chosen != @items[step.item].qualified => [
      "Léa changed who is qualified for {code}",
      "Léa reinstated {code}",
    ]
    :reinstate => ["Léa reinstated {code}"]
    :remove => ["Léa removed {code}"]
    :retitle => ["Léa changed the title of {code}"]
    :relocate => ["Léa changed the location of {code}"]
    :toggle_qualified => ["Léa changed who is qualified for {code}"]
    :toggle_disabled => []
    :import_file => {
      var model = copy self, entries = List<Text>()
      for row in by_hand(step.rows) {
        entries.append(model.entries_for(row).map(entry => Text("{entry} by an import")))
        model = model.after(row) else panic("the import was accepted")
      }

      return entries
    }
    :sign_on if @items[step.item].authors.has(step.person) => []
    :sign_on => {
      voided = coded(@voided_by(step.person, step.item))
      [Text("{name} signed on to {code}")]
        + voided.map(it => Text("{name} voided their verdict on {it}"))
    }
    :approve => ["{name} approved {code}"]
    :object => ["{name} requested changes to {code}"]
    :revise => ["{name} revised {code}"]
  }

  done + outdated
}

// ## The runs

const seeds: List<u64> = [1, 2, 3, 4, 5, 6, 7, 8]

// A run starts with a chain of three items and a sibling, so that there's something to act on. The
// second and third are disputed, which random steps seldom bring about.
fn steps_from(seed: u64) -> List<Step> {
  sources: List<Int?> = [none, 0, 1, 1]
  var steps = List.filled_by(sources.size, item => {
    Step { move: :list, person: 0, item, source: sources[item], qualified: [0, 1, 2] }
  })

  for item in [1, 2] {
    steps.extend([
      Step { move: :approve, person: 0, item },
      Step { move: :object, person: 1, item },
    ])
  }

  // Nor do they often import an item with its source, so three of the runs begin with that.
  if seed is 2 | 4 | 6 {
    new = Step { move: :list, person: 0, item: 4, source: 5, qualified: [0, 1] }
    steps.push(Step {
      move: :import_file,
      person: 0,
      item: 4,
      rows: [new, Step { ..new, item: 5, source: 1 }],
    })
  }

  // Two begin by retiring a source and both disputed items, for later steps to reinstate.
  if seed is 7 | 8 {
    for item in [3, 2, 1] { steps.push(Step { move: :retire, person: 0, item }) }
  }

  var rng = random.new(seed), model = Model {}
  for step in steps {
    model = model.after(step) else panic("the first steps are valid")
  }

  moves = Move.all.flat_map(move => List.filled(move.share, move))
  for _ in 0..195 {
    // Most steps that are drawn blindly are refused, so every other one gets more tries.
    move = moves[rng.below(moves.size)]
    tries =
      List.filled_by(if steps.size % 2 == 0 { 10 } else { 1 }, _ => draw(edit rng, move, model))
    valid = tries.filter(it => model.after(it) is not none)

    // A step that costs an item its approvals is rare, so it's preferred.
    step = valid.max_by(it => model.outdated_by(it).size) else tries[0]
    if model.after(step) is some(next) { model = copy next }
    steps.push(step)
  }

  steps
}

fn draw(edit rng: random.Rng, move: Move, model: Model) -> Step {
  var person = rng.below(names.size)
  if move is :import_file {
    rows = List.filled_by(2 + rng.below(2), _ => draw_row(edit rng, model))
    return Step { move, person, item: rows[0].item, rows }
  }

  // Someone who is disabled usually comes back next, or they would be away for half of the run.
  if move is :toggle_disabled and rng.below(4) > 0 { person = model.disabled.first() else person }
  Step {
    move,
    person,
    item: draw_item(edit rng, model, in_use: move is not :list | :reinstate),
    source: if rng.below(4) > 0 { draw_item(edit rng, model, in_use: true) } else { none },
    qualified: people_where(_ => rng.below(4) > 0),
    requalified: if move is :reinstate and rng.below(2) == 0 {
      people_where(_ => rng.below(2) > 0)
    } else {
      none
    },
  }
}

fn draw_row(edit rng: random.Rng, model: Model) -> Step {
  item = rng.below(codes.size)
  var row = Step { ..draw(edit rng, :list, model), item }
  was = model.items.get(item) else {
    if rng.below(2) == 0 { row.source = draw_item(edit rng, model, in_use: false) }
    return row
  }

  // A blank cell changes nothing, so a file can't clear a location or a list.
  var edits: List<Move> = [:retitle]
  if was.other_location() != "" { edits.push(:relocate) }
  if was.qualified != [row.person] { edits.push(:toggle_qualified) }
  Step { ..row, move: edits[rng.below(edits.size)] }
}

// One time in five, it's any item at all.
fn draw_item(edit rng: random.Rng, model: Model, in_use: Bool) -> Int {
  fitting = List.filled_by(codes.size, item => item).filter(item => model.is_in_use(item) == in_use)
  if fitting.is_empty() or rng.below(5) == 0 { return rng.below(codes.size) }
  fitting[rng.below(fitting.size)]
}

test "the runs have every move accepted and refused, and reach every status and warning" {
  var model = Model {}, reached = Set<Text>()
  for seed in seeds {
    model = Model {}
    for step in steps_from(seed) {
      next = model.after(step)
      if next is some(accepted) {
        for item in model.outdated_by(step) {
          reached.add(
            "{step.move.name} outdates {if item == step.item { "it" } else { "derived" }}"
          )
        }

        if step.rows.any(
          row => row.move is :list
            and by_hand(step.rows).any(it => it.move is :list and it.item == row.source)
        ) {
          reached.add("import_file lists an item and its source")
        }

        if step.move is :revise {
          for item in model.derived(step.item)
              .filter(it => not accepted.items[it].verdicts.is_empty()) {
            reached.add("revise leaves verdicts on a derived item that's {accepted.status(item)}")
          }
        }

        if step.move is :reinstate { reached.add("reinstate gives {accepted.status(step.item)}") }
        if step.move is :reinstate and model.after(Step { ..step, requalified: none }) is none {
          reached.add("reinstate needs another reviewer")
        }

        model = copy accepted
      } else if step.move is :reinstate and model.items.get(step.item) is some(item) {
        if not item.is_retired {
          reached.add("reinstate finds it in use")
        } else if item.source is some(source) and not model.is_in_use(source) {
          reached.add("reinstate finds its source retired")
        } else {
          reached.add("reinstate finds nobody left")
        }
      }

      reached.add("{step.move.name} {if next is none { "refused" } else { "accepted" }}")
      for item in model.listed() { reached.add("{model.status(item)}, {model.warning(item)}") }
    }
  }

  for move in Move.all {
    expect reached.has("{move.name} accepted")
    expect reached.has("{move.name} refused") == (move is not :toggle_disabled)
  }

  for cause in [
    "sign_on outdates it",
    "sign_on outdates derived",
    "retitle outdates it",
    "relocate outdates it",
    "relocate outdates derived",
    "revise outdates derived",
    "revise leaves verdicts on a derived item that's Changes requested",
    "revise leaves verdicts on a derived item that's Retired",
    "import_file outdates it",
    "import_file outdates derived",
    "import_file lists an item and its source",
    "reinstate outdates it",
    "reinstate gives Awaiting review",
    "reinstate gives Changes requested",
    "reinstate needs another reviewer",
    "reinstate finds it in use",
    "reinstate finds its source retired",
    "reinstate finds nobody left",
  ] {
    expect reached.has(cause)
  }

  expect not reached.has("reinstate gives Verified")
  expect reached.has("Retired, Not needed")
  for status in ["Awaiting review", "Changes requested", "Verified"] {
    for warning in ["Nobody left", "One left", "Several"] {
      expect reached.has("{status}, {warning}")
    }
  }
}

// ## The comparison

fn send(step: Step, model: Model, lead: Actor, engineers: [Actor]) {
  (actor, code) = (engineers[step.person], codes[step.item])
  match step.move {
    :list => {
      lead.list(code, step.qualified.map(it => engineers[it]), step.source.map(it => codes[it]))
    }
    :retire => lead.retire(code)
    :reinstate =>
      lead.reinstate(code, step.requalified.map(chosen => chosen.map(it => engineers[it])))
    :remove => lead.remove(code)
    :retitle | :relocate => {
      was = model.items.get(step.item) else ModelItem { source: none, qualified: [] }
      if step.move is :retitle {
        lead.describe(code, title: was.other_title(), location: was.location)
      } else {
        lead.describe(code, title: was.title, location: was.other_location())
      }
    }
    :toggle_qualified => {
      chosen = toggled(model.items.get(step.item)?.qualified else [], step.person)
      lead.qualify(code, chosen.map(it => engineers[it]))
    }
    :toggle_disabled if model.disabled.has(step.person) => {
      lead.client.send(Server.people.enable(actor.id))
    }
    :toggle_disabled => lead.disable(actor)
    :import_file => lead.import_file(file_for(step.rows, model))
    :sign_on => actor.sign_on(code)
    :approve => actor.approve(code)
    :object => actor.object(code)
    :revise => actor.revise(code)
  }
}

fn file_for(rows: [Step], model: Model) -> Text {
  lines = rows.map(row => {
    was = model.items.get(row.item) else ModelItem { source: none, qualified: [] }
    cells: Text = match row.move {
      :list => "Requirement;{was.title};;{row.source.map(it => codes[it]) else ""};{named(row.qualified).join(", ")}"
      :retitle => ";{was.other_title()}"
      :relocate => ";;{was.other_location()}"
      else => ";;;;{named(toggled(was.qualified, row.person)).join(", ")}"
    }

    Text("{codes[row.item]};{cells}")
  })

  "Item;Kind;Title;Location;Derives from;Qualified\n{lines.join("\n")}"
}

// What a lead is shown of an import has to be what would then happen.
fn compare_import_preview(model: Model, step: Step, lead: Actor) {
  shown = lead.preview(file_for(step.rows, model))
  expect shown.problems.is_empty() == (model.after(step) is not none)
  next = model.after(step) else return
  (new, edited) =
    (step.rows.filter(row => row.move is :list), step.rows.filter(row => row.move is not :list))
  expect shown.new.map(it => it.code) == coded(new.map(row => row.item))
  expect shown.changes.map(it => it.code) == coded(edited.map(row => row.item))
  expect shown.losses.map(it => it.code) == coded(model.outdated_by(step))
  expect shown.lone_reviewers.map(it => it.code)
    == coded(step.rows.map(row => row.item).filter(item => next.independent(item).size == 1))
}

fn compare_register(model: Model, lead: Actor) {
  summaries = lead.client.send(Server.register.list())
  expect summaries.map(summary => summary.code) == coded(model.listed())
  for at, item in model.listed() {
    shown = summaries[at]
    expect shown.source == model.items[item].source.map(source => codes[source])
    expect shown.contributors == named(model.items[item].authors)
    expect shown.independent == named(model.independent(item))
    expect shown.cover.label == model.warning(item)
    expect shown.status.label == model.status(item)
  }
}

fn compare_spreadsheet(model: Model, lead: Actor) {
  expect lead.preview(lead.download()).unchanged == model.items.size  // Rule 20 in NOTES.md.
  expect lead.downloaded_rows()[1..] == model.listed().map(item => {
    ModelItem { source, authors, verdicts, revision, title, location, .. } = model.items[item]
    cells: List<Text> = [
      codes[item],
      "Requirement",
      title,
      "{revision}",
      source.map(it => codes[it]) else "",
      named(authors).join(", "),
      named(model.source_authors(item)).join(", "),
      named(model.independent(item)).join(", "),
      model.status(item),
      named(verdicts.filter(verdict => verdict.1).map(verdict => verdict.0)).join(", "),
      location,
      named(model.items[item].qualified).join(", "),
    ]

    cells
  })
}

// The server keeps its own record of who is disabled, and this list has the accounts'.
fn compare_accounts(model: Model, lead: Actor) {
  accounts = lead.client.send(Server.people.list())
  for person, name in names {
    shown = accounts.first_where(it => it.name == name) else panic("they aren't listed")
    expect shown.is_disabled == model.disabled.has(person)
    expect shown.last_reviewer_of == coded(model.last_reviewer_of(person))
  }
}

fn compare_matrix(model: Model, lead: Actor) {
  shown = lead.client.send(Server.matrix.get())
  in_use = model.listed().filter(item => model.is_in_use(item))
  expect shown.rows.map(row => row.code) == coded(in_use)
  for at, item in in_use {
    row = shown.rows[at]
    expect row.left == model.independent(item).size and row.cover.label == model.warning(item)
    var marked = List<Text>()
    for column, person in shown.people {
      if row.standings[column] is :independent { marked.push(person.name) }
    }

    expect marked == named(model.independent(item))
  }
}

fn sorted_codes(summaries: [Summary]) -> List<Text> { summaries.map(it => it.code).sorted() }

fn compare_desk(model: Model, person: Int, actor: Actor) {
  shown = actor.client.send(Server.desk.mine())
  in_use = model.listed().filter(item => model.is_in_use(item))
  waiting = in_use.filter(item => model.items[item].verdicts.is_empty())
  expect sorted_codes(shown.to_review)
    == coded(waiting.filter(item => model.independent(item).has(person)))
  expect sorted_codes(shown.last_reviewer_of) == coded(model.last_reviewer_of(person))
  expect sorted_codes(shown.contributions)
    == coded(in_use.filter(item => model.items[item].authors.has(person)))
}

// What someone is told before they sign on has to be what would then happen.
fn compare_preview(model: Model, person: Int, item: Int, actor: Actor) {
  if not model.is_in_use(item) or model.items[item].authors.has(person) { return }
  shown = actor.client.send(Server.signing_on.preview(codes[item]))
  expect (shown.refusal is none) == (model.after(Step { move: :sign_on, person, item }) is not none)
  expect shown.commitment.barred_from == coded(model.with_derived(item))
  expect shown.commitment.voids == coded(model.voided_by(person, item))
  affected = model.with_derived(item).filter(other => model.is_in_use(other))
  expect shown.effects.map(effect => effect.code) == coded(affected)
  expect shown.effects.map(effect => effect.remaining)
    == affected.map(other => named(model.independent(other).filter(it => it != person)))
}

// What a lead is told before an edit has to be what would then happen.
fn compare_edit_warnings(model: Model, item: Int, lead: Actor) {
  if not model.is_in_use(item) { return }
  (was, code) = (model.items[item], codes[item])
  details = lead.file(code).details
  edits = [
    (Move.retitle, listing.Details { ..details, title: was.other_title() }),
    (Move.relocate, listing.Details { ..details, location: was.other_location() }),
    (Move.toggle_qualified, listing.Details { ..details, qualified: [] }),
  ]

  for (move, edited) in edits {
    expect lead.client.send(Server.listing.approvals_at_stake(code, edited))
      == coded(model.outdated_by(Step { move, person: 0, item }))
  }
}

fn compare_history(entries: [Text], lead: Actor) {
  expect lead.entries() == entries.reversed().first_items(50)
}

test "the server accepts, refuses and shows just what the model does" with scenarios {
  set_time_limit(5m)
  steps = steps_from(seeds[each(0..seeds.size)])
  play(() => {
    (lea, anne, bruno, chloe) = crew()
    var engineers = [anne, bruno, chloe], model = Model {}, entries = List<Text>()
    for at, step in steps {
      expected = model.after(step)
      if step.move is :import_file { compare_import_preview(model, step, lea) }
      needed = if step.move is :list { step.source } else { step.item }
      is_missing =
        step.move is not :import_file and needed is some(item) and not model.items.has(item)
      expect (send(step, model, lea, engineers) fails e
          and (e.kind is :invalid | :forbidden | :signed_out
            or (e.kind is :not_found and is_missing)))
        == (expected is none)
      if step.move is :toggle_disabled and model.disabled.has(step.person) {
        engineers[step.person].client = signed_in(logins[step.person])
      }

      if expected is some(next) {
        entries.append(model.entries_for(step))
        model = copy next
      }

      if at == steps.size / 2 {
        kill()
        start([])
      }

      compare_register(model, lea)
      compare_spreadsheet(model, lea)
      compare_accounts(model, lea)
      compare_matrix(model, lea)
      compare_history(entries, lea)
      compare_edit_warnings(model, step.item, lea)
      if model.disabled.has(step.person) { continue }
      compare_desk(model, step.person, engineers[step.person])
      compare_preview(model, step.person, step.item, engineers[step.person])
    }
  })
}
