// Compares the server with a plain model of NOTES.md, over runs of random steps. The server works
// out which verdicts count when it's asked, while the model throws each away when it stops
// counting.
import random
import server/scenarios
import ./account
import ./crew { Actor, crew }
import ./main { play }
import ./people
import ./register

// The model knows people and items by their places in these lists.
const names: List<Text> = ["Anne", "Bruno", "Chloé"]
const logins: List<Text> = ["anne", "bruno", "chloe"]
const codes: List<Text> = ["A", "B", "C", "D", "E", "F", "G", "H"]

// `share` is how often a run makes the move, compared with the others.
table Move         | share: Size | is_by_lead: Bool {
  list             | 3           | true
  retire           | 1           | true
  remove           | 2           | true
  toggle_qualified | 4           | true
  toggle_disabled  | 3           | true
  sign_on          | 4           | false
  approve          | 4           | false
  object           | 4           | false
  revise           | 4           | false
}

// `source` and `qualified` are for listing an item.
data Step { move: Move, person: Int, item: Int, source: Int? = none, qualified: List<Int> = [] }

// `verdicts` has those that count, newest first: who gave each, and whether it approves.
data ModelItem {
  source: Int?,
  qualified: List<Int>,
  authors: List<Int> = [],
  verdicts: List<(Int, Bool)> = [],
  was_reviewed: Bool = false,
  is_retired: Bool = false,
}

data Model { items: Map<Int, ModelItem> = Map(), disabled: List<Int> = [] }

// ## The model

fn people_where(test: fn(Int) -> Bool) -> List<Int> { [0, 1, 2].filter(test) }

fn toggled(people: [Int], person: Int) -> List<Int> {
  people_where(it => people.has(it) != (it == person))
}

fn Model.listed(self) -> List<Int> { @items.keys().sorted() }

fn Model.derived(self, item: Int) -> List<Int> {
  @listed().filter(other => @items[other].source == item)
}

fn Model.with_derived(self, item: Int) -> List<Int> { [item] + @derived(item) }

fn Model.source_authors(self, item: Int) -> List<Int> {
  @items[item].source.map(source => @items[source].authors) else []
}

fn Model.independent(self, item: Int) -> List<Int> {
  people_where(person => {
    @items[item].qualified.has(person)
      and not @disabled.has(person)
      and not @items[item].authors.has(person)
      and not @source_authors(item).has(person)
  })
}

fn Model.is_in_use(self, item: Int) -> Bool { @items.get(item)?.is_retired == false }

fn Model.is_stranded(self, item: Int) -> Bool { @is_in_use(item) and @independent(item).is_empty() }

// Returns none if the step has to be refused.
fn Model.after(self, step: Step) -> Model? {
  Step { move, person, item, source, qualified } = step
  if @disabled.has(person) and not move.is_by_lead { return none }
  if move is not :list | :toggle_disabled and not @is_in_use(item) { return none }

  var next = copy self
  match move {
    :list => {
      if @items.has(item) or qualified.any(it => @disabled.has(it)) { return none }
      if source is some(other) and not @is_in_use(other) { return none }
      next.items[item] = ModelItem { source, qualified }
      if next.is_stranded(item) { return none }
    }
    :retire => {
      if @derived(item).any(other => @is_in_use(other)) { return none }
      next.items[item].is_retired = true
    }
    :remove => {
      if @items[item].was_reviewed or not @items[item].authors.is_empty() { return none }
      if not @derived(item).is_empty() { return none }
      next.items.retain((other, _) => other != item)
    }
    :toggle_qualified => {
      if @disabled.has(person) and not @items[item].qualified.has(person) { return none }
      next.items[item].qualified = toggled(@items[item].qualified, person)
      if next.is_stranded(item) { return none }
    }
    :toggle_disabled => next.disabled = toggled(@disabled, person)
    :sign_on => {
      if @items[item].authors.has(person) { return next }
      next.items[item].authors = toggled(@items[item].authors, person)
      for other in @with_derived(item) {
        if next.is_stranded(other) { return none }
        next.items[other].verdicts.retain(verdict => verdict.0 != person)
      }
    }
    :approve | :object => {
      if not @independent(item).has(person) { return none }
      next.items[item].verdicts.retain(verdict => verdict.0 != person)
      next.items[item].verdicts.insert(0, (person, move is :approve))
      next.items[item].was_reviewed = true
    }
    :revise => {
      if not @items[item].authors.has(person) { return none }
      for other in @with_derived(item) { next.items[other].verdicts.clear() }
    }
  }

  next
}

fn Model.status(self, item: Int) -> Str {
  ModelItem { verdicts, is_retired, .. } = @items[item]
  if is_retired { return "Retired" }
  if verdicts.any(((_, approves)) => not approves) { return "Changes requested" }
  if verdicts.is_empty() { "Awaiting review" } else { "Verified" }
}

fn Model.warning(self, item: Int) -> Str {
  if not @is_in_use(item) { return "Not needed" }
  ["Nobody left", "One left", "Several", "Several"][@independent(item).size]
}

// ## The runs

const seeds: List<u64> = [1, 2, 3, 4, 5, 6]

// A run starts with a chain of three items and a sibling, so that there's something to act on.
fn steps_from(seed: u64) -> List<Step> {
  sources: List<Int?> = [none, 0, 1, 1]
  var steps = List.filled_by(sources.size, item => {
    Step { move: :list, person: 0, item, source: sources[item], qualified: [0, 1, 2] }
  })

  var rng = random.new(seed), model = Model {}
  for step in steps {
    model = model.after(step) else panic("the first items are valid")
  }

  moves = Move.all.flat_map(move => List.filled(move.share, move))
  for _ in 0..150 {
    // Most steps that are drawn blindly are refused, so every other one gets more tries.
    move = moves[rng.below(moves.size)]
    tries =
      List.filled_by(if steps.size % 2 == 0 { 10 } else { 1 }, _ => draw(edit rng, move, model))
    step = tries.first_where(it => model.after(it) is not none) else tries[0]
    if model.after(step) is some(next) { model = copy next }
    steps.push(step)
  }

  steps
}

fn draw(edit rng: random.Rng, move: Move, model: Model) -> Step {
  var person = rng.below(names.size)

  // Someone who is disabled usually comes back next, or they would be away for half of the run.
  if move is :toggle_disabled and rng.below(4) > 0 { person = model.disabled.first() else person }
  Step {
    move,
    person,
    item: draw_item(edit rng, model, in_use: move is not :list),
    source: if rng.below(4) > 0 { draw_item(edit rng, model, in_use: true) } else { none },
    qualified: people_where(_ => rng.below(4) > 0),
  }
}

// One time in five, it's any item at all.
fn draw_item(edit rng: random.Rng, model: Model, in_use: Bool) -> Int {
  fitting = List.filled_by(codes.size, item => item).filter(item => model.is_in_use(item) == in_use)
  if fitting.is_empty() or rng.below(5) == 0 { return rng.below(codes.size) }
  fitting[rng.below(fitting.size)]
}

test "the runs have every move accepted and refused, and reach every status and warning" {
  var model = Model {}, reached = Set<Text>()
  for seed in seeds {
    model = Model {}
    for step in steps_from(seed) {
      next = model.after(step)
      if next is some(accepted) { model = copy accepted }
      reached.add("{step.move.name} {if next is none { "refused" } else { "accepted" }}")
      for item in model.listed() { reached.add("{model.status(item)}, {model.warning(item)}") }
    }
  }

  for move in Move.all {
    expect reached.has("{move.name} accepted")
    expect reached.has("{move.name} refused") == (move is not :toggle_disabled)
  }

  expect reached.has("Retired, Not needed")
  for status in ["Awaiting review", "Changes requested", "Verified"] {
    for warning in ["Nobody left", "One left", "Several"] {
      expect reached.has("{status}, {warning}")
    }
  }
}

// ## The comparison

fn named(people: [Int]) -> List<Text> { people.map(person => names[person]) }

fn send(step: Step, model: Model, lead: Actor, engineers: [Actor]) {
  (actor, code) = (engineers[step.person], codes[step.item])
  match step.move {
    :list => {
      lead.list(code, step.qualified.map(it => engineers[it]), step.source.map(it => codes[it]))
    }
    :retire => lead.retire(code)
    :remove => lead.remove(code)
    :toggle_qualified => {
      chosen = toggled(model.items.get(step.item)?.qualified else [], step.person)
      lead.qualify(code, chosen.map(it => engineers[it]))
    }
    :toggle_disabled => {
      lead.client.send(Server.people.set_disabled(actor.id, not model.disabled.has(step.person)))
    }
    :sign_on => actor.sign_on(code)
    :approve => actor.approve(code)
    :object => actor.object(code)
    :revise => actor.revise(code)
  }
}

fn compare_register(model: Model, lead: Actor) {
  summaries = lead.client.send(Server.register.list())
  expect summaries.map(summary => summary.code) == model.listed().map(item => codes[item])
  for at, item in model.listed() {
    shown = summaries[at]
    expect shown.source == model.items[item].source.map(source => codes[source])
    expect shown.contributors == named(model.items[item].authors)
    expect shown.independent == named(model.independent(item))
    expect shown.cover.label == model.warning(item)
    expect shown.status.label == model.status(item)
  }
}

test "the server accepts, refuses and shows just what the model does" with scenarios {
  set_time_limit(5m)
  steps = steps_from(seeds[each(0..seeds.size)])
  play(() => {
    (lea, anne, bruno, chloe) = crew()
    var engineers = [anne, bruno, chloe], model = Model {}
    for step in steps {
      expected = model.after(step)
      needed = if step.move is :list { step.source } else { step.item }
      is_missing = needed is some(item) and not model.items.has(item)
      expect (send(step, model, lea, engineers) fails e
          and (e.kind is :invalid | :forbidden | :signed_out
            or (e.kind is :not_found and is_missing)))
        == (expected is none)
      if step.move is :toggle_disabled and model.disabled.has(step.person) {
        engineers[step.person].client = account.signed_in(logins[step.person])
      }

      if expected is some(next) { model = copy next }
      compare_register(model, lea)
    }
  })
}
