// Compares the server with a plain model of NOTES.md, over runs of random steps. The server works
// out which verdicts count when it's asked, while the model throws each away when it stops
// counting.
import random
import server/scenarios
import ./account
import ./crew { Actor, crew }
import ./main { play }
import ./people
import ./register

const names: List<Text> = ["Anne", "Bruno", "Chloé"]
const codes: List<Text> = ["A", "B", "C", "D"]
const sources: List<Int?> = [none, 0, 1, 1]

type Move = sign_on | approve | object | revise | toggle_qualified | toggle_disabled
data Step { move: Move, person: Int, item: Int }

// Each pair is a person and an item.
data Model {
  qualified: List<(Int, Int)> = [],
  wrote: List<(Int, Int)> = [],
  approves: Map<(Int, Int), Bool> = Map(),
  disabled: Int? = none,
}

fn is_within(item: Int, other: Int) -> Bool { item == other or sources[item] == other }

fn Model.independent(self, item: Int) -> List<Int> {
  [0, 1, 2].filter(person => {
    @qualified.has((person, item))
      and @disabled != person
      and not @wrote.any(((author, written)) => author == person and is_within(item, written))
  })
}

// Returns none if the step has to be refused.
fn Model.after(self, step: Step) -> Model? {
  Step { move, person, item } = step
  var next = copy self
  if @disabled == person and move is :sign_on | :approve | :object | :revise { return none }
  match move {
    :sign_on => {
      if @wrote.has((person, item)) { return next }
      next.wrote.push((person, item))
      next.approves.retain((key, _) => key.0 != person or not is_within(key.1, item))
      if [0, 1, 2, 3].any(other => is_within(other, item) and next.independent(other).is_empty()) {
        return none
      }
    }
    :approve | :object => {
      if not @independent(item).has(person) { return none }
      next.approves[(person, item)] = move is :approve
    }
    :revise => {
      if not @wrote.has((person, item)) { return none }
      next.approves.retain((key, _) => not is_within(key.1, item))
    }
    :toggle_qualified => {
      if @disabled == person and not @qualified.has((person, item)) { return none }
      next.qualified.retain(pair => pair != (person, item))
      if not @qualified.has((person, item)) { next.qualified.push((person, item)) }
      if next.independent(item).is_empty() { return none }
    }
    :toggle_disabled => next.disabled = if @disabled is none { person } else { none }
  }

  next
}

fn Model.status(self, item: Int) -> Str {
  if @approves.any((key, approves) => key.1 == item and not approves) { return "changes_requested" }
  if @approves.any((key, _) => key.1 == item) { "verified" } else { "awaiting_review" }
}

fn send(step: Step, model: Model, lead: Actor, engineers: [Actor]) {
  (actor, code) = (engineers[step.person], codes[step.item])
  match step.move {
    :sign_on => actor.sign_on(code)
    :approve => actor.approve(code)
    :object => actor.object(code)
    :revise => actor.revise(code)
    :toggle_qualified => {
      chosen = [0, 1, 2].filter(it => model.qualified.has((it, step.item)) != (it == step.person))
      lead.qualify(code, chosen.map(it => engineers[it]))
    }
    :toggle_disabled => {
      id = engineers[model.disabled else step.person].id
      lead.client.send(Server.people.set_disabled(id, model.disabled is none))
    }
  }
}

test "the server accepts, refuses and shows just what the model does" with scenarios {
  set_time_limit(5m)
  var rng = random.new(each(1, 2, 3, 4, 5, 6))
  play(() => {
    (lea, anne, bruno, chloe) = crew()
    var engineers = [anne, bruno, chloe], model = Model {}
    for item, code in codes {
      lea.list(code, engineers, source: sources[item].map(source => codes[source]))
      for person in 0..3 { model.qualified.push((person, item)) }
    }

    for _ in 0..80 {
      step = Step { move: Move.all[rng.below(6)], person: rng.below(3), item: rng.below(4) }
      expected = model.after(step)
      expect (send(step, model, lea, engineers) fails e
          and e.kind is :invalid | :forbidden | :signed_out)
        == (expected is none)
      if step.move is :toggle_disabled and model.disabled is some(back) {
        engineers[back].client = account.signed_in(["anne", "bruno", "chloe"][back])
      }

      if expected is some(next) { model = copy next }
      for item, shown in lea.client.send(Server.register.list()) {
        expect shown.independent == model.independent(item).map(person => names[person])
        expect shown.status.name == model.status(item)
      }
    }
  })
}
