// What the server saves. The tables are private to this module and its parts, so every other
// module gets its rows from access.stet, and every change has to pass `State.rules`, below.
part access  // who may see the rows

part roster   // people and invitees
part names    // when two names are the same
part catalog  // items
part logbook  // adding to the history

part independence  // who can review an item
part contributing  // what signing on does
part verification  // which verdicts count, and an item's status
part outdating     // how revisions and rounds end a verdict

part rules       // what each rule tests
part harms       // what no change may ever do
part invariants  // what's true of all the rows
part batches     // what any number of a lead's forms do, as in an import

import calls
import unicode
import server/backend { User }
import server/members
import server/saved_state { Tx }
import server/store
import ./records { Action, Baseline, Event, Item, Lapse, Origin, Person, Review, Verdict }
import ./roles { Role }

pub type State {
  people: store.Table<Text, Person> = store.Table(),  // by account id
  items: store.Table<Text, Item, store.InMemory, ItemIndexes> = store.Table(),  // by code
  reviews: store.Table<(Text, Int), Review> = store.Table(),  // by code, and then in order
  history: store.Table<(Text, Int), Event, store.InMemory, EventIndexes> = store.Table(),
}

pub State is store.Tables

pub data ItemIndexes { source: store.Index<Text> }

pub ItemIndexes is store.Indexes<Text, Item> {
  fn add_keys(edit self, _code: Text, item: Item) {
    if item.source is some(source) { @source.add(source) }
  }
}

pub data EventIndexes { number: store.Index<Int> }

pub EventIndexes is store.Indexes<(Text, Int), Event> {
  fn add_keys(edit self, _key: (Text, Int), event: Event) { @number.add(event.number) }
}

pub const database = saved_state.Database<State>.new()

// Users sign in with an email address that they've shown is theirs. Their session is in a cookie.
pub const store_options: saved_state.Options = saved_state.Options {
  members: members.Options {
    token_transport: :cookie,
    names: :confirmed_emails,
    top_role: Role.admin.rank(),  // So that an admin who leaves can be disabled by another.
  },
}

pub State is saved_state.Stored {
  keeps_members = true
  keeps_jobs = true
  staff_role = Role.lead.rank()  // The lowest rank for an export that takes `Staff`.

  // A change that breaks one of these saves nothing, and each `proved require` shows that no
  // mutation ever does.
  fn rules(before: State, after: State, edit tx: Tx) {
    // A new table won't compile until it's listed here, as a reminder to give it rules.
    State { people: _, items: _, reviews: _, history: _ } = after

    is_lead = tx.role >= Role.lead.rank()

    is_own_record = after.people.all_changes(before.people, (id, _, _) => id == tx.user_id)
    kept_own_record =
      tx.keeps_rule("only a lead changes someone else's record", is_lead or is_own_record)
    proved require kept_own_record

    kept_people = tx.keeps_rule(
      "someone who has joined stays on record, under the same name",
      people_stay(before, after),
    )
    proved require kept_people

    kept_names =
      tx.keeps_rule("nobody is given a name that someone has", new_names_are_free(before, after))
    proved require kept_names

    kept_accounts = tx.keeps_rule(
      "only a lead disables or enables someone",
      is_lead or same_people_are_disabled(before, after),
    )
    proved require kept_accounts

    kept_senders = tx.keeps_rule(
      "an invitation names whoever sent it",
      invitations_name_their_sender(tx.user_id, before, after),
    )
    proved require kept_senders

    kept_invitations = tx.keeps_rule(
      "disabling someone leaves none of their invitations waiting",
      leavers_have_no_invitees(before, after),
    )
    proved require kept_invitations

    kept_listing =
      tx.keeps_rule("only a lead changes what's listed", is_lead or is_same_listing(before, after))
    proved require kept_listing

    kept_place =
      tx.keeps_rule("an item's kind and source never change", items_stay_put(before, after))
    proved require kept_place

    kept_sources = tx.keeps_rule(
      "a new item derives only from another that's in use",
      new_sources_are_in_use(before, after),
    )
    proved require kept_sources

    kept_retirements = tx.keeps_rule(
      "an item is retired only after those derived from it",
      derived_items_retire_first(before, after),
    )
    proved require kept_retirements

    kept_reinstatements = tx.keeps_rule(
      "an item is reinstated only after its source",
      sources_are_reinstated_first(before, after),
    )
    proved require kept_reinstatements

    kept_contributors = tx.keeps_rule("signing on is permanent", contributors_stay(before, after))
    proved require kept_contributors

    kept_own_name = tx.keeps_rule(
      "nobody signs on in someone else's name",
      only_signs_on(tx.user_id, before, after),
    )
    proved require kept_own_name

    kept_reviewer =
      tx.keeps_rule("an item keeps an independent reviewer", items_keep_a_reviewer(before, after))
    proved require kept_reviewer

    kept_qualified = tx.keeps_rule(
      "only someone who can sign in is newly qualified",
      only_qualifies_active(before, after),
    )
    proved require kept_qualified

    kept_built_in = tx.keeps_rule(
      "a built-in account isn't newly qualified, and doesn't sign on",
      built_in_takes_no_part(before, after),
    )
    proved require kept_built_in

    kept_derived = tx.keeps_rule(
      "signing on leaves each derived item a reviewer",
      derived_items_keep_a_reviewer(before, after),
    )
    proved require kept_derived

    kept_independence = tx.keeps_rule(
      "a verdict is an independent reviewer's own, and never changes",
      only_adds_own_verdicts(tx.user_id, before, after),
    )
    proved require kept_independence

    kept_baselines = tx.keeps_rule(
      "a verdict is about the current revisions",
      new_verdicts_are_current(before, after),
    )
    proved require kept_baselines

    kept_reasons = tx.keeps_rule(
      "a request for changes says what to change",
      objections_have_reasons(before, after),
    )
    proved require kept_reasons

    kept_history = tx.keeps_rule(
      "the history only gains the caller's own entries",
      only_adds_own_events(tx.user_id, before, after),
    )
    proved require kept_history

    kept_order = tx.keeps_rule(
      "no verdict or entry is backdated",
      verdicts_go_last(tx.now, before, after) and events_go_last(tx.now, before, after),
    )
    proved require kept_order

    kept_record = tx.keeps_rule(
      "every change to an item is in the history",
      changes_are_recorded(before, after),
    )
    proved require kept_record

    kept_revisions = tx.keeps_rule(
      "only a contributor issues a new revision",
      only_revises_own(tx.user_id, before, after),
    )
    proved require kept_revisions

    kept_approvals = tx.keeps_rule(
      "approvals go out of date only by signing on, an edit, a revision or reinstating",
      only_outdates_with_cause(tx.user_id, before, after),
    )
    proved require kept_approvals

    kept_items = tx.keeps_rule(
      "a used item isn't removed, and a retired one is only reinstated",
      records_are_kept(before, after),
    )
    proved require kept_items

    kept_bars = tx.keeps_rule(
      "an item isn't removed once anyone has signed on to its source",
      barred_items_stay(before, after),
    )
    proved require kept_bars

    // These are the harms that the rules are there to prevent. They're about every row, and never
    // run.
    if not tx.skips_proof {
      proved require only_disabling_strands_an_item(before, after)
      proved require no_bar_is_lifted(before, after)
      proved require no_item_loses_its_source(before, after)
      proved require if before.is_valid() { no_verdict_is_revived(before, after) }
      proved require if before.is_valid() { only_an_approval_verifies(before, after) }
      proved require if before.is_valid() { no_approval_outlives_an_edit(before, after) }
      proved require if before.is_valid() { no_approval_outlives_a_revision(before, after) }
      proved require if before.is_valid() { no_objection_is_lost(before, after) }
      proved require if before.is_valid() { retired_items_keep_their_verdicts(before, after) }
      proved require if before.is_valid() { reinstating_evades_no_review(before, after) }
      proved require if before.is_valid() { reinstating_changes_no_other_item(before, after) }
    }
  }

  // A new release starts by testing all the rows, as a change from an empty register. From there
  // on, it's proved that every change keeps them valid.
  fn invariants(before: State, after: State, edit checks: saved_state.Checks) {
    are_valid = before.items.size() > 0 or after.has_valid_rows()
    checks.guard_rule("the saved rows are valid", are_valid)

    // The prover doesn't get `are_valid` from `have_passed` at a start, so it's named as well.
    proved require if before.is_valid() and are_valid and checks.have_passed() { after.is_valid() }
  }
}
