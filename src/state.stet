// What the server saves. The tables are private to this module and its parts, so every other
// module gets its rows from access.stet, and every change has to pass `State.rules`, below.
part access  // who may see the rows

part roster   // people and invitees
part names    // when two names are the same
part catalog  // items
part logbook  // adding to the history

part independence  // who can review an item
part contributing  // what signing on does
part verification  // which verdicts count, and an item's status
part outdating     // how revisions and rounds end a verdict

part rules       // what each rule tests
part harms       // what no change may ever do
part invariants  // what's true of all the rows
part batches     // what any number of a lead's forms do, as in an import

import calls
import unicode
import server/backend { User }
import server/members
import server/saved_state { Tx }
import server/store
import ./records { Action, Baseline, Event, Item, Lapse, Origin, Person, Review, Verdict }
import ./roles { Role }

pub type State {
  people: store.Table<Text, Person> = store.Table(),  // by account id
  items: store.Table<Text, Item, store.InMemory, ItemIndexes> = store.Table(),  // by code
  reviews: store.Table<(Text, Int), Review> = store.Table(),  // by code, and then in order
  history: store.Table<(Text, Int), Event, store.InMemory, EventIndexes> = store.Table(),
}

pub State is store.Tables

pub data ItemIndexes { source: store.Index<Text> }

pub ItemIndexes is store.Indexes<Text, Item> {
  fn add_keys(edit self, _code: Text, item: Item) {
    if item.source is some(source) { @source.add(source) }
  }
}

pub data EventIndexes { number: store.Index<Int> }

pub EventIndexes is store.Indexes<(Text, Int), Event> {
  fn add_keys(edit self, _key: (Text, Int), event: Event) { @number.add(event.number) }
}

pub const database = saved_state.Database<State>.new()

// Users sign in with an email address that they've shown is theirs. Their session is in a cookie.
pub const store_options: saved_state.Options = saved_state.Options {
  members: members.Options {
    token_transport: :cookie,
    names: :confirmed_emails,
    top_role: Role.admin.rank(),  // So that an admin who leaves can be disabled by another.
  },
}

pub State is saved_state.Stored {
  keeps_members = true
  keeps_jobs = true
  staff_role = Role.lead.rank()  // The lowest rank for an export that takes `Staff`.

  // A change that breaks one of these saves nothing, and each `proved require` shows that no
  // mutation ever does. rules.stet has what each one tests, in the same order.
  //
  // The numbers are those in NOTES.md, and `grep -iw "rule 9" src/*` finds a rule's checks. Some
  // have checks outside this function:
  // - Rule 1 is in access.tests.
  // - Rule 2 goes on in people.stet, for demoting, and in invitations.tests, for the links.
  // - Rule 12 begins at `State.force`, in verification.stet.
  // - Rule 18 and rule 19 are claims of `confirm`, in importing.stet.
  // - Rule 20 is in importing.tests and model.tests.
  fn rules(before: State, after: State, edit tx: Tx) {
    // A new table won't compile until it's listed here, as a reminder to give it rules.
    State { people: _, items: _, reviews: _, history: _ } = after

    is_lead = tx.role >= Role.lead.rank()

    // ## People

    only_leads_change_others = tx.keeps_rule(
      "only a lead changes someone else's record",
      is_lead or only_changes_own_record(tx.user_id, before, after),
    )
    proved require only_leads_change_others

    joined_people_stay = tx.keeps_rule(
      "someone who has joined stays on record, under the same name",
      people_stay(before, after),
    )
    proved require joined_people_stay

    no_name_is_taken_twice =
      tx.keeps_rule("nobody is given a name that someone has", new_names_are_free(before, after))
    proved require no_name_is_taken_twice

    only_leads_disable = tx.keeps_rule(
      "only a lead disables or enables someone",
      is_lead or same_people_are_disabled(before, after),
    )
    proved require only_leads_disable

    // Rule 2.
    senders_are_recorded = tx.keeps_rule(
      "an invitation names whoever sent it",
      invitations_name_their_sender(tx.user_id, before, after),
    )
    proved require senders_are_recorded

    // Rule 2.
    disabling_ends_invitations = tx.keeps_rule(
      "disabling someone leaves none of their invitations waiting",
      leavers_have_no_invitees(before, after),
    )
    proved require disabling_ends_invitations

    // ## Listing items

    // Rule 4.
    only_leads_list =
      tx.keeps_rule("only a lead changes what's listed", is_lead or is_same_listing(before, after))
    proved require only_leads_list

    // Rule 9.
    kind_and_source_are_fixed =
      tx.keeps_rule("an item's kind and source never change", items_stay_put(before, after))
    proved require kind_and_source_are_fixed

    // Rule 5.
    new_items_have_live_sources = tx.keeps_rule(
      "a new item derives only from another that's in use",
      new_sources_are_in_use(before, after),
    )
    proved require new_items_have_live_sources

    // ## Signing on, and keeping a reviewer

    // Rule 9.
    signing_on_is_permanent =
      tx.keeps_rule("signing on is permanent", contributors_stay(before, after))
    proved require signing_on_is_permanent

    // Rule 8.
    sign_ons_are_own = tx.keeps_rule(
      "nobody signs on in someone else's name",
      only_signs_on(tx.user_id, before, after),
    )
    proved require sign_ons_are_own

    // Rule 10.
    a_reviewer_is_left =
      tx.keeps_rule("an item keeps an independent reviewer", items_keep_a_reviewer(before, after))
    proved require a_reviewer_is_left

    // Rule 10.
    a_reviewer_is_left_for_derived = tx.keeps_rule(
      "signing on leaves each derived item a reviewer",
      derived_items_keep_a_reviewer(before, after),
    )
    proved require a_reviewer_is_left_for_derived

    new_reviewers_can_sign_in = tx.keeps_rule(
      "only someone who can sign in is newly qualified",
      only_qualifies_active(before, after),
    )
    proved require new_reviewers_can_sign_in

    // Rule 3.
    built_in_accounts_stay_out = tx.keeps_rule(
      "a built-in account isn't newly qualified, and doesn't sign on",
      built_in_takes_no_part(before, after),
    )
    proved require built_in_accounts_stay_out

    // ## Retiring and removing items

    // Rule 5.
    sources_retire_last = tx.keeps_rule(
      "an item is retired only after those derived from it",
      derived_items_retire_first(before, after),
    )
    proved require sources_retire_last

    // Rule 5.
    sources_come_back_first = tx.keeps_rule(
      "an item is reinstated only after its source",
      sources_are_reinstated_first(before, after),
    )
    proved require sources_come_back_first

    retired_items_are_frozen = tx.keeps_rule(
      "a retired item changes only by being reinstated",
      retired_items_are_only_reinstated(before, after),
    )
    proved require retired_items_are_frozen

    // Rule 6.
    no_used_item_is_removed =
      tx.keeps_rule("a used item isn't removed", used_items_stay(before, after))
    proved require no_used_item_is_removed

    // Rule 9.
    no_barred_item_is_removed = tx.keeps_rule(
      "an item isn't removed once anyone has signed on to its source",
      barred_items_stay(before, after),
    )
    proved require no_barred_item_is_removed

    // ## Verdicts

    // Rule 8, rule 11 and rule 17.
    verdicts_are_own_and_final = tx.keeps_rule(
      "a verdict is an independent reviewer's own, and never changes",
      only_adds_own_verdicts(tx.user_id, before, after),
    )
    proved require verdicts_are_own_and_final

    verdicts_name_latest_revisions = tx.keeps_rule(
      "a verdict is about the current revisions",
      new_verdicts_are_current(before, after),
    )
    proved require verdicts_name_latest_revisions

    requests_have_comments = tx.keeps_rule(
      "a request for changes says what to change",
      objections_have_reasons(before, after),
    )
    proved require requests_have_comments

    no_verdict_is_backdated =
      tx.keeps_rule("no verdict is backdated", verdicts_go_last(tx.now, before, after))
    proved require no_verdict_is_backdated

    // Rule 13.
    only_contributors_revise = tx.keeps_rule(
      "only a contributor issues a new revision",
      only_revises_own(tx.user_id, before, after),
    )
    proved require only_contributors_revise

    new_rounds_have_causes = tx.keeps_rule(
      "approvals go out of date only by signing on, an edit, a revision or reinstating",
      only_outdates_with_cause(tx.user_id, before, after),
    )
    proved require new_rounds_have_causes

    // ## The history

    // Rule 17.
    entries_are_own_and_final = tx.keeps_rule(
      "the history only gains the caller's own entries",
      only_adds_own_events(tx.user_id, before, after),
    )
    proved require entries_are_own_and_final

    no_entry_is_backdated =
      tx.keeps_rule("no entry is backdated", events_go_last(tx.now, before, after))
    proved require no_entry_is_backdated

    // Rule 17.
    every_change_is_logged = tx.keeps_rule(
      "every change to an item is in the history",
      changes_are_recorded(before, after),
    )
    proved require every_change_is_logged

    // ## Harms

    // These are what the rules are there to prevent, from harms.stet. They're about every row, and
    // never run.
    if not tx.skips_proof {
      // Rule 10.
      proved require only_disabling_strands_an_item(before, after)

      // Rule 9 and rule 12.
      proved require no_bar_is_lifted(before, after)

      proved require if before.is_valid() { no_verdict_is_revived(before, after) }

      // Rule 14.
      proved require if before.is_valid() { only_an_approval_verifies(before, after) }

      // Rule 15.
      proved require if before.is_valid() { no_approval_outlives_an_edit(before, after) }

      proved require if before.is_valid() { no_approval_outlives_a_revision(before, after) }

      // Rule 16.
      proved require if before.is_valid() { no_objection_is_lost(before, after) }

      proved require if before.is_valid() { retired_items_keep_their_verdicts(before, after) }

      // Rule 5.
      proved require no_item_loses_its_source(before, after)

      proved require if before.is_valid() { reinstating_evades_no_review(before, after) }

      // Rule 7.
      proved require if before.is_valid() { reinstating_changes_no_other_item(before, after) }
    }
  }

  // A new release starts by testing all the rows, as a change from an empty register. From there
  // on, it's proved that every change keeps them valid.
  fn invariants(before: State, after: State, edit checks: saved_state.Checks) {
    are_valid = before.items.size() > 0 or after.has_valid_rows()
    checks.guard_rule("the saved rows are valid", are_valid)

    // The prover doesn't get `are_valid` from `have_passed` at a start, so it's named as well.
    proved require if before.is_valid() and are_valid and checks.have_passed() { after.is_valid() }
  }
}
