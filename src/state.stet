// The stored data, and the rules that every change to it has to pass. Each subject has a part in
// state/, with its rows and its lookups.
part state/people, state/tenders, state/bids, state/panels, state/firms, state/scores
part state/exclusions, state/awards, state/upgrades

import error
import json { Json }
import settings
import server/private_rows { Private }
import server/saved_state { Tx }
import server/store
import ./contest_rules
import ./debriefs { Debrief }
import ./offers { LotNumber, Offer }
import ./policy { Policy }
import ./terms { Mark, Terms }

pub type State {
  // By member id.
  pub people: store.Table<Text, Person, store.InMemory, PersonIndexes> = store.Table(),
  pub tenders: store.Table<Text, Tender, store.InMemory, TenderIndexes> = store.Table(),
  // By tender and supplier.
  pub bids: store.Table<(Text, Text), Private<Bid>> = store.Table(),
  // By tender and evaluator.
  pub panels: store.Table<(Text, Text), Seat> = store.Table(),
  pub firms: Firms = store.Table(),
  pub conflicts: Conflicts = store.Table(),
  // By tender, evaluator and supplier.
  pub scores: store.Table<(Text, Text, Text), Private<Scorecard>> = store.Table(),
  // By tender and supplier.
  pub exclusions: store.Table<(Text, Text), Exclusion> = store.Table(),
  // By tender.
  pub awards: store.Table<Text, Award> = store.Table(),
  // By tender and supplier. They're saved with the award, since later conflicts would change them.
  pub debriefs: store.Table<(Text, Text), Private<Debrief>> = store.Table(),
}

pub State is store.Tables

pub const database = saved_state.Database<State>.new()

pub State is saved_state.Stored {
  keeps_members = true

  fn rules(before: State, after: State, edit tx: Tx) {
    // A new table won't compile until it's listed here.
    State {
      people,
      tenders,
      bids,
      panels,
      firms,
      conflicts,
      scores,
      exclusions,
      awards,
      debriefs,
    } = after

    roles_are_fixed = people.all_changes(before.people, (_, was, now) => {
      was is none or (was?.name == now?.name and was?.role == now?.role)
    })

    kept_roles = tx.keeps_rule("a name or a role never changes", roles_are_fixed)
    proved require kept_roles

    officers_approve = tx.role >= officer_rank
      or people.all_changes(before.people, (_, was, now) => {
        (was?.may_bid == some(true)) == (now?.may_bid == some(true))
      })

    kept_approvals =
      tx.keeps_rule("only an officer approves or suspends a supplier", officers_approve)
    proved require kept_approvals

    administrators_vet = tx.role >= administrator_rank
      or people.all_changes(before.people, (_, was, now) => {
        (was?.may_be_seated == some(true)) == (now?.may_be_seated == some(true))
      })

    kept_vetting =
      tx.keeps_rule("only an administrator changes an evaluator's approval", administrators_vet)
    proved require kept_vetting

    terms_are_fixed = tenders.all_changes(before.tenders, (_, was, now) => {
      was is none or (was?.terms == now?.terms and was?.method == now?.method)
    })

    kept_terms = tx.keeps_rule("published terms never change", terms_are_fixed)
    proved require kept_terms

    minimum = settings.Given<Policy>.get().min_bidding_time
    rivals_have_time = tenders.all_changes(before.tenders, (_, was, now) => {
      was is not none
        or (now is some(tender)
          and tx.now < tender.terms.closes_at
          and tender.terms.closes_at - tx.now >= minimum)
    })

    kept_minimum = tx.keeps_rule("a new tender gives the minimum time to bid", rivals_have_time)
    proved require kept_minimum

    stages_are_in_order = tenders.all_changes(before.tenders, (_, was, now) => {
      match (was?.stage, now?.stage) {
        (none, some(:bidding)) | (some(:evaluating), some(:awarded)) => true
        (some(:bidding), some(:evaluating)) =>
          was is some(tender) and tender.terms.closes_at <= tx.now
        (old_stage, new_stage) => old_stage == new_stage
      }
    })

    kept_stages = tx.keeps_rule("a tender never closes early or reopens", stages_are_in_order)
    proved require kept_stages

    bids_are_own = bids.all_changes(before.bids, ((_, supplier), _, now) => {
      supplier == tx.user_id and (now is none or now?.owner == some(supplier))
    })

    kept_own_bids = tx.keeps_rule("only its supplier changes a bid", bids_are_own)
    proved require kept_own_bids

    bids_are_in_time = bids.all_changes(before.bids, ((id, _), _, _) => {
      before.tenders.get(id) is some(tender)
        and tender.stage is :bidding
        and tx.now < tender.terms.closes_at
    })

    kept_closing = tx.keeps_rule("no bid changes after closing", bids_are_in_time)
    proved require kept_closing

    bidders_are_approved = bids.all_changes(before.bids, ((_, supplier), _, now) => {
      now is none
        or (before.people.get(supplier) is some(person)
          and person.role is :supplier
          and person.may_bid)
    })

    kept_bidders =
      tx.keeps_rule("only an approved supplier lodges or revises a bid", bidders_are_approved)
    proved require kept_bidders

    // A seat that's already there was checked when it was added, and roles never change.
    panels_are_evaluators = panels.all_changes(before.panels, ((_, evaluator), was, _) => {
      was is not none or people.get(evaluator)?.role == some(:evaluator)
    })

    kept_panels = tx.keeps_rule("only an evaluator is seated on a panel", panels_are_evaluators)
    proved require kept_panels

    seats_are_approved = panels.all_changes(before.panels, ((_, evaluator), was, _) => {
      was is not none or before.people.get(evaluator)?.may_be_seated == some(true)
    })

    kept_seats = tx.keeps_rule("only an approved evaluator gets a new seat", seats_are_approved)
    proved require kept_seats

    officers_pick_panels = panels.all_changes(before.panels, ((id, _), _, now) => {
      (now == some(:declared) or tx.role >= officer_rank)
        and before.tenders.get(id)?.stage != some(:awarded)
    })

    kept_appointments =
      tx.keeps_rule("only an officer changes a panel, until the award", officers_pick_panels)
    proved require kept_appointments

    declarations_are_own = panels.all_changes(before.panels, ((id, evaluator), was, now) => {
      now != some(:declared)
        or (was is not none
          and evaluator == tx.user_id
          and before.tenders.get(id)?.stage == some(:evaluating))
    })

    kept_declarations =
      tx.keeps_rule("only its holder declares a seat, after closing", declarations_are_own)
    proved require kept_declarations

    administrators_link =
      tx.role >= administrator_rank or firms.all_changes(before.firms, (_, _, _) => false)
    kept_links = tx.keeps_rule("only an administrator links accounts", administrators_link)
    proved require kept_links

    // A link only carries over a conflict that they had with one of the firm's accounts.
    conflicts_are_own = conflicts.all_changes(before.conflicts, ((evaluator, firm), _, _) => {
      evaluator == tx.user_id
        or accounts_of(firms, firm).any(account => before.has_conflict(evaluator, account))
    })

    kept_own_conflicts = tx.keeps_rule("nobody declares another's conflict", conflicts_are_own)
    proved require kept_own_conflicts

    conflicts_last = conflicts.all_old_rows(before.conflicts, _ => false)
    kept_conflicts = tx.keeps_rule("a conflict is never withdrawn", conflicts_last)
    proved require kept_conflicts

    scores_are_fair = scores.all_changes(before.scores, ((id, evaluator, supplier), _, now) => {
      now is none
        or (evaluator == tx.user_id
          and now?.owner == some(evaluator)
          and before.panels.get((id, evaluator)) == some(:declared)
          and not after.has_conflict(evaluator, supplier))
    })

    kept_scores =
      tx.keeps_rule("a score comes from a panel member with no conflict", scores_are_fair)
    proved require kept_scores

    marks_last = scores.all_changes(before.scores, ((id, evaluator, _), _, now) => {
      now is not none or (before.panels.has((id, evaluator)) and not panels.has((id, evaluator)))
    })

    kept_marks = tx.keeps_rule("marks only go when their evaluator is dismissed", marks_last)
    proved require kept_marks

    marks_go_with_seat = panels.all_changes(before.panels, (seat, _, now) => {
      now is not none or scores.count_under(seat) == 0
    })

    kept_dismissals = tx.keeps_rule("a dismissed evaluator's marks all go", marks_go_with_seat)
    proved require kept_dismissals

    officers_exclude = exclusions.all_changes(before.exclusions, (_, _, now) => {
      tx.role >= officer_rank and (now is none or now?.excluded_by == some(tx.user_id))
    })

    kept_excluders =
      tx.keeps_rule("only an officer excludes or reinstates, in their own name", officers_exclude)
    proved require kept_excluders

    exclusions_are_in_time = exclusions.all_changes(before.exclusions, ((id, _), _, _) => {
      before.tenders.get(id)?.stage == some(:evaluating)
        and tenders.get(id)?.stage == some(:evaluating)
    })

    kept_exclusions =
      tx.keeps_rule("exclusions only change between closing and the award", exclusions_are_in_time)
    proved require kept_exclusions

    exclusions_are_published = exclusions.all_changes(before.exclusions, ((id, _), _, now) => {
      now is none or tenders.get(id)?.method == some(:turns_down_quotes)
    })

    kept_methods =
      tx.keeps_rule("a bid is only excluded if the method says so", exclusions_are_published)
    proved require kept_methods

    award_is_final = awards.all_old_rows(before.awards, _ => false)
      and awards.all_changes(before.awards, (id, _, _) => tenders.get(id)?.stage == some(:awarded))
      and debriefs.all_changes(
        before.debriefs,
        ((id, _), _, _) => awards.has(id) and not before.awards.has(id),
      )
      and scores.all_changes(
        before.scores,
        ((id, _, _), _, _) => before.tenders.get(id)?.stage != some(:awarded),
      )
    kept_awards = tx.keeps_rule("an award and its scores are final", award_is_final)
    proved require kept_awards

    awards_are_saved = tenders.all_changes(before.tenders, (id, _, now) => {
      now?.stage != some(:awarded) or awards.has(id)
    })

    kept_saved_awards = tx.keeps_rule("an awarded tender has its award", awards_are_saved)
    proved require kept_saved_awards

    officers_decide = tx.role >= officer_rank
      or (tenders.all_changes(before.tenders, (_, was, _) => was is not none)
        and awards.all_changes(before.awards, (_, _, _) => false))
    kept_officers = tx.keeps_rule("only an officer publishes or awards", officers_decide)
    proved require kept_officers

    // Checking these would take another search, or a look at every account, so they're only proved.
    if not tx.skips_proof {
      proved require contest_rules.has_right_awards(before, after)
      proved require contest_rules.keeps_firms(before, after)
      proved require contest_rules.keeps_conflicts(before, after)
    }
  }
}
