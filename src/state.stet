// The stored data, and the rules that every change to it has to pass. Each subject has a part in
// state/, with its rows, its lookups and its rules.
part state/people, state/tenders, state/bids, state/panels, state/firms, state/scores
part state/exclusions, state/awards, state/upgrades

import error
import json { Json }
import settings
import server/private_rows { Private }
import server/saved_state { Tx }
import server/store
import ./contest_rules
import ./debriefs { Debrief }
import ./firm_rules
import ./offers { LotNumber, Offer }
import ./policy { Policy }
import ./terms { Mark, Terms }

pub type State {
  // By member id.
  pub people: store.Table<Text, Person, store.InMemory, PersonIndexes> = store.Table(),
  pub tenders: store.Table<Text, Tender, store.InMemory, TenderIndexes> = store.Table(),
  // By tender and supplier.
  pub bids: store.Table<(Text, Text), Private<Bid>> = store.Table(),
  // By tender and evaluator.
  pub panels: store.Table<(Text, Text), Seat> = store.Table(),
  pub firms: Firms = store.Table(),
  pub conflicts: Conflicts = store.Table(),
  // By tender, evaluator and supplier.
  pub scores: store.Table<(Text, Text, Text), Private<Scorecard>> = store.Table(),
  // By tender and supplier.
  pub exclusions: store.Table<(Text, Text), Exclusion> = store.Table(),
  // By tender.
  pub awards: store.Table<Text, Award> = store.Table(),
  // By tender and supplier. They're saved with the award, since later conflicts would change them.
  pub debriefs: store.Table<(Text, Text), Private<Debrief>> = store.Table(),
}

pub State is store.Tables

pub const database = saved_state.Database<State>.new()

pub State is saved_state.Stored {
  keeps_members = true

  fn rules(before: State, after: State, edit tx: Tx) {
    // A new table won't compile until it's listed here, as a reminder to guard it.
    State {
      people: _,
      tenders: _,
      bids: _,
      panels: _,
      firms: _,
      conflicts: _,
      scores: _,
      exclusions: _,
      awards: _,
      debriefs: _,
    } = after

    guard_people(before, after, edit tx)
    guard_tenders(before, after, edit tx)
    guard_bids(before, after, edit tx)
    guard_panels(before, after, edit tx)
    guard_firms(before, after, edit tx)
    guard_scores(before, after, edit tx)
    guard_exclusions(before, after, edit tx)
    guard_awards(before, after, edit tx)

    // Checking these would take another search, or a look at every account, so they're only proved.
    if not tx.skips_proof {
      proved require contest_rules.has_right_awards(before, after)
      proved require firm_rules.keeps_firms(before, after)
      proved require firm_rules.keeps_conflicts(before, after)
    }
  }
}
