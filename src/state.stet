// The stored data, and the rules that every change to it has to pass.
import error
import json { Json }
import settings
import server/private_rows { Private }
import server/saved_state { Tx }
import server/store
import ./contest_rules
import ./debriefs { Debrief }
import ./offers { LotNumber, Offer }
import ./terms { Mark, Terms }

// What an account is for. It never changes, so nobody can bid with an account and later judge
// with it. An officer has no powers until the administrator approves them.
pub type Role = supplier | evaluator | officer

// Ranks are the sign-in library's roles. Everyone who joins starts at 0. The first administrator
// has `administrator_rank`, and each later one has a higher rank.
pub const officer_rank = 1
pub const administrator_rank = 2

pub data Person {
  name: Text,
  role: Role,
  // A supplier may bid from when an officer approves it until one suspends it.
  may_bid: Bool = false,
  // An evaluator may be given a new seat while an administrator's approval of them stands.
  may_be_seated: Bool = false,
  // The order of joining. Member ids follow the clock, which may be set back, so they only settle
  // the order of those who were saved without a position.
  position: Int = 0,
}

// Evaluators who joined before they needed approval all count as approved.
pub Person is store.Row {
  version = 3
  fn upgrade(take old: PersonV2) -> Person {
    Person {
      name: old.name,
      role: old.role,
      may_bid: old.may_bid,
      may_be_seated: old.role is :evaluator,
      position: old.position,
    }
  }
}

data PersonV2 { name: Text, role: Role, may_bid: Bool = false, position: Int = 0 }

// So do suppliers who joined before they needed it.
pub PersonV2 is store.Row {
  version = 2
  fn upgrade(take old: PersonV1) -> PersonV2 {
    PersonV2 { name: old.name, role: old.role, may_bid: old.role is :supplier }
  }
}

data PersonV1 { name: Text, role: Role }
pub PersonV1 is store.Row

pub data PersonIndexes {
  name: store.Index<Text>,
  suppliers: store.Index<Int>,
  evaluators: store.Index<Int>,
  officers: store.Index<Int>,
}

pub PersonIndexes is store.Indexes<Text, Person> {
  fn add_keys(edit self, _id: Text, person: Person) {
    @name.add_unique(person.name)
    match person.role {
      :supplier => @suppliers.add(person.position)
      :evaluator => @evaluators.add(person.position)
      :officer => @officers.add(person.position)
    }
  }
}

// The closing is saved as a stage, and bids stay sealed until it is. If the clock alone decided,
// setting it back would let a bid change after someone had read it.
pub type Stage = bidding | evaluating | awarded

// The rules that a tender was published under. The first ones had no minimums and no exclusion.
pub type Method = first | turns_down_quotes

pub data Tender {
  terms: Terms,
  method: Method = :first,
  published_by: Text,
  published_at: Moment,
  stage: Stage,
}

pub fn Tender.takes_bids(self, now: Moment) -> Bool {
  @stage is :bidding and now < @terms.closes_at
}

// What the operator has set. It isn't stored, so it only applies to a tender as it's published.
pub data Policy { min_bidding_time: Duration }

pub data TenderIndexes { closes: store.Due }

pub TenderIndexes is store.Indexes<Text, Tender> {
  fn add_keys(edit self, _id: Text, tender: Tender) {
    if tender.stage is :bidding { @closes.add(tender.terms.closes_at) }
  }
}

// Receipts sort in the order that bids were lodged.
pub data Bid { offer: Offer, receipt: Text, lodged_at: Moment }

// An evaluator reads no bid until they've declared their conflicts, or that they have none.
pub type Seat = appointed | declared

// A firm is a set of linked accounts, and goes by the id of one of them. An account that has no row
// here goes by its own.
pub type Firms = store.Table<Text, Text, store.InMemory, FirmIndexes>
pub data FirmIndexes { firm: store.Index<Text> }

pub FirmIndexes is store.Indexes<Text, Text> {
  fn add_keys(edit self, _account: Text, firm: Text) { @firm.add(firm) }
}

pub fn firm_of(firms: Firms, account: Str) -> Text { firms.get(account) else Text(account) }

pub fn accounts_of(firms: Firms, firm: Str) -> List<Text> {
  claim every account: Text {
    result.has(account) == ((firms.row(account) else account) == firm)
  }

  var accounts = firms.all_with_key(it => it.firm, firm).keys()
  if not firms.has(firm) { accounts.push(firm) }
  accounts
}

// When each conflict was declared, by evaluator and firm. A link copies them to the joined firm, so
// that finding one takes no longer however many accounts a firm has.
pub type Conflicts = store.Table<(Text, Text), Moment, store.InMemory, ConflictIndexes>
pub data ConflictIndexes { firm: store.Index<Text> }

pub ConflictIndexes is store.Indexes<(Text, Text), Moment> {
  fn add_keys(edit self, key: (Text, Text), _declared_at: Moment) { @firm.add(key.1) }
}

// The marks are in the order of the tender's criteria.
pub data LotMarks { lot: LotNumber, marks: List<Mark> }
pub data Scorecard { lots: List<LotMarks> }
pub Scorecard is Json

// The quotes of one bid that an officer has turned down.
pub data Exclusion {
  lots: List<LotNumber>,
  is_whole_bid: Bool,
  // It belongs to the bid's supplier.
  reason: Private<Text>,
  excluded_by: Text,
  excluded_at: Moment,
}

// It has the id of each lot's winner, or none for a lot that wasn't awarded.
pub data Award { winners: List<Text?>, made_by: Text, made_at: Moment }

pub type State {
  // By member id.
  pub people: store.Table<Text, Person, store.InMemory, PersonIndexes> = store.Table(),
  pub tenders: store.Table<Text, Tender, store.InMemory, TenderIndexes> = store.Table(),
  // By tender and supplier.
  pub bids: store.Table<(Text, Text), Private<Bid>> = store.Table(),
  // By tender and evaluator.
  pub panels: store.Table<(Text, Text), Seat> = store.Table(),
  pub firms: Firms = store.Table(),
  pub conflicts: Conflicts = store.Table(),
  // By tender, evaluator and supplier.
  pub scores: store.Table<(Text, Text, Text), Private<Scorecard>> = store.Table(),
  // By tender and supplier.
  pub exclusions: store.Table<(Text, Text), Exclusion> = store.Table(),
  // By tender.
  pub awards: store.Table<Text, Award> = store.Table(),
  // By tender and supplier. They're saved with the award, since later conflicts would change them.
  pub debriefs: store.Table<(Text, Text), Private<Debrief>> = store.Table(),
}

pub State is store.Tables

pub const database = saved_state.Database<State>.new()

pub fn State.add_person(edit self, id: Str, name: Str, role: Role) {
  @people.insert(id, Person { name, role, position: @people.size() })
}

// Returns the id of whoever has this name, if they have this role.
pub fn State.id_of(self, role: Role, name: Str) -> Text? {
  claim if result is some(id) {
    @people.row(id) is some(person) and person.name == name and person.role == role
  }

  (id, person) = try @people.find(it => it.name, name)
  if person.role == role { id } else { none }
}

// Every id in the other tables is a person's, and people are never removed.
pub fn State.name_of(self, id: Str) -> Text {
  (@people.get(id) else panic("a stored id is a person's")).name
}

pub fn State.names_of(self, ids: [Text]) -> List<Text> { ids.map(id => @name_of(id)).sorted() }

pub fn State.has_conflict(self, evaluator: Str, supplier: Str) -> Bool {
  @conflicts.has((evaluator, firm_of(@firms, supplier)))
}

// The ids of the suppliers who have a bid in this tender.
pub fn State.bidders(self, tender_id: Str) -> List<Text> {
  claim every supplier: Text {
    result.has(supplier) == (@bids.row((tender_id, supplier)) is not none)
  }

  claim result.strictly_sorted((a, b) => a < b)

  @bids.all().under(tender_id).keys().map(((_, supplier)) => supplier)
}

// The id and the seat of each evaluator on this tender's panel.
pub fn State.panel(self, tender_id: Str) -> List<(Text, Seat)> {
  claim every (evaluator, seat) in result { @panels.row((tender_id, evaluator)) == some(seat) }
  claim every evaluator: Text {
    if @panels.row((tender_id, evaluator)) is not none {
      any member in result { member.0 == evaluator }
    }
  }

  claim result.all_distinct(member => member.0)

  @panels.all().under(tender_id).to_list().map((((_, evaluator), seat)) => (evaluator, seat))
}

pub fn State.tender(self, id: Str) -> Tender { error.found(@tenders.get(id)) }

pub State is saved_state.Stored {
  keeps_members = true

  fn rules(before: State, after: State, edit tx: Tx) {
    // A new table won't compile until it's listed here.
    State {
      people,
      tenders,
      bids,
      panels,
      firms,
      conflicts,
      scores,
      exclusions,
      awards,
      debriefs,
    } = after

    roles_are_fixed = people.all_changes(before.people, (_, was, now) => {
      was is none or (was?.name == now?.name and was?.role == now?.role)
    })

    kept_roles = tx.keeps_rule("a name or a role never changes", roles_are_fixed)
    proved require kept_roles

    officers_approve = tx.role >= officer_rank
      or people.all_changes(before.people, (_, was, now) => {
        (was?.may_bid == some(true)) == (now?.may_bid == some(true))
      })

    kept_approvals =
      tx.keeps_rule("only an officer approves or suspends a supplier", officers_approve)
    proved require kept_approvals

    administrators_vet = tx.role >= administrator_rank
      or people.all_changes(before.people, (_, was, now) => {
        (was?.may_be_seated == some(true)) == (now?.may_be_seated == some(true))
      })

    kept_vetting =
      tx.keeps_rule("only an administrator changes an evaluator's approval", administrators_vet)
    proved require kept_vetting

    terms_are_fixed = tenders.all_changes(before.tenders, (_, was, now) => {
      was is none or (was?.terms == now?.terms and was?.method == now?.method)
    })

    kept_terms = tx.keeps_rule("published terms never change", terms_are_fixed)
    proved require kept_terms

    minimum = settings.Given<Policy>.get().min_bidding_time
    rivals_have_time = tenders.all_changes(before.tenders, (_, was, now) => {
      was is not none
        or (now is some(tender)
          and tx.now < tender.terms.closes_at
          and tender.terms.closes_at - tx.now >= minimum)
    })

    kept_minimum = tx.keeps_rule("a new tender gives the minimum time to bid", rivals_have_time)
    proved require kept_minimum

    stages_are_in_order = tenders.all_changes(before.tenders, (_, was, now) => {
      match (was?.stage, now?.stage) {
        (none, some(:bidding)) | (some(:evaluating), some(:awarded)) => true
        (some(:bidding), some(:evaluating)) =>
          was is some(tender) and tender.terms.closes_at <= tx.now
        (old_stage, new_stage) => old_stage == new_stage
      }
    })

    kept_stages = tx.keeps_rule("a tender never closes early or reopens", stages_are_in_order)
    proved require kept_stages

    bids_are_own = bids.all_changes(before.bids, ((_, supplier), _, now) => {
      supplier == tx.user_id and (now is none or now?.owner == some(supplier))
    })

    kept_own_bids = tx.keeps_rule("only its supplier changes a bid", bids_are_own)
    proved require kept_own_bids

    bids_are_in_time = bids.all_changes(before.bids, ((id, _), _, _) => {
      before.tenders.get(id) is some(tender)
        and tender.stage is :bidding
        and tx.now < tender.terms.closes_at
    })

    kept_closing = tx.keeps_rule("no bid changes after closing", bids_are_in_time)
    proved require kept_closing

    bidders_are_approved = bids.all_changes(before.bids, ((_, supplier), _, now) => {
      now is none
        or (before.people.get(supplier) is some(person)
          and person.role is :supplier
          and person.may_bid)
    })

    kept_bidders =
      tx.keeps_rule("only an approved supplier lodges or revises a bid", bidders_are_approved)
    proved require kept_bidders

    // A seat that's already there was checked when it was added, and roles never change.
    panels_are_evaluators = panels.all_changes(before.panels, ((_, evaluator), was, _) => {
      was is not none or people.get(evaluator)?.role == some(:evaluator)
    })

    kept_panels = tx.keeps_rule("only an evaluator is seated on a panel", panels_are_evaluators)
    proved require kept_panels

    seats_are_approved = panels.all_changes(before.panels, ((_, evaluator), was, _) => {
      was is not none or before.people.get(evaluator)?.may_be_seated == some(true)
    })

    kept_seats = tx.keeps_rule("only an approved evaluator gets a new seat", seats_are_approved)
    proved require kept_seats

    officers_pick_panels = panels.all_changes(before.panels, ((id, _), _, now) => {
      (now == some(:declared) or tx.role >= officer_rank)
        and before.tenders.get(id)?.stage != some(:awarded)
    })

    kept_appointments =
      tx.keeps_rule("only an officer changes a panel, until the award", officers_pick_panels)
    proved require kept_appointments

    declarations_are_own = panels.all_changes(before.panels, ((id, evaluator), was, now) => {
      now != some(:declared)
        or (was is not none
          and evaluator == tx.user_id
          and before.tenders.get(id)?.stage == some(:evaluating))
    })

    kept_declarations =
      tx.keeps_rule("only its holder declares a seat, after closing", declarations_are_own)
    proved require kept_declarations

    administrators_link =
      tx.role >= administrator_rank or firms.all_changes(before.firms, (_, _, _) => false)
    kept_links = tx.keeps_rule("only an administrator links accounts", administrators_link)
    proved require kept_links

    // A link only carries over a conflict that they had with one of the firm's accounts.
    conflicts_are_own = conflicts.all_changes(before.conflicts, ((evaluator, firm), _, _) => {
      evaluator == tx.user_id
        or accounts_of(firms, firm).any(account => before.has_conflict(evaluator, account))
    })

    kept_own_conflicts = tx.keeps_rule("nobody declares another's conflict", conflicts_are_own)
    proved require kept_own_conflicts

    conflicts_last = conflicts.all_old_rows(before.conflicts, _ => false)
    kept_conflicts = tx.keeps_rule("a conflict is never withdrawn", conflicts_last)
    proved require kept_conflicts

    scores_are_fair = scores.all_changes(before.scores, ((id, evaluator, supplier), _, now) => {
      now is none
        or (evaluator == tx.user_id
          and now?.owner == some(evaluator)
          and before.panels.get((id, evaluator)) == some(:declared)
          and not after.has_conflict(evaluator, supplier))
    })

    kept_scores =
      tx.keeps_rule("a score comes from a panel member with no conflict", scores_are_fair)
    proved require kept_scores

    marks_last = scores.all_changes(before.scores, ((id, evaluator, _), _, now) => {
      now is not none or (before.panels.has((id, evaluator)) and not panels.has((id, evaluator)))
    })

    kept_marks = tx.keeps_rule("marks only go when their evaluator is dismissed", marks_last)
    proved require kept_marks

    marks_go_with_seat = panels.all_changes(before.panels, (seat, _, now) => {
      now is not none or scores.count_under(seat) == 0
    })

    kept_dismissals = tx.keeps_rule("a dismissed evaluator's marks all go", marks_go_with_seat)
    proved require kept_dismissals

    officers_exclude = exclusions.all_changes(before.exclusions, (_, _, now) => {
      tx.role >= officer_rank and (now is none or now?.excluded_by == some(tx.user_id))
    })

    kept_excluders =
      tx.keeps_rule("only an officer excludes or reinstates, in their own name", officers_exclude)
    proved require kept_excluders

    exclusions_are_in_time = exclusions.all_changes(before.exclusions, ((id, _), _, _) => {
      before.tenders.get(id)?.stage == some(:evaluating)
        and tenders.get(id)?.stage == some(:evaluating)
    })

    kept_exclusions =
      tx.keeps_rule("exclusions only change between closing and the award", exclusions_are_in_time)
    proved require kept_exclusions

    exclusions_are_published = exclusions.all_changes(before.exclusions, ((id, _), _, now) => {
      now is none or tenders.get(id)?.method == some(:turns_down_quotes)
    })

    kept_methods =
      tx.keeps_rule("a bid is only excluded if the method says so", exclusions_are_published)
    proved require kept_methods

    award_is_final = awards.all_old_rows(before.awards, _ => false)
      and awards.all_changes(before.awards, (id, _, _) => tenders.get(id)?.stage == some(:awarded))
      and debriefs.all_changes(
        before.debriefs,
        ((id, _), _, _) => awards.has(id) and not before.awards.has(id),
      )
      and scores.all_changes(
        before.scores,
        ((id, _, _), _, _) => before.tenders.get(id)?.stage != some(:awarded),
      )
    kept_awards = tx.keeps_rule("an award and its scores are final", award_is_final)
    proved require kept_awards

    awards_are_saved = tenders.all_changes(before.tenders, (id, _, now) => {
      now?.stage != some(:awarded) or awards.has(id)
    })

    kept_saved_awards = tx.keeps_rule("an awarded tender has its award", awards_are_saved)
    proved require kept_saved_awards

    officers_decide = tx.role >= officer_rank
      or (tenders.all_changes(before.tenders, (_, was, _) => was is not none)
        and awards.all_changes(before.awards, (_, _, _) => false))
    kept_officers = tx.keeps_rule("only an officer publishes or awards", officers_decide)
    proved require kept_officers

    // Checking these would take another search, or a look at every account, so they're only proved.
    if not tx.skips_proof {
      proved require contest_rules.has_right_awards(before, after)
      proved require contest_rules.keeps_firms(before, after)
      proved require contest_rules.keeps_conflicts(before, after)
    }
  }
}
