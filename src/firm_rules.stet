// Which accounts are one firm, and who has a conflict with it, as the claims state it. None of this
// is built. It repeats the lookups in state/firms.stet on purpose, so that one slip can't change
// both.
import ./state { Firms, State }

pub spec fn firm(firms: Firms, account: Str) -> Str { firms.row(account) else account }

pub spec fn are_one_firm(state: State, a: Str, b: Str) -> Bool {
  firm(state.firms, a) == firm(state.firms, b)
}

// It only depends on the supplier's firm, so a conflict with one account is a conflict with all.
pub spec fn is_conflicted(state: State, evaluator: Str, supplier_id: Str) -> Bool {
  state.conflicts.row((evaluator, firm(state.firms, supplier_id))) is not none
}

pub spec fn keeps_firms(before: State, after: State) -> Bool {
  every a: Text {
    every b: Text {
      if are_one_firm(before, a, b) { are_one_firm(after, a, b) }
    }
  }
}

pub spec fn keeps_conflicts(before: State, after: State) -> Bool {
  every evaluator: Text {
    every supplier: Text {
      if is_conflicted(before, evaluator, supplier) { is_conflicted(after, evaluator, supplier) }
    }
  }
}
