// Linking the accounts of one firm, so that a conflict with any of them is a conflict with all.
import error
import server/http { Request, Response, Staff }
import server/saved_state { Tx }
import server/verbs { Verbs }
import ./access
import ./firm_rules { are_one_firm }
import ./lookups
import ./state { accounts_of, Conflicts, database, firm_of, Firms, State }

pub fn add_routes(edit router: http.Router<Text>) {
  router.write("PUT /suppliers/:name/same-as/:other", link)
}

fn link(caller: Staff<Text>, request: Request, name: Str, other: Str) -> Response {
  database.write(request, caller, (state, tx) => save_link(edit state, edit tx, name, other))
}

pub fn save_link(edit state: State, edit tx: Tx, name: Str, other: Str) -> Response {
  // No approval, bid, mark or award changes.
  claim identical(state, State { ..old state, firms: state.firms, conflicts: state.conflicts })
  claim if succeeds {
    state.id_of(:supplier, name) is some(first)
      and state.id_of(:supplier, other) is some(second)
      and joins_only(old state, state, first, second)
  }

  access.require_administrator(tx.role)
  first = lookups.person(state, :supplier, name)
  second = lookups.person(state, :supplier, other)
  if first == second {
    fail error.bad_request("an account can't be linked to itself")
  }

  tx.allow_when_full()  // A full store mustn't keep a conflict from being recorded.
  (absorbed, firm) = (firm_of(state.firms, first), firm_of(state.firms, second))
  if absorbed != firm {
    move_accounts(edit state.firms, absorbed, firm)
    copy_conflicts(edit state.conflicts, absorbed, firm)
  }

  http.empty(204)
}

// These two accounts' firms have become one, and the other firms are as they were.
spec fn joins_only(was: State, state: State, first: Str, second: Str) -> Bool {
  every a: Text {
    every b: Text {
      are_one_firm(state, a, b)
        == (are_one_firm(was, a, b)
          or (are_one_firm(was, a, first) and are_one_firm(was, b, second))
          or (are_one_firm(was, a, second) and are_one_firm(was, b, first)))
    }
  }
}

// This and `copy_conflicts` take just their table, so that secrecy.stet needn't follow their loops.
fn move_accounts(edit firms: Firms, absorbed: Str, firm: Str) {
  claim every account: Text {
    was = firm_rules.firm(old firms, account)
    firm_rules.firm(firms, account) == if was == absorbed { firm } else { was }
  }

  accounts = accounts_of(firms, absorbed)
  for at, account in accounts {
    invariant every id: Text {
      firms.row(id) == if accounts[..at].has(id) { some(firm) } else { (old firms).row(id) }
    }

    firms.put(account, firm)
  }
}

fn copy_conflicts(edit conflicts: Conflicts, absorbed: Str, firm: Str) {
  claim every key: (Text, Text) {
    if (old conflicts).row(key) is none and key.1 == firm {
      conflicts.row(key) == (old conflicts).row((key.0, absorbed))
    } else {
      conflicts.row(key) == (old conflicts).row(key)
    }
  }

  rows = conflicts.all_with_key(it => it.firm, absorbed).to_list()
  for at, ((evaluator, _), declared_at) in rows {
    invariant every key: (Text, Text) {
      if (old conflicts).row(key) is none
          and key.1 == firm
          and any i in 0..at { rows[i].0.0 == key.0 } {
        conflicts.row(key) == (old conflicts).row((key.0, absorbed))
      } else {
        conflicts.row(key) == (old conflicts).row(key)
      }
    }

    if not conflicts.has((evaluator, firm)) { conflicts.insert((evaluator, firm), declared_at) }
  }
}
