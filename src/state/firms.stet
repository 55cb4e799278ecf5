// Which accounts are one firm, who has a conflict with it, and the rules that guard both.
part of state

// A firm is a set of linked accounts, and goes by the id of one of them. An account that has no row
// here goes by its own.
pub type Firms = store.Table<Text, Text, store.InMemory, FirmIndexes>
pub data FirmIndexes { firm: store.Index<Text> }

pub FirmIndexes is store.Indexes<Text, Text> {
  fn add_keys(edit self, _account: Text, firm: Text) { @firm.add(firm) }
}

pub fn firm_of(firms: Firms, account: Str) -> Text { firms.get(account) else Text(account) }

pub fn accounts_of(firms: Firms, firm: Str) -> List<Text> {
  claim every account: Text {
    result.has(account) == (firm_rules.firm(firms, account) == firm)
  }

  var accounts = firms.all_with_key(it => it.firm, firm).keys()
  if not firms.has(firm) { accounts.push(firm) }
  accounts
}

// When each conflict was declared, by evaluator and firm. A link copies them to the joined firm, so
// that finding one takes no longer however many accounts a firm has.
pub type Conflicts = store.Table<(Text, Text), Moment, store.InMemory, ConflictIndexes>
pub data ConflictIndexes { firm: store.Index<Text> }

pub ConflictIndexes is store.Indexes<(Text, Text), Moment> {
  fn add_keys(edit self, key: (Text, Text), _declared_at: Moment) { @firm.add(key.1) }
}

pub fn State.has_conflict(self, evaluator: Str, supplier_id: Str) -> Bool {
  @conflicts.has((evaluator, firm_of(@firms, supplier_id)))
}

fn guard_firms(before: State, after: State, edit tx: Tx) {
  administrators_link = tx.keeps_rule(
    "only an administrator links accounts",
    tx.role >= administrator_rank or after.firms.all_changes(before.firms, (_, _, _) => false),
  )
  proved require administrators_link

  // A link only carries over a conflict that they had with one of the firm's accounts.
  conflicts_are_own = tx.keeps_rule(
    "nobody declares another's conflict",
    after.conflicts.all_changes(before.conflicts, ((evaluator, firm), _, _) => {
      evaluator == tx.user_id
        or accounts_of(after.firms, firm).any(account => before.has_conflict(evaluator, account))
    }),
  )
  proved require conflicts_are_own

  conflicts_last = tx.keeps_rule(
    "a conflict is never withdrawn",
    after.conflicts.all_old_rows(before.conflicts, _ => false),
  )
  proved require conflicts_last
}
