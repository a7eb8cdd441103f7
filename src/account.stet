// One account in one fiscal year, the holds that tie up its money, and its history.
import ./values { Amount, Code, Description, Dollars, Name, PositiveAmount, Stamp, Total }

// The account's fiscal year and its code.
pub type AccountKey = (Int, Text)

// `committed` and `restricted` are what remains of the account's holds of each kind. They stay as
// they are when its year closes, and `carried_out` is then their sum.
pub data Account {
  name: Name,
  fund: Code,
  department: Code,
  adopted: Amount,
  transferred_in: Total = 0,
  transferred_out: Total = 0,
  spent: Total = 0,
  committed: Total = 0,
  restricted: Total = 0,
  carried_in: Total = 0,
  carried_out: Total = 0,
  lapsed: Total = 0,
}

// What the account is allowed to spend.
pub fn Account.appropriation(self) -> Dollars {
  // The rules and the routes both call this, so only this claim would notice a mistake in it.
  claim result + @transferred_out + @lapsed == @adopted + @carried_in + @transferred_in

  @adopted + @carried_in + @transferred_in - @transferred_out - @lapsed
}

// What's free to transfer, commit, restrict or spend. An older restriction may cover money that's
// also committed, so the claims on an account can add up to more than it has. Then nothing is free.
pub fn Account.available(self) -> Dollars { max(@uncommitted() - @restricted, 0) }

// What's free, or restricted and not yet used.
pub fn Account.uncommitted(self) -> Dollars { @appropriation() - @spent - @committed }

pub fn Account.adjust_held(edit self, kind: HoldKind, change: Dollars) {
  match kind {
    :commitment(_) => @committed += change
    :restriction => @restricted += change
  }
}

// A commitment may be made from a restriction, or put under one later, and then has its id. If it's
// released, its money goes there, and doesn't become free.
pub type HoldKind = commitment(Text?) | restriction

pub data Hold {
  account: AccountKey,
  kind: HoldKind,
  description: Description,  // The contract, or the purpose that the law gives.
  amount: PositiveAmount,
  remaining: Amount,
  recorded: Stamp,

  // This is true of every new hold. older_restrictions.stet deals with a restriction that lacks it.
  has_own_money: Bool = false,

  carried_from: Text? = none,  // The id of the hold that this one continues, in the year before.

  // This is true of a carried hold, of a commitment made from one or from its refund, and of a
  // restriction put over one. A hold has just one source, so all of its money is carried or none
  // is.
  has_carried_money: Bool = false,
}

// A refund has the id of the expenditure that it takes back.
pub type EntryKind = expenditure | release | refund(Text)

pub data Entry {
  account: AccountKey,
  kind: EntryKind,
  hold: Text?,  // The id of the hold that was paid from, released or refunded to.
  amount: PositiveAmount,
  description: Description,
  recorded: Stamp,
}
