// A request to move money between two accounts of one year, and what became of it.
import ./account { AccountKey }
import ./values { Code, Description, PositiveAmount, Stamp }

// Every status but `pending` is final.
pub type Status = pending | applied | rejected | withdrawn

pub data Transfer {
  year: Int,
  department: Code,  // The one that owns `from`.
  from: Code,
  to: Code,
  amount: PositiveAmount,
  reason: Description,
  requested: Stamp,
  status: Status = :pending,
  decided: Stamp? = none,
} where from != to

pub fn Transfer.source(self) -> AccountKey { (@year, @from) }
pub fn Transfer.destination(self) -> AccountKey { (@year, @to) }
