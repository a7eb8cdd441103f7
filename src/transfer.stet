// A request to move money between two accounts of one year, and what became of it.
import ./account { AccountKey }
import ./values { Code, Description, PositiveAmount, Stamp }

// Every status but `pending` is final. Finance rejects, and the council defeats. A transfer is
// `unfunded` if the council passed it when its money was no longer free.
pub type Status = pending | applied | rejected | withdrawn | defeated | unfunded

pub type Choice = yes | no | abstain

// The ballot of a member who has left stays in the record, but only counts if they come back.
pub data Vote { present: Set<Text> = Set(), ballots: Map<Text, Choice> = Map() }

pub fn Vote.in_favor(self) -> List<Text> {
  claim result.size == @present.count(member => @ballots.get(member) == :yes)
  claim every member: Text {
    result.has(member) == (@present.has(member) and @ballots.get(member) == :yes)
  }

  @present.keys().filter(member => @ballots.get(member) == :yes)
}

pub data Transfer {
  year: Int,
  department: Code,  // The one that owns `from`.
  from: Code,
  to: Code,
  amount: PositiveAmount,
  reason: Description,
  requested: Stamp,
  reverses: Text? = none,  // The id of the transfer that this one undoes.
  status: Status = :pending,
  decided: Stamp? = none,
  vote: Vote? = none,  // This is none unless the council has taken it up.
} where from != to

pub fn Transfer.source(self) -> AccountKey { (@year, @from) }
pub fn Transfer.destination(self) -> AccountKey { (@year, @to) }
