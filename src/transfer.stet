// A request to move money between two accounts of one year, and what became of it.
import server/store
import ./account { AccountKey }
import ./values { Code, Description, PositiveAmount, Stamp }

// Every status but `pending` is final. Finance rejects, and the council defeats. A transfer is
// `unfunded` if the council passed it when its money was no longer free, and `expired` if its year
// closed first.
pub type Status = pending | applied | rejected | withdrawn | defeated | unfunded | expired

pub type Choice = yes | no | abstain

// An attendance as the clerk recorded it. Its members are sorted.
pub data RollCall { present: List<Text>, recorded: Stamp }

// Only the ballots of those who are present count, so a member who has voted stays present.
pub data Vote {
  present: Set<Text> = Set(),
  ballots: Map<Text, Choice> = Map(),
  roll_calls: List<RollCall> = [],  // oldest first
}

pub fn Vote.counts_every_ballot(self) -> Bool { @ballots.all((member, _) => @present.has(member)) }

// Replaces the attendance, and keeps a record of it.
pub fn Vote.call_roll(edit self, take present: Set<Text>, take recorded: Stamp) {
  @roll_calls.push(RollCall { present: present.keys().sorted(), recorded })
  @present = present
}

pub fn Vote.in_favor(self) -> List<Text> {
  claim result.size == @present.count(member => @ballots.get(member) == :yes)
  claim every member: Text {
    result.has(member) == (@present.has(member) and @ballots.get(member) == :yes)
  }

  @present.keys().filter(member => @ballots.get(member) == :yes)
}

// How many would be in favor if everyone present without a ballot voted yes.
pub fn Vote.most_in_favor(self) -> Size {
  @present.count(member => @ballots.get(member) is none | some(:yes))
}

pub data Transfer {
  year: Int,
  department: Code,  // The one that owns `from`.
  from: Code,
  to: Code,
  amount: PositiveAmount,
  reason: Description,
  requested: Stamp,
  reverses: Text? = none,  // The id of the transfer that this one undoes.
  status: Status = :pending,
  decided: Stamp? = none,
  vote: Vote? = none,  // This is none unless the council has taken it up.
}
  where from != to
    and (status is not :pending or vote is not some(open) or open.counts_every_ballot())

pub fn Transfer.source(self) -> AccountKey { (@year, @from) }
pub fn Transfer.destination(self) -> AccountKey { (@year, @to) }
pub fn Transfer.has_ballot(self) -> Bool { @vote is some(vote) and not vote.ballots.is_empty() }

// Version 1 let a member be marked absent after they had voted. If the vote is still open, they're
// present again. A decided one keeps the attendance that decided it.
pub Transfer is store.Row {
  version = 2
  fn upgrade(take old: TransferV1) -> Transfer {
    claim never panics

    var vote = old.vote
    if old.status is :pending and edit vote is some(open) {
      open.present.extend(open.ballots.keys())
    }

    Transfer {
      year: old.year,
      department: old.department,
      from: old.from,
      to: old.to,
      amount: old.amount,
      reason: old.reason,
      requested: old.requested,
      reverses: old.reverses,
      status: old.status,
      decided: old.decided,
      vote,
    }
  }
}

pub data TransferV1 {
  year: Int,
  department: Code,
  from: Code,
  to: Code,
  amount: PositiveAmount,
  reason: Description,
  requested: Stamp,
  reverses: Text? = none,
  status: Status = :pending,
  decided: Stamp? = none,
  vote: Vote? = none,
} where from != to

pub TransferV1 is store.Row
