# Notes

README.md explains the terms. There are no open questions about the spec.

## Rules that must always hold
1. Money that's spent, committed to a contract or restricted by law never moves, even if it was
   still free when the transfer was requested. Only a recorded release frees it, or the refund of an
   expenditure that named no hold. A canceled contract's restricted money stays restricted. No dollar
   is under two restrictions, and no restriction uses another's money. A new restriction ties up only
   the money that it was given, and no more than its amount is ever spent under it, counting its
   contracts and less their refunds.
2. No transfer takes a department's yearly total past the threshold without the council, however
   small it is and however many arrive together.
3. The council passes a transfer only with a quorum present and the city's majority in favor, and
   each member casts only their own vote. Once it's cast, nobody else can keep it from being counted.
   A transfer is never defeated while the members present who haven't voted could still pass it.
4. A transfer takes effect once, in full, and never changes the budget's total. An open year's total
   appropriation is always its adopted total, plus `carried_in`, less `lapsed`.
5. Only a department's head asks to move its money, and only a finance officer or the council
   authorizes that.
6. Every transfer shows who authorized it, and nobody can rewrite that record, or a vote's roll
   calls.
7. Closing a year carries every committed or restricted cent exactly once, in the same fund, under
   the same contract and restriction.
8. Carried money never becomes available, so it can never be transferred. A release that would free
   it makes it lapse, even if it has since come under another hold.
9. An expenditure's refunds never add up to more than its amount, even when they arrive together.
10. An account's `spent` is always its expenditures less their refunds.
11. No member or seat counts twice in a vote, toward either the quorum or the majority.
12. A year never opens with a quorum that its council can't meet.
13. A hold changes departments only when the administrator names its account.

## Other rules

### People and years
- A person has one role, for good. Someone who changes jobs gets a new id, and ids are never reused.
  A new token lets a revoked person back in.
- Members can be revoked once a year is open, even if that leaves too few seats filled for its quorum.
- A majority has to be a share that a tie doesn't reach and a unanimous vote does.
- Holds, spending, refunds and transfers need an open year, and several years can be open at once.
- Accounts can be copied from the year before in any phase. A copy that's refused adds none.

### Holds and refunds
- One finance officer acts alone to record a hold, a release or a refund. A refund can't be taken back.
- Restricted money can't move, even to an account with the same purpose. A restriction is an amount
  in one account, so a restricted fund takes one for each of its accounts. Other money may cross from
  one fund to another.
- A refund goes back to the hold that paid, even if the rest of that hold has been paid or released.
  Where it needs a new commitment, each refund of the payment makes one of its own.

### Transfers
- A department's yearly total counts every transfer that took effect out of its accounts, in any
  fund. That includes moves between its own accounts, those that the council passed, and reversals.
  Money that it receives doesn't count, and nor do refunds or pending requests, so it never goes down.
  A total that lands exactly on the threshold is still routine.
- Whether a request needs the council is settled when it's decided, so a routine one can come to need
  a vote while it waits. Finance can then neither approve nor reject it.
- A pending request reserves no money. If that's no longer free, finance's approval is refused and
  the request stays pending. But `unfunded` is final, even if the hold that caused it is then released.
- A request outlasts the head who made it, and any head of the department can withdraw it.
- A reversal is decided like any transfer, and can itself be reversed. If it fails, it can be requested
  again.

### Votes
- Attendance is taken for each vote. Each one that's accepted adds a roll call, even if it repeats the
  last. Closing the vote adds none.
- A seat may have several unrevoked members. Any one of them can attend for it, and the clerk can put
  another in their place until they've voted.
- A member can change their ballot until the vote closes. Once they have one, they stay present for
  that vote, even if they're revoked. A revoked member without one can't be listed, and is dropped at
  the close. An attendance that lists one of those gets `not_a_member`, even if it also leaves out
  someone who has voted.
- The majority is of the members who are present when the clerk closes the vote. An abstention is a
  ballot, which counts toward the quorum and has the effect of a no.
- A vote can close before everyone has voted, and the clerk can mark absent a member who hasn't. But
  after 100 roll calls, nobody can join or be marked absent from a vote that has a quorum. So if a
  silent member's ballot could pass it, it stays open until they vote or the administrator revokes them.
- A vote that has a ballot and no quorum keeps its year open until enough members attend.

### Closing a year
- Closing a year is final. A request that expires keeps its attendance and roll calls.
- Every code in a close's `accounts` has to be in its year before the close, even if there's nothing
  to carry. An account with nothing to carry isn't created in the next year, and can't get
  `wrong_fund` or `wrong_department`.
- Holds that are carried into one account from several are grouped by their old codes, in the order of
  those codes. Each group keeps its old order, except that a restriction's contracts follow it.

### Data that earlier versions saved
- It may break today's rules. A decided transfer's result and `authorized_by` may leave out a ballot, an
  open year may have a quorum that its council can't meet, and a vote may have any number of roll calls.
  Such a vote can still be closed.
- A vote from before there were roll calls begins with none. If it's still open, everyone with a ballot
  is present.
- Each council member who was saved before there were seats has one of their own.
- In a year that was closed before holds were carried, holds can never be paid or released, and pending
  requests can never be decided.

### Older restrictions
- One may cover committed money. If a contract that it covers is paid, it keeps its full amount until
  finance releases the part that was used.
- If they add up to more than the account's uncommitted money, the oldest has first call on that, and
  on any that's released, refunded or received later.
- They have no call on a newer restriction's money, or on money that's carried into their account, and
  never cover a carried contract. So only the closing year's accounts can get `over_restricted`.
- Which contract they cover goes by amount. A new restriction can name any contract whose money they
  don't need, and otherwise gets 409 `not_enough_money`, after its other refusals. Finance can release
  an older one to make room.
