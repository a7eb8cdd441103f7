# Notes

## Rules that must always hold
1. Money that's spent, committed to a contract or restricted by law never moves, even if it was
   still free when the transfer was requested. Only a recorded release frees it, or the refund of an
   expenditure that named no hold. A canceled contract's restricted money stays restricted. No dollar
   is under two restrictions, and no restriction uses another's money. A new restriction ties up only
   the money that it was given, and no more than its amount is ever spent under it, counting its
   contracts and less their refunds.
2. No transfer takes a department's yearly total past the threshold without the council, however
   small it is and however many arrive together.
3. The council passes a transfer only with a quorum present and the city's majority in favor, and
   each member casts only their own vote, which counts once. Once it's cast, nobody else can keep it
   from being counted. A transfer is never defeated while the members present who haven't voted
   could still pass it.
4. A transfer takes effect once, in full, and never changes the budget's total. An open year's total
   appropriation is always its adopted total, plus `carried_in`, less `lapsed`.
5. Only a department's head asks to move its money, and only a finance officer or the council
   authorizes that.
6. Every transfer shows who authorized it, and nobody can rewrite that record, or a vote's roll
   calls.
7. Closing a year carries every committed or restricted cent exactly once, in the same fund, under
   the same contract and restriction.
8. Carried money never becomes available, so it can never be transferred. A release that would free
   it makes it lapse, even if it has since come under another hold.
9. An expenditure's refunds never add up to more than its amount, even when they arrive together.
10. An account's `spent` is always its expenditures less their refunds.
11. No seat counts twice in a vote, toward either the quorum or the majority.
12. A year never opens with a quorum that its council can't meet.
13. A hold changes departments only when the administrator names its account.

## Other rules
- A department's yearly total counts every transfer that took effect out of its accounts, in any
  fund. That includes moves between its own accounts, those that the council passed, and reversals.
  Money that it receives doesn't count, and nor do pending requests.
- A year's threshold, majority and quorum are fixed when it opens. Members can still be revoked after
  that, even if it leaves too few seats filled for a quorum.
- A total that lands exactly on the threshold is still routine.
- Whether a request needs the council is settled when it's decided, so a routine one can come to need
  a vote while it waits. Finance can then neither approve nor reject it. The council doesn't vote on
  routine requests.
- A pending request reserves no money. If that's no longer free, finance's approval is refused and
  the request stays pending.
- Any head of the department can withdraw a pending request, until it has a ballot. A request
  outlasts the head who made it.
- Attendance is taken for each vote. Without a quorum the vote can't close, and stays open. If it has
  a ballot, it keeps its year open until enough members attend.
- Each attendance that's accepted adds a roll call, even if it repeats the last. The close adds none.
  After 100 roll calls of 1,000 members, a ballot takes about 0.3 s, and other writes wait for it.
- A seat may have several unrevoked members. Any one of them can attend for it, and the clerk can put
  another in their place until they've voted.
- A member can change their ballot until the vote closes. Once they have one, they stay present for
  that vote, even if they're revoked. A revoked member without one can't be listed, and is dropped at
  the close. An attendance with both faults gets `not_a_member`, and not `already_voted`.
- The majority is of the members who are present when the clerk closes the vote. An abstention is a
  ballot, which counts toward the quorum and has the effect of a no.
- A vote can close before everyone has voted, if it has passed or their ballots couldn't pass it. The
  clerk can take a member who hasn't voted off the attendance, within the limit on roll calls.
- After 100 roll calls, a vote that has a quorum keeps its attendance. Nobody can join it or be marked
  absent. So if a silent member's ballot could pass it, closing gets `ballots_outstanding` until they
  vote, or the administrator revokes them.
- A majority has to be a share that a tie doesn't reach and a unanimous vote does.
- `unfunded` is final, even if the hold that caused it is then released.
- A reversal is for the whole amount, and is requested by the department that received it. It's
  decided like any transfer, and counts toward that department's total. No total ever goes down. If a
  reversal fails, it can be requested again.
- One finance officer records or releases a hold alone.
- Restricted money can't move, even to an account with the same purpose. A restriction is an amount
  in one account, so a restricted fund takes one for each of its accounts. Other money may cross from
  one fund to another.
- One finance officer records a refund alone, in the expenditure's own account and year. It changes no
  department's yearly total, and can't be taken back.
- A refund never frees money that was paid from a hold. It goes back to that hold, even if the rest
  has been paid or released.
- If a restriction was put over a contract after a payment, it wasn't given that money. So each refund
  of the payment makes a new commitment, with the contract's description and no restriction.
- Releasing a commitment that was made from a restriction returns its money to that restriction.
- Holds, spending, refunds and transfers need an open year, and several years can be open at once.
  Closing one is final. A request that expires keeps its attendance and roll calls.
- Accounts can be copied from the year before in any phase. A copy that's refused adds none.
- Every code in a close's `accounts` has to be in its year before the close, even if there's nothing
  to carry. An account with nothing to carry isn't created in the next year, and can't get
  `wrong_fund` or `wrong_department`.
- Holds that are carried into one account from several are grouped by their old codes, in the order of
  those codes. Each group keeps its old order, except that a restriction's contracts follow it.
- A person has one role, for good. Someone who changes jobs gets a new id, and ids are never reused.
  A new token lets a revoked person back in.
- One amount is at most $100 billion, a year has at most 20,000 accounts, and an attendance lists at
  most 1,000 members. A name has up to 200 characters, and a description up to 2,000.

### Data that earlier versions saved
- A decided transfer keeps its result and `authorized_by`, even if a ballot wasn't counted. In a vote
  that's still open, everyone with a ballot is present. Both begin with no `roll_calls`.
- Each council member who was saved before there were seats has one of their own.
- A year that's already open keeps its quorum, even if its council can't meet it.
- A vote keeps all of its roll calls, even past 100, and can still be closed.
- A year that was closed before holds were carried stays as it is. Its holds can never be paid or
  released, and its pending requests can never be decided.
- An older restriction, from before they could name a contract, may cover committed money. If a
  contract that it covers is paid, it keeps its full amount until finance releases the part that was
  used.
- If older restrictions add up to more than the account's uncommitted money, the oldest has first call
  on that, and on any that's released, refunded or received later. They have none on a new
  restriction's money.
- An older restriction doesn't say which contract it covers, so that goes by amount. A new one can
  name any contract whose money the older ones don't need, and otherwise gets 409 `not_enough_money`,
  after its other refusals. Finance can release an older one to make room.
- Older restrictions have no call on money that's carried into their account, and never cover a
  carried contract. So only the closing year's accounts can get `over_restricted`.
