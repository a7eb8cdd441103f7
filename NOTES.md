# Notes

## Open questions about the spec
Each has the answer that the program gives today.

- **What counts toward a department's yearly total?** Every transfer that took effect out of its
  accounts, in any fund. That includes moves between its own accounts, those that the council passed,
  and reversals. Money that it receives doesn't count, and nor do pending requests. So one
  department can receive more than the threshold from several others without a vote.
- **A majority of whom?** Of the members who are present when the clerk closes the vote. One who
  abstains or doesn't vote counts toward the quorum, and has the effect of a no.
- **Can restricted money move to another account with the same purpose?** No, it can't move at all.
  A restriction is an amount in one account, so a restricted fund takes one for each of its accounts.
  Other money may cross from one fund to another.
- **Can the threshold, the majority or the quorum change during a year?** No. They're fixed when the
  year opens.
- **Can spending that was recorded by mistake be taken back?** No, since that would let spent money
  move. The spec has no refunds or corrections.

## Rules that must always hold
1. Money that's spent, committed to a contract or restricted by law never moves, even if it was
   still free when the transfer was requested.
2. No transfer takes a department's yearly total past the threshold without the council, however
   small it is and however many arrive together.
3. The council passes a transfer only with a quorum present and the city's majority in favor, and
   each member casts only their own vote, which counts once.
4. A transfer takes effect once, in full, and nothing else changes an adopted appropriation. So the
   budget's total never changes.
5. Only a department's head asks to move its money, and only a finance officer or the council
   authorizes that.
6. Every transfer shows who authorized it, and nobody can rewrite that record.
