# Reviews

## 2027-01-07, at 0f33944

I found two bugs, both near the largest sizes that are allowed. I found no lost data, and no money that
failed to add up.

### Bugs

**1. Enough roll calls keep a vote from closing, and so its year too.**
- Input: 1,000 council members with 64-character ids, and a request that needs the council. The clerk
  records them all as present, and 501 vote yes. The clerk then sends the same attendance again and
  again, which takes about ten minutes.
- Right answer: the vote closes as `applied`, or the attendances are refused before they do harm.
  NOTES.md says that roll calls have no limit and only slow the vote, and its rule 3 says that nobody
  else can keep a ballot from being counted.
- What it did: on an idle machine, attendances began to get 422 `over_cpu` after 433 roll calls, though
  retries still added more. At 562, four of five ballots got that too. So did all five tries to close
  the vote, and five more after a restart. Withdrawing got `already_voted`, and closing the year got
  `vote_open`, so no route could end the request.
- It takes a hostile clerk or a looping client, and the counts depend on the machine. With nine members
  and 3,263 roll calls, a ballot took 0.1 s and the vote closed. I went no further with those.

**2. The largest budgets can't be read reliably.**
- Input: `GET /years/:year/budget` for 20,000 accounts, each in a fund and a department of its own.
  Every code has 64 characters, and every name is 200 of `🏛`.
- Right answer: 200 and the budget. All of that is within NOTES.md's limits, and no other route lists a
  year's accounts.
- What it did: with no other caller, four of ten reads got 500 `over_cpu`, "ask for less at a time",
  which this route has no way to do. With names of 199 U+0001 and an `x`, all ten did.
- A real city is unlikely to meet this. Every read worked with 200-letter ASCII names, or with 100 funds
  and 100 departments, even for 32 callers at once.

### For the owner to decide
README.md or NOTES.md allows each of these. I tried them, and each could hurt someone.

- **The clerk can decide a close vote.** Five are present and the quorum is three. With two yes and one
  no, closing gets `ballots_outstanding`. Once the clerk marks the other two absent, it's `applied`.
  With one yes and two no, the same step defeats it. Should leaving need the member's own word?
- **One finance officer can undo the council or a law.** A commitment made just before the close turned
  a passed transfer into `unfunded`, which is final, and the officer then released it. An officer can
  also release a legal restriction alone. Should either need a second person?
- **A mistaken refund lets spent money move.** I spent all of a $1,000 account, refunded it, and had
  $250 transferred out. Entering the $1,000 again then got `not_enough_money`. One officer can record
  the refund and approve the transfer. Should a refund need a second person?
- **A refund can escape the restriction over its contract.** On a $1,000 contract, $900 was keyed in for
  a $90 invoice, and a restriction then covered the $100 left. Refunding $810 made a commitment with no
  restriction, and releasing that made it available. Should finance be warned?
- **An older restriction over a contract is carried as if it were other money.** A $600 contract under
  a $600 older restriction, in a $2,000 account, carried $1,200 into the next year with no warning.
  Finance could release the restriction first, and record it again over the contract.
- **A refund doesn't restore an older restriction.** I paid such a contract, released the restriction as
  used, refunded the payment and canceled the contract. The law's $600 became available.
- **A year can be left with no way to carry its holds.** 2031 closed while 2030 was a draft. 2030 then
  opened and took a contract, and its close got `next_year_not_open`. 2031 can't reopen, so 2030 can only
  close once its holds are paid or released. Should a year be allowed to open after the next has closed?
- **Contracts in a year that an earlier version closed are stranded.** A $600 one stayed committed there,
  and the next year got nothing.

One ballot without a quorum also keeps a year open, which the owner has already settled.

### What I tried
All of it was on the built server.

- Odd amounts, text, fields, paths and cursors, paging one row at a time, strangers and wrong roles.
- Refunds and approvals that arrive together, and repeated `Idempotency-Key`s, also across a `kill -9`.
- 120 random runs of 700 steps over three years, with holds, payments, refunds, transfers and closes.
  Half began on data that two earlier builds wrote. After each step I checked the account's figures
  against its records, and each restriction against its amount. Nothing was off, and nothing got a 500.
- Closing a year with 60,000 holds in one account and 30,000 pending requests, which took 4 s.
- A second server on the same data, data behind a link, and each data file cut short. The server either
  refused to start or still showed every expenditure.

## 2027-01-07, a second review, at 668aa2d

I found one more bug, which loses no data. The code hasn't changed since the review above, so its two
bugs still stand.

### Bug

**3. A year's close that takes over 10 s fails if anyone else writes meanwhile.**
- Input: 2027 and 2028 are open with 20,000 accounts each, and 2027 has 300,000 commitments of $100,
  described as "Purchase order N". The administrator closes 2027. A second later, finance records one
  $1 expenditure in 2028.
- Right answer: the year closes, and then the expenditure is saved. README.md says that other writes
  wait for a close, which may take 60 s of CPU time, write 1 GiB and use 4 GiB. This one is within all
  three: with no other caller it closed in 19 s, and the whole server used 0.5 GB.
- What it did: three tries of three ran for 17 to 18 s, and then got 503 `unavailable`, "it can't be
  done now". The year stayed open, and the expenditure was saved. Neither the reply nor README.md says
  that everyone else has to stop writing.
- It also happens at the size that closing was asked to handle, if the server is busy. With 20,000
  accounts, 40,000 holds of the longest descriptions, 64 callers reading the budget and one writing, two
  tries got that 503 and the third worked.
- The sizes depend on the machine, and this one has four cores. With one other write and no readers,
  200,000 short holds still closed. A small city won't meet this.

### For the owner to decide
README.md or NOTES.md allows each of these. I tried them, and each could hurt someone.

- **A seat can vote twice.** On a council of five, two members voted yes and were revoked. Their two
  successors also voted yes, and the other three no. It was `applied`, 4 to 3, though three of the five
  seats were against it. Should a year's policy give the number of seats?
- **A quorum needn't ever meet.** With a quorum of three, I had three members come and vote one at a
  time. The clerk's true attendance, without the one who had left, got `already_voted`. So the roll
  calls had to show all three together, and it was `applied`. Should a roll call say who has left?
- **Finance can get around the council's decision.** The council defeated $30,000 by 5 to 0, and finance
  then approved $25,000 between the same accounts. Finance also approved the reversal of a transfer that
  the council had passed, since the department that asked was under its own threshold. Should those go
  back to the council?
- **A mistyped quorum can't be corrected once the year opens.** With 30 for 3, five members voted yes.
  The vote got `no_quorum`, the year's close `vote_open`, and a new policy `wrong_phase`. Only appointing
  25 more members would end it. Should opening be refused while the quorum exceeds the council?
- **A mistyped release of carried money is lost for good.** I released $9,000 of a carried restriction
  in place of $900. It all lapsed, and a refund of the release got `unknown_expenditure`. Should a
  release be correctable, as an expenditure now is?
- **A reused code sends holds to another department.** The next year gave one of fire's codes to parks,
  in the same fund. A close with no body put fire's $90,000 restriction there, with no warning. Should
  that need the account to be named in `accounts`?
- **One head can hold up a year's close.** In two minutes a head filed 135,000 requests over the
  threshold, each with the longest reason. The close then got 413, even after the head was revoked, and
  finance couldn't reject them. It worked once a new head had withdrawn 10,000, one at a time. Should a
  department's pending requests have a limit?

### What I tried
All of it was on the built server, and only the bug above went wrong.

- 200 random runs of 900 steps or more, mostly votes, reversals and members who leave and return, under
  six majorities. I checked each answer about a transfer against a model of my own, and then the yearly
  totals and the lists by status.
- Most of those runs began on one or more of four earlier builds, with some kills as the next one started.
  Every record read the same after an upgrade, except that an open vote's voters were present again.
  Starting an earlier build on the new data lost nothing.
- 200 closes that raced a second close, a refund, a payment, a release, a ballot, a vote's close, an
  approval and a withdrawal.
- `kill -9` and SIGTERM at twelve moments in a close of 40,000 holds, each followed by a retry. The holds
  were carried once.
- That close with `STET_MEMORY` from 600M to 2G. At 1500M and below it got 503 or 507, and changed
  nothing. Spending until the data file couldn't grow, which kept just the entries that got 201.
- Repeated JSON fields, huge exponents, 100 KB ids, and a close's `accounts` when swapped, chained,
  chunked or sent with another content type. Retries of the routes that issue tokens, none of which
  reached the log or the data.
- Listing 200 votes of 1,000 members each, and a year that has a vote with 382 such roll calls.
- README.md's example.
