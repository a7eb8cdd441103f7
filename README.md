# Appropriation Amendment Tracker

This is an HTTP service for a city's budget transfers. It keeps each fiscal year's budget, protects
money that's spent, committed or restricted, and requires a council vote once a department's transfers
add up past the city's threshold. When a year closes, it carries that year's contracts and restricted
money into the next.

## How it sees a budget

A budget is divided into funds, then departments, then accounts. Each account has an *appropriation*,
which is the amount that it's allowed to spend in one year.

A *hold* ties up some of an account's money. It's either a *commitment* to a contract, or a
*restriction*, by which a law keeps money to one purpose. An *entry* records an expenditure, a refund of
one, or the *release* of money from a hold. Money is *free* if it's neither spent nor held, and replies
call that amount `available`.

A *transfer* moves free money from one account to another, and a department's head requests it. It's
*routine* if it leaves the total of that department's transfers for the year within the *threshold*,
and then a finance officer decides it. Otherwise the council votes. The clerk records who is present and
closes the vote, which needs a *quorum*, the fewest members who may decide it. An administrator adds all
of these people, and opens and closes each year.

## Running it

The first build takes a few minutes.

```sh
stet build
export ADMIN_TOKEN=$(python3 -c 'import secrets; print(secrets.token_hex(16))')
tmp/main 2> server.log &
```

The server prints `ready 8080` once it's listening. To use another address than 127.0.0.1:8080, set
`HOST` and `PORT`. It saves its data in the folder that `DATA` names, or else in data/. Back up that
folder before you upgrade, since an earlier version may refuse what a later one has saved.

`ADMIN_TOKEN` is the administrator's token, and needs at least 16 bytes. One that begins or ends with
white space, such as a newline, can't sign in. The administrator issues everyone else's token, so they
have to be trusted as much as all of the others together.

### An example

Run this in the same shell, on a server that has no data yet. It sets up a small city whose threshold is
$5,000, and then requests two transfers of $3,000.

```sh
call() { curl -sS -X "$2" "127.0.0.1:8080$3" -H "Authorization: Bearer $1" --json "${4:-}"; echo; }
field() { python3 -c "import json, sys; print(json.load(sys.stdin)['$1'])"; }
person() { call "$ADMIN_TOKEN" POST /people "$1" | field token; }

finance=$(person '{"id": "fay", "name": "Fay", "role": "finance_officer"}')
call "$finance" PUT /funds/general '{"name": "General Fund"}' | field name
call "$finance" PUT /departments/parks '{"name": "Parks"}' | field name
head=$(person '{"id": "pat", "name": "Pat", "role": "department_head", "department": "parks"}')
clerk=$(person '{"id": "cleo", "name": "Cleo", "role": "clerk"}')
member=$(person '{"id": "max", "name": "Max", "role": "council_member"}')

call "$ADMIN_TOKEN" PUT /years/2027 '{"threshold": 5000, "quorum": 1,
  "majority": {"comparison": "more_than", "numerator": 1, "denominator": 2}}' | field phase
for code in trails pools; do
  call "$finance" PUT /years/2027/accounts/$code \
    '{"name": "Upkeep", "fund": "general", "department": "parks", "appropriation": 50000}' | field code
done
call "$ADMIN_TOKEN" POST /years/2027/open | field phase

ask='{"from": "trails", "to": "pools", "amount": 3000, "reason": "A new pump"}'
first=$(call "$head" POST /years/2027/transfers "$ask" | field id)
second=$(call "$head" POST /years/2027/transfers "$ask" | field id)
call "$finance" POST /transfers/$first/approve | field status
call "$finance" POST /transfers/$second/approve | field error

call "$clerk" PUT /transfers/$second/attendance '{"present": ["max"]}' | field awaiting
call "$member" PUT /transfers/$second/ballot '{"choice": "yes"}' | field status
call "$clerk" POST /transfers/$second/close | field status
call "$head" GET /years/2027/departments/parks
```

You should see the lines below. The first six are the setup. Finance then applies the first transfer, but
can't approve the second, which would take parks past the threshold. That one waits for the council, and
is applied when the clerk closes the vote.

```text
General Fund
Parks
draft
trails
pools
open
applied
needs_council
council
pending
applied
{"year":2027,"department":"parks","transferred":6000.00,"threshold":5000.00}
```

## Routes

Callers sign in with the header `Authorization: Bearer TOKEN`. Bodies are JSON, and amounts are dollars
with up to two decimal places. An id or a code that you choose has 1 to 64 lower-case letters, digits,
hyphens or underscores. A refusal is `{"error": CODE, "message": …}`. If you send an `Idempotency-Key`
header with a write, a retry within a day won't do it again.

In this table, `ACCOUNT` stands for `/years/:year/accounts/:code`, and `?` marks an optional field. The
sections after it give the rules and the refusals, and NOTES.md has the finer points.

| Who | Route | What it does | Body |
|-|-|-|-|
| Administrator | `POST /people` | Adds a person | `id`, `name`, `role`, `department`?, `succeeds`? |
| | `POST /people/:id/token` | Replaces their token | |
| | `DELETE /people/:id` | Revokes their token | |
| | `PUT /years/:year` | Sets a draft year's policy | `threshold`, `quorum`, `majority` |
| | `POST /years/:year/open` | Opens the year | |
| | `POST /years/:year/close` | Closes the year | `accounts`?, or no body |
| Finance officer | `PUT /funds/:code` | Adds or renames a fund | `name` |
| | `PUT /departments/:code` | Adds or renames a department | `name` |
| | `PUT ACCOUNT` | Adds or replaces an account | `name`, `fund`, `department`, `appropriation` |
| | `DELETE ACCOUNT` | Removes an account | |
| | `POST /years/:year/copy-accounts` | Copies last year's accounts | |
| | `POST ACCOUNT/commitments` | Records a commitment | `amount`, `contract`, `restriction`? |
| | `POST ACCOUNT/restrictions` | Records a restriction | `amount`, `purpose`, `commitment`? |
| | `POST ACCOUNT/expenditures` | Records an expenditure | `amount`, `description`, `hold`? |
| | `POST ACCOUNT/releases` | Releases money from a hold | `amount`, `description`, `hold` |
| | `POST ACCOUNT/refunds` | Records a refund | `amount`, `description`, `expenditure` |
| | `POST /transfers/:id/approve` | Applies a routine request | |
| | `POST /transfers/:id/reject` | Rejects a routine request | |
| Department head | `POST /years/:year/transfers` | Requests a transfer | `from`, `to`, `amount`, `reason` |
| | `POST /transfers/:id/withdraw` | Withdraws a request | |
| | `POST /transfers/:id/reversal` | Requests a transfer's reversal | `reason` |
| Clerk | `PUT /transfers/:id/attendance` | Records who is present | `present` |
| | `POST /transfers/:id/close` | Closes the vote | |
| Council member | `PUT /transfers/:id/ballot` | Casts a ballot | `choice` |
| Anyone signed in | `GET /years/:year/budget` | Shows the budget, with totals | |
| | `GET /years/:year/departments/:code` | Shows a department's yearly total and the threshold | |
| | `GET /years/:year`, `ACCOUNT`, `/transfers/:id` | Shows one record | |
| | `GET /people`, `/funds`, `/departments`, `/years`, `ACCOUNT/holds`, `ACCOUNT/entries`, `/years/:year/transfers` | Lists records | |
| Anyone | `GET /healthz` | Says whether the server is up | |

A list comes as a page of `items`. To get the rest, pass its `next` as `?from=` until that's null. A page
has up to 50 items, unless you give a `limit` of 1 to 200. You can also list transfers by `status`.

### People and seats

A person's `role` is `department_head`, `finance_officer`, `council_member` or `clerk`. A head needs a
`department`, and nobody else has one. The reply that adds a person has their `token`, which is shown
only once.

A new council member begins a *seat*, unless `succeeds` is the id of another member, revoked or not. They
then share that member's seat, with everyone else who shares it. Their listing shows `succeeds`, which
never changes. That field gets 400 on any other role, and 422 `not_a_member` if it names no council
member.

**One vote for each seat relies on the administrator naming whom a member succeeds.** A replacement who
is added without `succeeds` has a new seat, and a vote of their own. To correct that before they vote,
revoke them and add them again under a new id.

### Years and accounts

A year starts as a draft, in which the administrator can change its policy and finance enters its
accounts. The policy's `majority` is a fraction, with a `numerator`, a `denominator`, and a `comparison`
of `more_than` or `at_least`.

Copying gives a draft each account of the year before that it lacks, as that year adopted it, and replies
with how many were `added`. It gets 409 `wrong_phase` if the year isn't a draft, 422 `unknown_year` if
there's no year before it, and 409 `too_many` if that would make too many accounts.

Opening a year adopts its budget and fixes its policy. That gets 409 `quorum_too_large` if the quorum
exceeds the seats that have an unrevoked member. In an open year, finance can only add a new account with
an appropriation of 0.

### Holds and spending

A commitment takes free money, or else money from the `restriction` that it names. An expenditure spends
free money, or else money from the `hold` that it names. A release gives up all or part of a hold. Its
money becomes free, unless it came from a restriction or from last year. Asking for more than there is
gets 409 `not_enough_money`.

A restriction takes free money, or else covers just what remains of the `commitment` that it names. That
commitment then counts as made from the restriction. So the restriction starts with `remaining` 0, the
account's figures don't change, and whatever is released from the contract goes to the restriction. It
gets 422 `unknown_hold` if that isn't one of the account's commitments, then 409 `already_restricted` if
it's under a restriction, and then 422 `wrong_amount` if the amounts differ.

An *older restriction* is one that an earlier version saved, before a restriction could name a contract.
It may cover a contract without saying which, so NOTES.md has some rules for it. A new city has none.

### Refunds

A refund takes back all or part of an expenditure. It's an entry of its own, and lowers the account's
`spent`. The expenditure keeps its `amount`, and shows the sum of its refunds as `refunded`. The caller,
year, account and body are checked as for an expenditure. Then a refund gets 422 `unknown_expenditure`
unless it names an expenditure of that account in that year, and 409 `over_refunded` if it's for more
than is left.

The money goes back where it came from. Free money is free again, and a payment from a contract or a
restriction returns to it, where finance can spend or release it. The refund's `hold` says which hold got
it. That's a new commitment if the contract has come under a restriction since the payment.

### Transfers

A request is `pending`, and is `awaiting` either `finance` or the `council`. It ends in one of six ways:

- It's `applied` if finance approves it or the council passes it. Its `authorized_by` then names the
  officer, or the members who voted for it.
- It's `rejected` if finance turns it down.
- It's `withdrawn` if its department takes it back. Once it has a ballot, that gets 409 `already_voted`.
- It's `defeated` if it loses its vote.
- It's `unfunded` if the council passed it when its money was no longer free.
- It's `expired` if its year closed first.

A department that received a transfer can request its *reversal*, which is a new transfer of the same
amount in the other direction.

### Votes

The clerk records an attendance, whose `present` has the members' ids. It has to list everyone who has
voted, or it gets 409 `already_voted`. If it lists two people of one seat, it then gets 409 `same_seat`.
So a ballot stands for its member's seat.

Each attendance that's accepted is kept as a *roll call*. Once a vote has 100 of those, an attendance
gets 409 `too_many`, after its other refusals. The exception is when the vote lacks a quorum, and this
attendance gives it one.

A member who is present votes `yes`, `no` or `abstain`. The clerk then closes the vote, which applies the
transfer if it passed. Closing gets 409 `no_quorum` if too few are present. Otherwise it gets 409
`ballots_outstanding` if the transfer is failing, and those who haven't voted could still pass it.

A transfer's `vote` shows who is `present`, their `ballots`, and its `roll_calls`, oldest first. Each roll
call has its sorted `present`, and who `recorded` it and when.

### Closing a year

A close is one change. Its pending requests expire, and its holds are carried into the next year:

- Each commitment with money remaining becomes a new one for that amount. A restriction is carried if
  money remains in it or its commitments, and they stay under it. A new hold has `carried_from`, the
  old one's id.
- Holds go to the account with the same code, which is created with `adopted` 0 if it's missing.
  `{"accounts": {"old-code": "new-code"}}` sends them to another existing account in the same fund.
  They go to another department only if their old account is named there, even with its own code.
- The closed year's balances show `carried_out`, and the next year's `appropriation` rises by
  `carried_in`. Free money isn't carried.
- A release that would make carried money free adds it to `lapsed`, and lowers the `appropriation`.

A close gets 409 `wrong_phase` unless its year is open, and then has these refusals, in order. Each
changes nothing, and its message names any accounts or transfers that are at fault.

1. It gets 409 `earlier_year_open` if the year just before is open.
2. It gets 409 `vote_open` if a pending request has a ballot.
3. It gets 409 `next_year_not_open` if there's something to carry, and no open year to take it.
4. It gets 422 `unknown_account` if a code in `accounts` isn't in its year.
5. It gets 409 `over_restricted` if older restrictions make an account's spent, committed and restricted
   money exceed its appropriation.
6. It gets 409 `wrong_fund` if a hold would change funds.
7. It gets 409 `wrong_department` if a hold would change departments, and its old account isn't named in
   `accounts`.
8. It gets 409 `too_many` if the next year would have over 20,000 accounts.

## Limits

One amount is at most $100 billion, a year has at most 20,000 accounts, and an attendance lists at most
1,000 ids. A name has up to 200 characters, and a description has up to 2,000.

Reading a budget can get 500 `over_cpu` if each of 20,000 accounts has its own fund and department, and
all have the longest names.

A year that opens after the next one has closed can't carry its holds. Its close gets
`next_year_not_open` until they have all been paid or released.

A close may write 1 GiB, which is a little over 100,000 holds or expiring requests with the longest
descriptions. It may also use 4 GiB of memory and 60 s of CPU time. Past one of those limits it changes
nothing, and gets 413, or 422 for the time. Its body can have 4 MiB, which is enough to name every
account.

Other writes wait for a close however long it takes, up to its limit of five minutes. Reads go on
meanwhile, unless very many writes are waiting. One thing can still cut in, which is that the store
forgets each `Idempotency-Key` a day after its write. If it does that during a close that takes over
10 s, the close may get 503 `unavailable`, and changes nothing. Send it again. If that keeps happening,
close the year at a time of day when nobody sent a key the day before.

These times depend on the machine:

- Closing 20,000 accounts with two holds each, all with the longest descriptions, takes about 4 s. It
  takes the server's memory from 0.5 GB to 1.4 GB.
- Closing 450,000 short commitments usually takes 10 to 20 s, and has also taken 23 s.
- After 100 roll calls of 1,000 members, a ballot takes about 0.3 s, and other writes wait for it.

## What's proved

The rules under the next four headings are proved of every change that any route saves. They're also
checked on each change as the server runs (src/rules.stet). They limit what can be saved, and don't
promise that a request succeeds, such as that a vote can always be closed. A few rely on jobs that are
only tested, which the last section lists.

### Spending and holds

- An account's `spent` is its expenditures less their refunds. Its `committed` and `restricted` are
  what remains of its holds. No entry is changed or removed.
- Once a year is open, nothing lowers an account's appropriation below the sum of those three. If
  carried money lapses, it leaves its hold and the appropriation together.
- What remains of a hold changes by exactly the payments, refunds, releases and commitments that are
  recorded against it.
- Money becomes free again only when a finance officer releases it, or refunds an expenditure of free
  money. What's released from a contract under a restriction goes back to that restriction.
- A refund is of an expenditure in the same account and open year, and for no more than is left of it.
- A refund of a payment from a hold goes back to that hold. If the contract was restricted after the
  payment, it goes to a new commitment with the same description and no restriction.
- A new restriction takes only free money, or else covers just what remains of one unrestricted
  contract. It never covers money that's spent or already restricted.
- No more than a restriction's amount is spent under it, counting its contracts and less their refunds.
- Spending or committing from a restriction leaves enough for the account's other restrictions that
  come first. NOTES.md has the order.

No proof counts a contract as being under an older restriction that doesn't name it.

### Transfers and people

- Only a department's head requests a transfer from its accounts. Only a finance officer, or the
  clerk closing a vote, applies one, and the saved record names them and the time.
- A transfer that's applied without a vote leaves its department's yearly total within the threshold.
  That total adds up all of the transfers that were applied from the department that year.
- Finance rejects only requests that would stay within the threshold, and the council takes up only
  the others.
- A transfer is decided once, and its record never changes afterward.
- An open year's appropriations change by exactly the transfers that are applied, what's carried in and
  what lapses. Transfers leave their total the same.
- A reversal is for an applied transfer's amount, between the same accounts in the other direction.
  A transfer has at most one that's pending or applied.
- Only the administrator changes people and years.
- A successor is a council member, and shares the seat of the member they succeed. Nobody's seat changes.
- A year opens only if at least as many seats as its quorum have an unrevoked member.

### Votes

- A vote is decided only if a quorum is present, each of whom is a current member or has a ballot. It
  passes exactly when the city's majority of them voted yes, and never on a tie or a minority.
- No two people who are present at a vote share a seat, so no seat counts twice toward its quorum or
  its majority.
- A transfer that passes is applied, unless its money is no longer free.
- No ballot is removed, and a member who has one stays present, so a vote that closes counts them all.
  A request that has a ballot ends only by its vote.
- A transfer is never defeated while the members present who haven't voted could still pass it.
- Only the clerk records attendance, and only a member casts their own ballot. Closing a vote adds
  nobody to its attendance, and drops just those who have left the council without voting.
- Each change that the clerk makes to an open vote's attendance adds a roll call, with that list, the
  clerk and the time. No roll call is changed or removed.
- A vote gets a roll call past its hundredth only if it lacked a quorum, and that one gives it one.

### Carrying money into the next year

- Closing a year changes none of its holds. Each hold that it adds to the next year continues one of
  them, in the same fund, with the same description and remaining money, and under the same restriction.
- What's carried in equals what's carried out, and all of it is held.
- Carried money never becomes available, even after it's refunded or comes under another hold. What
  lapses is exactly the carried money that's released and doesn't go back to a restriction.
- A request expires only as its year closes, and its record names the administrator and the time.

That a year's close leaves nothing behind isn't proved, but is checked on every close: each hold with
money remaining is carried exactly once, each account's `carried_out` is all of its committed and
restricted money, and no request stays pending.

It's proved of the code that carries holds, but not checked as the server runs, that a hold changes
departments only if its account is among the names that the code is given.

### Replies

These are proved of the values that replies are made from:

- An applied transfer's `authorized_by` names the officer who approved it, or else each member who
  was present and voted yes, and nobody else. No other transfer has one.
- A transfer's accounts, amount, status, `requested` and `decided` are the stored ones.
- A person's listing is the same whatever their token is.

### Where the proofs stop

The proofs stop at the saved data and those values. They trust the store, the HTTP and JSON libraries,
and sign-in to say who is calling and whether that's the administrator. They can't tell whether the
clerk's attendance, the administrator's successions or finance's records are true, so a mistaken refund
or release can free money that's then transferred. The majority is of those present, so marking absent
or revoking a member who hasn't voted can still change a vote's result.

## What's only tested

Some of the proved rules rely on these jobs, which are only tested:

- The rules about refunds and restrictions rely on adding up an expenditure's earlier refunds, on adding
  up an account's restricted money, and on telling whether a payment or a restriction came first.
- The rule about carried holds relies on adding up a carried restriction's `amount`.
- The rule about a hold's department relies on reading the names from the close's body.

These are only tested too:

- Fair requests are accepted, and what's recorded is what was sent, or was copied from last year.
- A close gets the right refusal and names what's at fault, and each hold goes to the right account.
- A route replies with the transfer that was asked for, and its other figures and fields are right.
- A person's `is_active` says whether they have a token, and no other reply depends on anyone's token.
- The people, years, votes and restrictions which earlier versions saved are read as NOTES.md says.
- A vote at its limit of roll calls can close, and other writes wait for a year's close.
- Sign-in and retries work as described.

The tests include callers who act at the same time, crashes and disk faults, every route as every role,
changes that break each rule on purpose, and the built server with 20,000 accounts, 40,000 holds, 1,000
council members and a close that's held up for over 10 s. They also compare the server with a plain
model (src/model.tests), to the cent, over two years with different policies, every kind of hold, refund
and decision, members who leave, return and succeed each other, and holds that are carried twice.

To check all of this, run `stet prove --thorough` and then `stet test --thorough --scripts`.
