# Appropriation Amendment Tracker

An HTTP service for a city's budget transfers. It keeps each fiscal year's appropriations by fund,
department and account, protects money that's spent, committed or restricted, and requires a council
vote once a department's transfers add up past the city's threshold. Closing a year carries its
contracts and restricted money into the next. NOTES.md has the finer rules.

## Running it

    stet build
    export ADMIN_TOKEN=$(python3 -c 'import secrets; print(secrets.token_hex(16))')
    tmp/main &

It listens on `HOST` and `PORT` (127.0.0.1:8080), and saves its data in the folder `DATA` (data/).
`ADMIN_TOKEN` is the administrator's token, of at least 16 bytes. One that begins or ends with white
space, such as a newline, can't sign in. The administrator issues everyone else's token, so has to be
trusted as much as all of them together.

Back up `DATA` before you upgrade, since an earlier version may refuse what a later one has saved.

This sets up a small city, and takes one transfer through finance and one through the council:

```sh
call() { curl -sS -X "$2" "127.0.0.1:8080$3" -H "Authorization: Bearer $1" --json "${4:-}"; echo; }
field() { python3 -c "import json, sys; print(json.load(sys.stdin)['$1'])"; }
person() { call "$ADMIN_TOKEN" POST /people "$1" | field token; }

finance=$(person '{"id": "fay", "name": "Fay", "role": "finance_officer"}')
call "$finance" PUT /funds/general '{"name": "General Fund"}'
call "$finance" PUT /departments/parks '{"name": "Parks"}'
head=$(person '{"id": "pat", "name": "Pat", "role": "department_head", "department": "parks"}')
clerk=$(person '{"id": "cleo", "name": "Cleo", "role": "clerk"}')
member=$(person '{"id": "max", "name": "Max", "role": "council_member"}')

call "$ADMIN_TOKEN" PUT /years/2027 '{"threshold": 5000, "quorum": 1,
  "majority": {"comparison": "more_than", "numerator": 1, "denominator": 2}}'
for code in trails pools; do
  call "$finance" PUT /years/2027/accounts/$code \
    '{"name": "Upkeep", "fund": "general", "department": "parks", "appropriation": 50000}'
done
call "$ADMIN_TOKEN" POST /years/2027/open

ask='{"from": "trails", "to": "pools", "amount": 3000, "reason": "A new pump"}'
first=$(call "$head" POST /years/2027/transfers "$ask" | field id)
second=$(call "$head" POST /years/2027/transfers "$ask" | field id)
call "$finance" POST /transfers/$first/approve     # applied
call "$finance" POST /transfers/$second/approve    # needs_council

call "$clerk" PUT /transfers/$second/attendance '{"present": ["max"]}'
call "$member" PUT /transfers/$second/ballot '{"choice": "yes"}'
call "$clerk" POST /transfers/$second/close        # applied
call "$head" GET /years/2027/budget
```

## Routes

Bodies are JSON, and amounts are dollars with up to two decimal places. An id or a code that you
choose has lower-case letters, digits, `-` and `_`. A refusal is `{"error": CODE, "message": …}`.
Send an `Idempotency-Key` header with a write, and a retry within a day won't do it again.
`ACCOUNT` stands for `/years/:year/accounts/:code`, and `?` marks an optional field.

| Who | Route | Body, or what it does |
|-|-|-|
| Administrator | `POST /people` | `id`, `name`, `role`, a head's `department`, and a council member's `succeeds`? (see below). The reply has their `token`, which is shown only once |
| | `POST /people/:id/token` | Replaces their token |
| | `DELETE /people/:id` | Revokes it |
| | `PUT /years/:year` | `threshold`, `quorum` and `majority`, whose `comparison` is `more_than` or `at_least`. The year starts as a draft |
| | `POST /years/:year/open` | Adopts the draft's budget. Gets 409 `quorum_too_large` if the quorum exceeds the seats that have an unrevoked member |
| | `POST /years/:year/close` | `accounts`?, or no body. Ends the year (see below) |
| Finance officer | `PUT /funds/:code`, `/departments/:code` | `name` |
| | `PUT ACCOUNT`, `DELETE ACCOUNT` | `name`, `fund`, `department`, `appropriation`. For a draft, though an open year can get a new account with 0 |
| | `POST /years/:year/copy-accounts` | Gives a draft each account of the year before that it lacks, as it was adopted, and replies with how many were `added`. Gets 409 `wrong_phase`, 422 `unknown_year` or 409 `too_many` |
| | `POST ACCOUNT/restrictions` | `amount`, `purpose`, `commitment`?. Makes a hold, from free money or over that commitment |
| | `POST ACCOUNT/commitments` | `amount`, `contract`, `restriction`?. Makes a hold, from free money or from that restriction |
| | `POST ACCOUNT/expenditures` | `amount`, `description`, `hold`?. Spends free money, or that hold's |
| | `POST ACCOUNT/releases` | `amount`, `description`, `hold`. Releases all or part of a hold |
| | `POST ACCOUNT/refunds` | `amount`, `description`, `expenditure`. Takes back all or part of that expenditure (see below) |
| | `POST /transfers/:id/approve`, `/reject` | Decides a routine request |
| Department head | `POST /years/:year/transfers` | `from`, `to`, `amount`, `reason` |
| | `POST /transfers/:id/withdraw` | Withdraws a pending request. One that has a ballot gets 409 `already_voted` |
| | `POST /transfers/:id/reversal` | `reason`. Requests that the money they received go back |
| Clerk | `PUT /transfers/:id/attendance` | `present`, the members' ids. It has to list everyone who has voted, or gets 409 `already_voted`. Then it may get 409 `same_seat` or `too_many` (see below) |
| | `POST /transfers/:id/close` | Closes the vote, and applies the transfer if it passed. Gets 409 `no_quorum`, or else `ballots_outstanding` if it's failing and those who haven't voted could pass it |
| Council member | `PUT /transfers/:id/ballot` | `choice`: `yes`, `no` or `abstain` |
| Anyone signed in | `GET /years/:year/budget` | Funds, departments and accounts, with their totals |
| | `GET /years/:year/departments/:code` | The department's yearly total, and the threshold |
| | `GET /years/:year`, `ACCOUNT`, `/transfers/:id` | One record |
| | `GET /people`, `/funds`, `/departments`, `/years`, `ACCOUNT/holds`, `ACCOUNT/entries`, `/years/:year/transfers` | A page of `items`. Pass its `next` as `?from=` until that's null. All take `limit`, and transfers take `status` |
| Anyone | `GET /healthz` | Whether it's up |

A transfer is `pending`, and `awaiting` either `finance` or the `council`, until it's `applied`,
`rejected` by finance, `withdrawn`, `defeated` in a vote, `expired` when its year closes, or
`unfunded`, which means that the council passed it when its money was no longer free. An applied one
has `authorized_by`, with the officer who approved it or the members who voted for it. Its `vote` has
who is `present`, their `ballots`, and `roll_calls`, which is every attendance that was accepted,
oldest first, each with its sorted `present` and who `recorded` it and when.

A restriction that names a `commitment` covers just what remains of it, and the commitment then counts
as made from that restriction. So the restriction starts with `remaining` 0, the account's figures
don't change, and whatever is released from the contract goes to the restriction. Its refusals are
422 `unknown_hold` if that isn't one of the account's commitments, then 409 `already_restricted`, then
422 `wrong_amount`.

## Seats and roll calls

A new council member begins a seat, unless `succeeds` is the id of another member, revoked or not.
They then share that member's seat, with everyone else who shares it. Their listing shows `succeeds`,
which never changes. It gets 400 on any other role, and 422 `not_a_member` if it names no council member.

An attendance that lists two people of one seat gets 409 `same_seat`. Whoever has voted stays present,
so their ballot stands for their seat. **This relies on the administrator naming whom a member
succeeds.** A replacement who is added without `succeeds` has a new seat, and a vote of their own. To
correct that before they vote, revoke them and add them again under a new id.

Once a vote has 100 roll calls, an attendance gets 409 `too_many`, after its other refusals. The
exception is when closing would get `no_quorum`, and this attendance gives the vote a quorum.

## Refunds

A refund is an entry of its own, and lowers the account's `spent`. Its expenditure keeps its `amount`,
and shows the sum of its refunds as `refunded`. The caller, year, account and body are checked as for
an expenditure. Then it gets 422 `unknown_expenditure` unless the id is an expenditure of that account
in that year, and 409 `over_refunded` if it's for more than is left.

The money goes back where it came from. Free money is free again, and a payment from a contract or a
restriction returns to it, where finance can spend or release it. The refund's `hold` says which hold
got it. That's a new commitment if the contract has come under a restriction since the payment.

## Closing a year

A close is one change. Its pending requests expire, and its holds are carried into the next year:

- Each commitment with money remaining becomes a new one for that amount. A restriction is carried if
  money remains in it or its commitments, and they stay under it. A new hold has `carried_from`, the
  old one's id.
- Holds go to the account with the same code, which is created with `adopted` 0 if it's missing.
  `{"accounts": {"old-code": "new-code"}}` sends them to another existing account in the same fund.
  They go to another department only if their old account is named there, even with its own code.
- The closed year's balances show `carried_out`, and the next year's `appropriation` rises by
  `carried_in`. Free money isn't carried.
- A release that would make carried money free adds it to `lapsed`, and lowers the `appropriation`.

After `wrong_phase`, it has these refusals, in order. Each changes nothing, and its message names the
accounts or transfers at fault.

| Refusal | When |
|-|-|
| 409 `earlier_year_open` | The year just before is open |
| 409 `vote_open` | A pending request has a ballot |
| 409 `next_year_not_open` | There's something to carry, and no open year to take it |
| 422 `unknown_account` | A code in `accounts` isn't in its year |
| 409 `over_restricted` | Older restrictions make an account's spent, committed and restricted exceed its appropriation |
| 409 `wrong_fund` | A hold would change funds |
| 409 `wrong_department` | A hold would change departments, and its old account isn't named in `accounts` |
| 409 `too_many` | The next year would have over 20,000 accounts |

Closing 20,000 accounts with two holds each, all with the longest descriptions, takes about 4 s while
other writes wait, and takes the server's memory from 0.5 GB to 1.4 GB. A close may write 1 GiB, which
is a little over 100,000 holds or expiring requests of that size. It may also use 4 GiB of memory and
60 s of CPU time. Past one of those limits it changes nothing, and gets 413, or 422 for the time. Its
body can have 4 MiB, which is enough to name every account.

Other writes wait for a close however long it takes, up to its limit of five minutes. One of 450,000
short commitments takes 10 to 20 s. Reads go on meanwhile, unless very many writes are waiting.

One thing can still cut in: the store forgets each `Idempotency-Key` a day after its write. If it does
that during a close that takes over 10 s, the close may get 503 `unavailable`, and changes nothing.
Send it again. If that keeps happening, close the year at a time of day when nobody sent a key the day
before.

## What's proved, and what's tested

The rules under the next four headings are proved of every change that any route saves. They're also
checked on each change as the server runs (src/rules.stet). They limit what can be saved, and don't
promise that a request succeeds, such as that a vote can always be closed.

A *hold* is a commitment to a contract, or a restriction. Money is *free* if it's neither spent nor
held.

### Spending and holds

- An account's `spent` is its expenditures less their refunds. Its `committed` and `restricted` are
  what remains of its holds. No entry is changed or removed.
- Once a year is open, nothing lowers an account's appropriation below the sum of those three. If
  carried money lapses, it leaves its hold and the appropriation together.
- What remains of a hold changes by exactly the payments, refunds, releases and commitments that are
  recorded against it.
- Money becomes free again only when a finance officer releases it, or refunds an expenditure of free
  money. What's released from a contract under a restriction goes back to that restriction.
- A refund is of an expenditure in the same account and open year, and for no more than is left of it.
- A refund of a payment from a hold goes back to that hold. If the contract was restricted after the
  payment, it goes to a new commitment with the same description and no restriction.
- A new restriction takes only free money, or else covers just what remains of one unrestricted
  contract. It never covers money that's spent or already restricted.
- No more than a restriction's amount is spent under it, counting its contracts and less their refunds.
- Spending or committing from a restriction leaves enough for the account's other restrictions that
  come first. NOTES.md has the order.

The rules about refunds and restrictions rely on three things that are only tested: adding up an
expenditure's earlier refunds, adding up an account's restricted money, and telling whether a payment or
a restriction came first.

An older restriction, from before they could name a contract, may cover one that it doesn't name. No
proof counts that contract as being under it.

### Transfers and people

- Only a department's head requests a transfer from its accounts. Only a finance officer, or the
  clerk closing a vote, applies one, and the saved record names them and the time.
- A transfer that's applied without a vote leaves its department's yearly total within the threshold.
  That total adds up all of the transfers that were applied from the department that year.
- Finance rejects only requests that would stay within the threshold, and the council takes up only
  the others.
- A transfer is decided once, and its record never changes afterward.
- An open year's appropriations change by exactly the transfers that are applied, what's carried in and
  what lapses. Transfers leave their total the same.
- A reversal is for an applied transfer's amount, between the same accounts in the other direction.
  A transfer has at most one that's pending or applied.
- Only the administrator changes people and years.
- A successor is a council member, and shares the seat of the member they succeed. Nobody's seat changes.
- A year opens only if at least as many seats as its quorum have an unrevoked member.

### Votes

- A vote is decided only if a quorum is present, each of whom is a current member or has a ballot. It
  passes exactly when the city's majority of them voted yes, and never on a tie or a minority.
- No two people who are present at a vote share a seat, so no seat counts twice toward its quorum or
  its majority.
- A transfer that passes is applied, unless its money is no longer free.
- No ballot is removed, and a member who has one stays present, so a vote that closes counts them all.
  A request that has a ballot ends only by its vote.
- A transfer is never defeated while the members present who haven't voted could still pass it.
- Only the clerk records attendance, and only a member casts their own ballot. Closing a vote adds
  nobody to its attendance, and drops just those who have left the council without voting.
- Each change that the clerk makes to an open vote's attendance adds a roll call, with that list, the
  clerk and the time. No roll call is changed or removed.
- A vote gets a roll call past its hundredth only if it lacked a quorum, and that one gives it one.

### Carrying money into the next year

- Closing a year changes none of its holds. Each hold that it adds to the next year continues one of
  them, in the same fund, with the same description and remaining money, and under the same restriction.
  Adding up a carried restriction's `amount` is only tested.
- What's carried in equals what's carried out, and all of it is held.
- Carried money never becomes available, even after it's refunded or comes under another hold. What
  lapses is exactly the carried money that's released and doesn't go back to a restriction.
- A request expires only as its year closes, and its record names the administrator and the time.

That a year's close leaves nothing behind isn't proved, but is checked on every close: each hold with
money remaining is carried exactly once, each account's `carried_out` is all of its committed and
restricted money, and no request stays pending.

It's proved of the code that carries holds, but not checked as the server runs, that a hold changes
departments only if its account is among the names that the code is given. Reading those from the
close's body is only tested.

### Replies, and where the proofs stop

These are proved of the values that replies are made from:

- An applied transfer's `authorized_by` names the officer who approved it, or else each member who
  was present and voted yes, and nobody else. No other transfer has one.
- A transfer's accounts, amount, status, `requested` and `decided` are the stored ones.
- A person's listing is the same whatever their token is. That `is_active` rightly says whether they
  have one is only tested.

The proofs stop at the saved data and those values. They trust the store, the HTTP and JSON libraries,
and sign-in to say who is calling and whether that's the administrator. They can't tell whether the
clerk's attendance, the administrator's successions or finance's records are true, so a mistaken refund
or release can free money that's then transferred. The majority is of those present, so marking absent
or revoking a member who hasn't voted can still change a vote's result.

The rest is only tested:

- That fair requests are accepted, and what's recorded is what was sent, or copied from last year.
- Which refusal a close gets, what it names, and which account each hold goes to.
- That a route replies with the transfer that was asked for, and all the other figures and fields.
- That the people, years, votes and restrictions which earlier versions saved are read as NOTES.md says.
- That a vote at its limit of roll calls can close, and that other writes wait for a year's close.
- Sign-in, retries, and that no other reply depends on anyone's token.

The tests include callers who act at the same time, crashes and disk faults, every route as every role,
changes that break each rule on purpose, and the built server with 20,000 accounts, 40,000 holds, 1,000
council members and a close that's held up for over 10 s. They also compare the server with a plain
model (src/model.tests), to the cent, over two years with different policies, every kind of hold, refund
and decision, members who leave, return and succeed each other, and holds that are carried twice.
