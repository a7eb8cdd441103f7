#!/usr/bin/env python3
"""Runs the built server on real sockets and files, at the largest sizes that it allows."""
from client import ADMIN, NAME, appoint, call, code, connections, send, start, timed, together

ACCOUNTS, MEMBERS, PAGE, REFUNDS, AMOUNT = 20_000, 1_000, 200, 5_000, 100_000_000_000
DESCRIPTION = "🏛" * 2_000
YEAR = "/years/2027"


def read(path):
    return timed(ADMIN, "GET", path)


def read_pages(path):
    """A page of large rows ends early, so this follows `next`."""
    items, cursor = [], ""
    while cursor is not None:
        page = call(ADMIN, "GET", f"{path}&from={cursor}")
        items, cursor = items + page["items"], page["next"]
    return items


def exercise():
    finance, clerk = appoint("fay", "finance_officer"), appoint("cleo", "clerk")
    majority = {"comparison": "at_least", "numerator": 2, "denominator": 3}
    call(ADMIN, "PUT", YEAR, {"threshold": 100, "majority": majority, "quorum": MEMBERS})
    for number in range(100):
        for kind in ["funds", "departments"]:
            call(finance, "PUT", f"/{kind}/{code(number)}", {"name": NAME})

    def add_account(number):
        account = {"name": NAME, "fund": code(number // 200 % 100),
                   "department": code(number % 100), "appropriation": AMOUNT}
        return send(finance, "PUT", f"{YEAR}/accounts/{code(number)}", account)[0]

    assert together("accounts", add_account, range(ACCOUNTS)) == [201] * ACCOUNTS
    assert add_account(ACCOUNTS) == 409
    members = [code(number) for number in range(MEMBERS)]
    tokens = together("members", lambda id: appoint(id, "council_member"), members)
    call(ADMIN, "POST", f"{YEAR}/open")
    head = appoint("pol", "department_head", department=code(0))

    def ask(source, amount):
        body = {"from": code(source), "to": code(1), "amount": amount, "reason": DESCRIPTION}
        return "/transfers/" + call(head, "POST", f"{YEAR}/transfers", body)["id"]

    # Of many $1 requests that arrive together, just $100 gets through without the council.
    def ask_and_approve(_):
        return send(finance, "POST", ask(0, 1) + "/approve")[0]

    statuses = together("approvals", ask_and_approve, range(2 * PAGE))
    refused = 2 * PAGE - 100
    assert sorted(statuses) == [200] * 100 + [409] * refused

    large = ask(100, AMOUNT)
    call(clerk, "PUT", f"{large}/attendance", {"present": members})
    together("ballots", lambda it: call(it, "PUT", f"{large}/ballot", {"choice": "yes"}), tokens)
    call(ADMIN, "DELETE", f"/people/{members[0]}")
    assert send(clerk, "PUT", f"{large}/attendance", {"present": members[1:]})[0] == 409
    together("roll calls", lambda it: call(clerk, "PUT", f"{large}/attendance", {"present": it}),
             [members] * 20)
    closed = call(clerk, "POST", f"{large}/close")
    assert closed["authorized_by"]["people"] == members
    assert [it["present"] for it in closed["vote"]["roll_calls"]] == [members] * 21
    call(ADMIN, "POST", f"/people/{members[0]}/token")

    books = f"{YEAR}/accounts/{code(2)}"
    order = call(finance, "POST", f"{books}/commitments", {"amount": AMOUNT, "contract": DESCRIPTION})
    law = {"amount": AMOUNT, "purpose": DESCRIPTION, "commitment": order["id"]}
    assert call(finance, "POST", f"{books}/restrictions", law)["remaining"] == 0

    def take_up(transfer):
        call(clerk, "PUT", f"/transfers/{transfer['id']}/attendance", {"present": members})

    pending = f"{YEAR}/transfers?status=pending&limit={PAGE}"
    together("attendance", take_up, read_pages(pending))
    assert [len(it["vote"]["present"]) for it in read_pages(pending)] == [MEMBERS] * refused


def end_years():
    """Closes 2027, and then 2028 with two holds in every account."""
    finance = appoint("fred", "finance_officer")
    for year in [2028, 2029]:
        call(ADMIN, "PUT", f"/years/{year}", call(ADMIN, "GET", YEAR)["policy"])
    extra = {"name": NAME, "fund": code(0), "department": code(0), "appropriation": 0}
    call(finance, "PUT", "/years/2029/accounts/extra", extra)
    assert timed(finance, "POST", "/years/2028/copy-accounts") == {"added": ACCOUNTS}
    assert send(finance, "POST", "/years/2029/copy-accounts")[1]["error"] == "too_many"
    for year in [2028, 2029]:
        call(ADMIN, "POST", f"/years/{year}/open")
    timed(ADMIN, "POST", f"{YEAR}/close")

    def add_holds(number):
        books = f"/years/2028/accounts/{code(number)}"
        law = call(finance, "POST", f"{books}/restrictions", {"amount": AMOUNT, "purpose": DESCRIPTION})
        order = {"amount": 1, "contract": DESCRIPTION, "restriction": law["id"]}
        call(finance, "POST", f"{books}/commitments", order)

    together("holds", add_holds, range(ACCOUNTS))
    del connections.open  # It may have been idle for too long.
    renamed = {code(number): code(number + 1) for number in range(ACCOUNTS)}
    status, refusal = send(ADMIN, "POST", "/years/2028/close", {"accounts": renamed})
    assert status == 422 and refusal["message"].count(" in 2029") == ACCOUNTS
    assert send(ADMIN, "POST", "/years/2028/close")[1]["error"] == "too_many"
    timed(ADMIN, "POST", "/years/2028/close", {"accounts": {code(0): "extra"}})


def refund():
    """Pays the largest contract, which has been carried twice, and takes that back in many parts."""
    finance, books = appoint("flo", "finance_officer"), f"/years/2029/accounts/{code(2)}"
    order = next(it for it in read(f"{books}/holds")["items"] if it["remaining"] == AMOUNT)
    invoice = {"amount": AMOUNT, "description": DESCRIPTION, "hold": order["id"]}
    paid = call(finance, "POST", f"{books}/expenditures", invoice)
    part = {"amount": AMOUNT // REFUNDS, "description": DESCRIPTION, "expenditure": paid["id"]}
    statuses = together("refunds", lambda _: send(finance, "POST", f"{books}/refunds", part)[0],
                        range(REFUNDS + 100))
    assert sorted(statuses) == [201] * REFUNDS + [409] * 100
    assert read(f"{books}/entries?limit={PAGE}")["items"][0]["refunded"] == AMOUNT


server = start()
try:
    exercise()
    end_years()
    refund()
    server.kill()
    server.wait()

    server = start()
    budget = read(f"{YEAR}/budget")
    assert budget["balance"]["appropriation"] == ACCOUNTS * AMOUNT
    parts = [part for fund in budget["funds"] for part in fund["departments"]]
    assert sum(len(part["accounts"]) for part in parts) == ACCOUNTS
    assert read(f"{YEAR}/departments/{code(0)}")["transferred"] == AMOUNT + 100

    carried = read("/years/2029/budget")["balance"]
    assert carried["carried_in"] == (ACCOUNTS + 1) * AMOUNT and carried["available"] == 0
    assert carried["committed"] == ACCOUNTS + AMOUNT and carried["spent"] == 0

    server.terminate()
    assert server.wait(30) == 0
finally:
    server.kill()
