#!/usr/bin/env python3
"""Closes a vote of 1,000 members, whose deciding ballot comes after its last roll call."""
from client import appoint, call, code, open_city, send, start, timed, together

MEMBERS = [code(number) for number in range(1_000)]

server = start()
try:
    _, tokens = open_city(["fleet", "overtime"], MEMBERS, [2027])
    clerk, head = appoint("cleo", "clerk"), appoint("pol", "department_head", department="police")
    request = {"from": "fleet", "to": "overtime", "amount": 30_000, "reason": "A reason"}
    transfer = "/transfers/" + call(head, "POST", "/years/2027/transfers", request)["id"]

    def take_attendance(_):
        status, answer = send(clerk, "PUT", f"{transfer}/attendance", {"present": MEMBERS})
        return answer.get("error", status)

    def vote_yes(token):
        call(token, "PUT", f"{transfer}/ballot", {"choice": "yes"})

    assert take_attendance(0) == 200
    together("ballots", vote_yes, tokens[:500])
    answers = together("roll calls", take_attendance, range(105))
    assert (answers.count(200), answers.count("too_many")) == (99, 6), answers
    together("last ballot", vote_yes, [tokens[500]])
    closed = timed(clerk, "POST", f"{transfer}/close")
    assert closed["status"] == "applied" and len(closed["vote"]["roll_calls"]) == 100
finally:
    server.kill()
