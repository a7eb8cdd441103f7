#!/usr/bin/env python3
"""Closes a year slowly, while others write. Each of them has to wait, and nothing may fail.

Given a number of commitments, such as 450000, it closes that many. Otherwise it makes a smaller
close slow, by stopping the server in the middle for longer than the store lets a change keep others
waiting, which is 10 s.
"""
import signal
import sys
import threading
import time

from client import ADMIN, call, open_city, start, together

IS_PAUSED = len(sys.argv) == 1
HOLDS = 40_000 if IS_PAUSED else int(sys.argv[1])
ACCOUNTS = [f"a{number}" for number in range(100 if IS_PAUSED else 20_000)]
WRITERS = 8
has_closed = threading.Event()


def commit(number):
    order = {"amount": 100, "contract": f"Purchase order {number}"}
    call(finance, "POST", f"/years/2027/accounts/{ACCOUNTS[number % len(ACCOUNTS)]}/commitments", order)


def close():
    try:
        call(ADMIN, "POST", "/years/2027/close")
    finally:
        has_closed.set()
    return 0


def pause():
    time.sleep(0.2)
    if IS_PAUSED:
        assert not has_closed.is_set(), "the close is too quick to pause, so give it more holds"
        server.send_signal(signal.SIGSTOP)
        time.sleep(11)
        server.send_signal(signal.SIGCONT)
    return 0


def spend():
    """Returns how many dollars it spent."""
    dollars = 0
    while not has_closed.is_set():
        invoice = {"amount": 1, "description": "An invoice"}
        call(finance, "POST", f"/years/2028/accounts/{ACCOUNTS[0]}/expenditures", invoice)
        dollars += 1
    return dollars


server = start()
try:
    finance, _ = open_city(ACCOUNTS, ["m0", "m1", "m2", "m3"], [2027, 2028])
    together("holds", commit, range(HOLDS))
    spent = together("close", lambda work: work(), [spend] * WRITERS + [close, pause])
    balance = call(ADMIN, "GET", "/years/2028/budget")["balance"]
    assert (balance["carried_in"], balance["spent"]) == (100 * HOLDS, sum(spent))
finally:
    server.kill()
