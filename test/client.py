"""What the scripts share, to start the built server and call it."""
import http.client
import json
import os
import secrets
import subprocess
import threading
import time
from concurrent.futures import ThreadPoolExecutor

ADMIN = secrets.token_hex(16)
NAME = "🏛" * 200
connections = threading.local()


def start():
    settings = {**os.environ, "ADMIN_TOKEN": ADMIN}
    server = subprocess.Popen([os.environ["PROGRAM"]], env=settings, stdout=subprocess.PIPE,
                              stderr=open("server.log", "ab"))
    assert server.stdout.readline(), "the server didn't start"
    return server


def send(token, method, path, body=None):
    if not hasattr(connections, "open"):
        connections.open = http.client.HTTPConnection("127.0.0.1", int(os.environ["PORT"]))
    headers = {"authorization": f"Bearer {token}", "content-type": "application/json"}
    connections.open.request(method, path, body and json.dumps(body), headers)
    reply = connections.open.getresponse()
    return reply.status, json.loads(reply.read() or "null")


def call(token, method, path, body=None):
    status, answer = send(token, method, path, body)
    assert status < 300, (method, path, status, answer)
    return answer


def together(label, work, items):
    began = time.monotonic()
    with ThreadPoolExecutor(16) as pool:
        results = list(pool.map(work, items))
    print(f"{label}: {time.monotonic() - began:.2f} s")
    return results


def timed(token, method, path, body=None):
    return together(f"{method} {path}", lambda _: call(token, method, path, body), [0])[0]


def code(number):
    return f"{number:064}"


def appoint(id, role, **more):
    return call(ADMIN, "POST", "/people", {"id": id, "name": NAME, "role": role, **more})["token"]


def open_city(accounts, members, years):
    """Returns the finance officer's token and the members'. Every account is the police's."""
    finance = appoint("fay", "finance_officer")
    for path in ["/funds/general", "/departments/police"]:
        call(finance, "PUT", path, {"name": NAME})
    tokens = together("members", lambda id: appoint(id, "council_member"), members)
    majority = {"comparison": "more_than", "numerator": 1, "denominator": 2}
    for year in years:
        call(ADMIN, "PUT", f"/years/{year}", {"threshold": 25_000, "majority": majority, "quorum": 4})

    account = {"name": NAME, "fund": "general", "department": "police", "appropriation": 100_000}
    together("accounts", lambda it: call(finance, "PUT", f"/years/{years[0]}/accounts/{it}", account),
             accounts)
    for year in years[1:]:
        call(finance, "POST", f"/years/{year}/copy-accounts")
    for year in years:
        call(ADMIN, "POST", f"/years/{year}/open")
    return finance, tokens
