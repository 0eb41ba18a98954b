"""What the scripts in this folder share: starting the built server and calling it, and dates."""
import contextlib
import datetime
import http.client
import json
import os
import subprocess
import time

TOKENS = {role: f"{role}-0123456789abcdef" for role in ("STAFF", "TECHNICIAN", "CENTER")}


def dates_of(years):
    """Every date of a record that ends with 2025."""
    days = round(years * 365.25)
    start = datetime.date(2026, 1, 1) - datetime.timedelta(days)
    return [str(start + datetime.timedelta(day)) for day in range(days)]


def start_server():
    settings = {f"{role}_TOKENS": f"{role.lower()}:{token}" for role, token in TOKENS.items()}
    with open("server.log", "a") as log:
        server = subprocess.Popen(
            [os.environ["PROGRAM"]], env=os.environ | settings, stdout=subprocess.PIPE, stderr=log
        )
    assert server.stdout.readline(), "the server didn't start"
    return server


def connect():
    return http.client.HTTPConnection("127.0.0.1", int(os.environ["PORT"]), timeout=60)


def call(role, method, path, body=None):
    with contextlib.closing(connect()) as connection:
        return call_on(connection, role, method, path, body)


def call_on(connection, role, method, path, body):
    headers = {"content-type": "application/json"}
    if role:
        headers["authorization"] = f"Bearer {TOKENS[role]}"
    connection.request(method, path, None if body is None else json.dumps(body), headers)
    response = connection.getresponse()
    text = response.read()
    assert response.status < 300, (method, path, response.status, text)
    return json.loads(text)


def solve():
    began, slowest = time.time(), 0
    path = "/solutions/" + call("STAFF", "POST", "/solutions", {"title": "Test"})["id"]
    while True:
        asked = time.time()
        status = call("STAFF", "GET", path)["status"]
        slowest = max(slowest, time.time() - asked)
        if status != "computing":
            break
        assert time.time() - began < 600, "the solution is taking too long"
        time.sleep(0.05)
    print(f"solved in {time.time() - began:.1f} s; the slowest reply meanwhile took {slowest:.2f} s")
    call("STAFF", "POST", path + "/publish")
