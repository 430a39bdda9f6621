#!/usr/bin/env python3
"""Imports a large register into the built server, kills it, and reads the register back. Then it
moves in a large office with one paste, and has them all leave."""
import datetime
import http.cookiejar
import json
import os
import subprocess
import tempfile
import time
import urllib.request
import uuid
from contextlib import contextmanager

ITEM_COUNT = 5_000
ISSUED_COUNT = 100
PERSON_COUNT = 500
URL = os.environ["URL"].rstrip("/")
ADMIN = {"email": "admin@example.com", "password": "a-long-test-password"}

browser = urllib.request.build_opener(
    urllib.request.ProxyHandler({}),
    urllib.request.HTTPCookieProcessor(http.cookiejar.CookieJar()),
)


def call(export, **arguments):
    headers = {"content-type": "application/json", "idempotency-key": str(uuid.uuid4())}
    request = urllib.request.Request(f"{URL}/_calls/{export}", json.dumps(arguments).encode(), headers)
    return json.load(browser.open(request, timeout=60))


def call_within_10_seconds(export, **arguments):
    start = time.monotonic()
    reply = call(export, **arguments)
    assert time.monotonic() - start < 10, f"{export} was too slow"
    return reply


def mail_counts(log):
    """Counts the invitations and the mails about offers in the server's log."""
    with open(log.name) as file:
        text = file.read()
    return text.count("To choose a password"), text.count("The office has offered you")


def wait_until_serving():
    for _ in range(300):
        try:
            return browser.open(f"{URL}/healthz", timeout=5)
        except OSError:
            time.sleep(0.1)
    raise SystemExit("The server didn't start.")


@contextmanager
def server(log=None):
    settings = {"ADMIN_EMAIL": ADMIN["email"], "ADMIN_PASSWORD": ADMIN["password"], "SMTP": "log"}
    process = subprocess.Popen([os.environ["PROGRAM"]], env=os.environ | settings, stderr=log)
    try:
        wait_until_serving()
        yield
    finally:
        process.kill()
        process.wait()


with server():
    call("account/sign_in", **ADMIN)
    me = call("account/me")["id"]
    rows = "\n".join(f"LT-{n}\tThinkPad X1 Carbon\tLaptop\tPF{n:08}" for n in range(ITEM_COUNT))
    choices = {"tag": 0, "name": 1, "kind": 2, "serial": 3}
    preview = call("imports/preview", pasted=rows, choices=choices)
    assert preview["counts"]["listed"] == ITEM_COUNT
    call("imports/confirm", pasted=rows, choices=choices, fingerprint=preview["fingerprint"])
    for item in call("items/list")[:ISSUED_COUNT]:
        offer = call("offers/issue", item_id=item["id"], person_id=me, note="")
        call("offers/accept", id=offer, seen=item["details"])
        call("offers/give_back", item_id=item["id"], note="")
    call("last_days/add", zone="UTC", person_id=me, date="2099-01-01")

with server():
    assert len(call("items/list")) == ITEM_COUNT
    [leaver] = call("leavers/list")
    assert len(leaver["holdings"]["items"]) == ISSUED_COUNT and not leaver["is_cleared"]
    assert len(leaver["holdings"]["outgoing"]) == ISSUED_COUNT
    sheet = browser.open(f"{URL}/register.csv", timeout=60).read()
    assert len(sheet.splitlines()) == ITEM_COUNT + 1

with tempfile.NamedTemporaryFile() as log, server(log):
    rows = "\n".join(
        f"PH-{n},Pixel 9,person{n % PERSON_COUNT}@example.com,Person {n % PERSON_COUNT}"
        for n in range(1, ITEM_COUNT + 1)
    )
    choices = {"tag": 0, "name": 1, "address": 2, "holder": 3}
    flawed = rows.replace("PH-4990,Pixel 9,", "PH-4990,,")
    [problem] = call("imports/preview", pasted=flawed, choices=choices)["plan"]["problems"]
    assert problem["number"] == 4_990

    preview = call_within_10_seconds("imports/preview", pasted=rows, choices=choices)
    call_within_10_seconds(
        "imports/confirm", pasted=rows, choices=choices, fingerprint=preview["fingerprint"]
    )
    assert len(call("offers/all_open")) == ISSUED_COUNT + ITEM_COUNT
    invitees = [person for person in call("people/list") if person["is_invited"]]
    assert [person["incoming_count"] for person in invitees] == [10] * PERSON_COUNT

    deadline = time.monotonic() + 40
    while min(mail_counts(log)) < PERSON_COUNT and time.monotonic() < deadline:
        time.sleep(0.2)
    assert mail_counts(log) == (PERSON_COUNT, PERSON_COUNT), mail_counts(log)

    last_day = str(datetime.date.today() + datetime.timedelta(days=7))
    for person in invitees:
        call("last_days/add", zone="UTC", person_id=person["id"], date=last_day)
    dates = [person.get("leaving_on") for person in call_within_10_seconds("colleagues/list")]
    assert dates.count(last_day) == PERSON_COUNT and dates.count(None) == 1
