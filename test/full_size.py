#!/usr/bin/env python3
"""Runs the built server with a long list, and races real requests for one barber across its cores."""

import datetime
import http.client
import json
import os
import subprocess
import tempfile
import time
import uuid
from concurrent.futures import ThreadPoolExecutor

BARBERS, DAYS, ASKED_TO_EACH_DAY, TAKE_BACKS, IMPORTED = 300, 100, 30, 200, 1000
PORT = int(os.environ["PORT"])
EMAIL, PASSWORD = "coordinator@example.com", "a-long-password"
cookie = ""


def call(name, **arguments):
    """Calls an export as the page would, and returns whether it succeeded, with its result."""
    global cookie
    connection = http.client.HTTPConnection("127.0.0.1", PORT, timeout=30)
    headers = {"Content-Type": "application/json", "Idempotency-Key": str(uuid.uuid4()), "Cookie": cookie}
    connection.request("POST", f"/_calls/{name}", json.dumps(arguments), headers)
    response = connection.getresponse()
    body = response.read()
    connection.close()
    if new_cookies := response.headers.get_all("Set-Cookie"):
        cookie = "; ".join(each.split(";")[0] for each in new_cookies)
    return response.status == 200, json.loads(body or "null")


def must(name, **arguments):
    succeeded, result = call(name, **arguments)
    assert succeeded, (name, result)
    return result


def sign_in_once_started():
    for _ in range(300):
        try:
            return must("account/sign_in", email=EMAIL, password=PASSWORD)
        except ConnectionRefusedError:
            time.sleep(0.1)
    raise SystemExit("the server didn't start")


def add_barber(name, rest_days):
    details = {"name": name, "rest_days": rest_days, "note": "", "contact": {"phone": "", "email": None}}
    return must("barbers/add", details=details)


def check(pool):
    sign_in_once_started()
    dates = [str(datetime.date.today() + datetime.timedelta(weeks=n + 1)) for n in range(DAYS)]
    for date in dates:
        must("days/add", date=date, setup={"chairs": 20, "hours": ""})
    ids = [add_barber(f"Barber {n}", rest_days=0) for n in range(BARBERS)]
    bookings = [(dates[n // ASKED_TO_EACH_DAY], ids[n % BARBERS]) for n in range(DAYS * ASKED_TO_EACH_DAY)]
    list(pool.map(lambda it: must("invitations/invite", date=it[0], barber_id=it[1]), bookings))

    # Thirty new barbers count as fifteen, so it takes ten more to fill twenty chairs.
    assert must("plans/for_day", date=dates[-1])["forecast"]["to_ask"] == 10

    # The first screen's reply mustn't grow with the barbers as well as the days.
    overview = must("plans/overview")
    assert len(overview["coming"]) == DAYS and len(json.dumps(overview)) < 500 * DAYS

    for n in range(20):
        barber = add_barber(f"Rested {n}", rest_days=7)
        replies = pool.map(lambda date: call("invitations/invite", date=date, barber_id=barber), dates[:8])
        assert sum(succeeded for succeeded, _ in replies) == 1

    check_putting_back_on(pool, ids)
    check_taking_back(pool, dates[0])
    check_importing(pool, dates[0])


def check_putting_back_on(pool, ids):
    date = str(datetime.date.today() + datetime.timedelta(days=3))
    must("days/add", date=date, setup={"chairs": 99, "hours": ""})

    def confirm(barber):
        must("invitations/invite", date=date, barber_id=barber)
        must("invitations/set_reply", date=date, barber_id=barber, seen="unanswered", reply="confirmed")

    list(pool.map(confirm, ids))
    for is_canceled in [True, False]:
        must("days/set_canceled", date=date, is_canceled=is_canceled)
    guests = must("plans/for_day", date=date)["guests"]
    assert [(guest["reply"], guest["needs_telling"]) for guest in guests] == [("unanswered", True)] * BARBERS


def check_taking_back(pool, date):
    barber = add_barber("Often a slip", rest_days=30)
    for _ in range(TAKE_BACKS):
        must("invitations/invite", date=date, barber_id=barber)
        asked_at = must("profiles/one", id=barber)["volunteer"]["last_asked"]
        arguments = {"date": date, "barber_id": barber, "seen_asked_at": asked_at}
        replies = pool.map(lambda _: call("invitations/take_back", **arguments), range(4))
        assert sum(succeeded for succeeded, _ in replies) == 1

    assert len(must("profiles/one", id=barber)["take_backs"]) == TAKE_BACKS
    must("barbers/delete", id=barber, seen_name="Often a slip")


def largest_sheet(letter, count):
    """Every cell is at its limit, nearly all in characters that JSON makes six bytes of."""
    last_asked = datetime.date.today() - datetime.timedelta(days=2)
    address = f"{'a' * 64}@{'b' * 63}.{'c' * 63}.{'d' * 57}.org"
    rows = [f"{n:04}{'é' * 96},{letter * 39}1,{address},999,{letter * 500},{last_asked},999,999" for n in range(count)]
    return "\n".join(["Name,Phone,Email,Rest days,Note,Last asked,Asked,Came", *rows])


def check_importing(pool, date):
    settings = must("shelter/about")["settings"]
    must("shelter/update", change={"was": settings, "now": settings | {"time_zone": "America/New_York"}})
    listed = len(must("barbers/list"))
    too_long = largest_sheet("é", IMPORTED + 1)
    assert not call("imports/confirm", sheet=too_long, seen=must("imports/preview", sheet=too_long)["rows"])[0]

    for separator, kind in [("\t", "problems"), (",", "warnings")]:
        rows = [f'Name{separator}Note', *(f'Joined {n}{separator}"{"é" * 498}{separator}\n"' for n in range(IMPORTED))]
        remarks = must("imports/preview", sheet="\n".join(rows))[kind]
        assert [it["line"] for it in remarks] == list(range(2, 2 * IMPORTED + 2, 2))

    # The first sheet adds the barbers, and the second changes them all.
    for letter in ["é", "\x01"]:
        sheet = largest_sheet(letter, IMPORTED)
        preview = must("imports/preview", sheet=sheet)
        assert len(preview["rows"]) == IMPORTED and not preview["problems"]
        replies = pool.map(lambda _: call("imports/confirm", sheet=sheet, seen=preview["rows"]), range(3))
        assert sum(succeeded for succeeded, _ in replies) == 1
        assert [barber["note"] for barber in must("barbers/list")[listed:]] == [letter * 500] * IMPORTED

    contacts = [listing["contact"] for listing in must("phone_book/list")[listed:]]
    assert [(it["phone"], len(it["email"])) for it in contacts] == [("\x01" * 39 + "1", 254)] * IMPORTED

    others = must("plans/for_day", date=date)["others"]
    assert sum(barber["rest_days"] == 999 and barber["availability"] != "free" for barber in others) == IMPORTED


with tempfile.TemporaryDirectory() as folder, ThreadPoolExecutor(8) as pool:
    settings = {"DATA": f"{folder}/data", "ADMIN_EMAIL": EMAIL, "ADMIN_PASSWORD": PASSWORD}
    with open(f"{folder}/log", "w") as log:
        server = subprocess.Popen([os.environ["PROGRAM"]], env=os.environ | settings, stderr=log)
    try:
        check(pool)
    finally:
        server.terminate()
        server.wait()
