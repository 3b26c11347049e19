#!/usr/bin/env python3
"""Runs the built server with a large dealership's book, and times its heaviest queries.

Forty cars are fully reserved for two months, or for as many three-day rounds as the argument says.
Half of them are then delayed for most of a year, so that half of the reservations go short, and
each needs a long search for other dates. Hundreds then go on standby, most for a whole year.
"""
import datetime
import json
import os
import subprocess
import sys
import tempfile
import time
import urllib.error
import urllib.request

CARS, STAY_DAYS = 40, 3
ROUNDS = int(sys.argv[1]) if sys.argv[1:] else 20
MAX_SECONDS = 5  # A request may use 10 s of CPU, and every screen waits for the call list.
URL = os.environ["URL"].rstrip("/")
browser = urllib.request.build_opener(
    urllib.request.ProxyHandler({}), urllib.request.HTTPCookieProcessor()
)


def call(export, **arguments):
    headers = {"content-type": "application/json", "origin": URL}
    request = urllib.request.Request(f"{URL}/_calls/{export}", json.dumps(arguments).encode(), headers)
    try:
        return json.loads(browser.open(request, timeout=60).read() or "null")
    except urllib.error.HTTPError as refusal:
        raise SystemExit(f"{export}: {refusal.code} {refusal.read().decode()}")


def timed(export, **arguments):
    start = time.monotonic()
    result = call(export, **arguments)
    seconds = time.monotonic() - start
    print(f"{export}: {seconds * 1000:.0f} ms")
    assert seconds < MAX_SECONDS, f"{export} is too slow"
    return result


def wait_for_server():
    for _ in range(300):
        try:
            return browser.open(f"{URL}/healthz", timeout=5)
        except OSError:
            time.sleep(0.1)
    raise SystemExit("The server didn't start.")


def check_large_book():
    call("account/sign_in", email="meg@example.com", password="a-long-password")
    today = datetime.date.fromisoformat(call("department/today"))

    def day(offset):
        return str(today + datetime.timedelta(offset))

    def reserve(first, last):
        contact = {"customer": {"name": "Kim"}, "phone": "555-0100"}
        return call("reserving/reserve", contact=contact, stay={"first": day(first), "last": day(last)})

    def seen(number):
        return call("lookup/one", number=number)["entry"]["version"]

    for n in range(CARS):
        call("fleet/add", details={"tag": f"L{n}", "model": "Camry"})

    loans = [reserve(1, STAY_DAYS - 1) for _ in range(CARS)]
    for number, car in zip(loans, call("fleet/list")):
        call("lending/hand_over", seen=seen(number), car_id=car["id"], last=day(STAY_DAYS - 1))

    newer_half = []
    for first in range(STAY_DAYS, STAY_DAYS * (ROUNDS + 1), STAY_DAYS):
        numbers = [reserve(first, first + STAY_DAYS - 1) for _ in range(CARS)]
        newer_half += numbers[CARS // 2 :]

    for number in loans[: CARS // 2]:
        call("lending/delay", seen=seen(number), last=day(360), note="")

    board = timed("board/overview", week=0)
    assert sorted(it["entry"]["number"] for it in board["shortages"]) == newer_half
    assert all(it["offers"] for it in board["shortages"])
    calls = timed("call_list/mine")["calls"]
    assert len(calls) == len(newer_half)
    timed("call_list/record", seen=calls[0]["topic"], was_reached=True, note="")

    # One more late car costs one customer in each round, and its line names them all.
    assert len(timed("lending/cost_of_delay", number=loans[-1], last=day(360))) == ROUNDS
    timed("lending/delay", seen=seen(loans[-1]), last=day(360), note="")
    assert call("lookup/one", number=loans[-1])["history"][0]["summary"].count("Kim (") == ROUNDS

    # New customers wait for the whole year, and some who are short for their dates and two more.
    contact = {"customer": {"name": "Lee"}, "phone": "555-0100"}
    for _ in range(10 * ROUNDS):
        call("standing_by/add", contact=contact, stay={"first": day(0), "last": day(365)})

    for waiting in [it["entry"] for it in board["shortages"]][:: CARS // 10]:
        first = datetime.date.fromisoformat(waiting["stay"]["first"])
        stay = {"first": str(first), "last": str(first + datetime.timedelta(STAY_DAYS + 1))}
        call("standing_by/add_for", seen=seen(waiting["number"]), stay=stay)

    assert not timed("call_list/mine")["standbys"]

    # With the late cars back and ten more, the ten oldest are ready, and every day is full again.
    assert len(timed("lending/record_return", seen=seen(loans[-1]))) == ROUNDS
    for number in loans[: CARS // 2]:
        call("lending/record_return", seen=seen(number))

    for n in range(CARS, CARS + 10):
        call("fleet/add", details={"tag": f"L{n}", "model": "Camry"})

    ready = [it["entry"] for it in timed("call_list/mine")["standbys"]]
    assert [it["id"] for it in ready if it["id"] <= 10 * ROUNDS] == list(range(1, 11))
    check = timed("availability/check", number=None, stay={"first": day(0), "last": day(365)})
    assert check["displaced"][0]["id"] == 10
    assert timed("standby_lookup/search", query={"search": "lee", "page_size": 100})["total"] == 10 * ROUNDS
    timed("standby_lookup/one", id=1)
    timed("standing_by/book", seen=ready[0]["version"])
    timed("reserving/move", seen=seen(newer_half[0]), stay={"first": day(364), "last": day(365)})

    # The trade form lists only the first matches, but a number finds the very last reservation.
    first, last = newer_half[1], newer_half[-1]
    assert len(timed("trading/partners", number=first, search="kim")) == 50
    assert [it["number"] for it in timed("trading/partners", number=first, search=str(last))] == [last]
    stays = [timed("lookup/one", number=number)["entry"]["stay"] for number in (first, last)]
    timed("trading/trade", seen=seen(first), other_seen=seen(last))
    assert [call("lookup/one", number=number)["entry"]["stay"] for number in (last, first)] == stays


with tempfile.TemporaryDirectory() as folder:
    settings = {"DATA": f"{folder}/data", "ADMIN_EMAIL": "meg@example.com", "ADMIN_PASSWORD": "a-long-password"}
    server = subprocess.Popen(os.environ["PROGRAM"], env=os.environ | settings, stderr=subprocess.DEVNULL)
    try:
        wait_for_server()
        check_large_book()
    finally:
        server.terminate()
        server.wait()
