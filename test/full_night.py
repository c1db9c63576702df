#!/usr/bin/env python3
"""Plans the largest list, with more work than a crew of 20 can fit, on the built server.

It checks the plan that the server sends against the rows that were entered.
"""
import http.cookiejar
import json
import os
import subprocess
import tempfile
import time
import urllib.request

URL = os.environ["URL"]
OWNER = {"email": "owner@example.com", "password": "a-password"}
browser = urllib.request.build_opener(
    urllib.request.ProxyHandler({}), urllib.request.HTTPCookieProcessor(http.cookiejar.CookieJar())
)


def call(export, **arguments):
    headers = {"content-type": "application/json", "origin": URL}
    request = urllib.request.Request(f"{URL}/_calls/{export}", json.dumps(arguments).encode(), headers)
    return json.load(browser.open(request, timeout=30))


def wait_for_server():
    for _ in range(300):
        try:
            return browser.open(f"{URL}/healthz", timeout=5)
        except OSError:
            time.sleep(0.1)
    raise SystemExit("the server didn't start")


def clock(minutes_after_nine):
    hour, minute = divmod(21 * 60 + minutes_after_nine, 60)
    return f"{hour % 24:02}:{minute:02}"


def fill_the_night():
    # The zone is one where it's now around noon, so that the whole night is still ahead.
    call("nights/set_zone", zone_name=f"Etc/GMT{time.gmtime().tm_hour - 12:+}")
    call("nights/start", source="blank")
    for station in range(10):
        details = {"name": f"Station {station}", "closes": clock(station * 20)}
        station_id = call("stations/add", details=details)
        for job in range(10):
            minutes = 25 + (station * 7 + job * 13) % 40
            call("jobs/add", details={"name": f"Job {job}", "station_id": station_id, "minutes": minutes})

    for cook in range(19):
        call("people/invite", name=f"Cook {cook}", email=f"cook{cook}@example.com", role="crew")
    for place, person in enumerate(call("crew/not_on_crew")):
        call("crew/add", person_id=person["id"], leaves=clock(150 + place * 6))


def check(schedule):
    closes = {station["id"]: station["closes"]["minute"] for station in schedule["stations"]}
    leaves = {person["id"]: person["leaves"]["minute"] for person in schedule["crew"]}
    planned = [job for job in schedule["jobs"] if "planned" in job["status"]]
    assert len(schedule["jobs"]) == 100 and len(leaves) == 20 and 50 < len(planned) < 100

    taken = set()
    for job in planned:
        turn, details = job["status"]["planned"], job["details"]
        person, start, end = turn["person"]["id"], turn["start"]["minute"], turn["end"]["minute"]
        assert closes[details["station_id"]] <= start and start + details["minutes"] == end <= leaves[person]
        minutes = {(person, minute) for minute in range(start, end)}
        assert not minutes & taken
        taken |= minutes


with tempfile.TemporaryDirectory() as folder:
    settings = {
        "DATA": f"{folder}/data",
        "SMTP": "log",
        "ADMIN_EMAIL": OWNER["email"],
        "ADMIN_PASSWORD": OWNER["password"],
    }
    server = subprocess.Popen([os.environ["PROGRAM"]], env=os.environ | settings)
    try:
        wait_for_server()
        call("account/sign_in", **OWNER)
        fill_the_night()
        began = time.monotonic()
        board = call("board/tonight")
        seconds = time.monotonic() - began
        print(f"The board took {seconds:.2f} s.")
        check(board["schedule"])
        assert len(board["verdicts"]) == 20 and seconds < 5
    finally:
        server.terminate()
        server.wait()
