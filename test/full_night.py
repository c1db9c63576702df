#!/usr/bin/env python3
"""Plans the largest list, with more work than a crew of 20 can fit, on the built server.

It checks the plan that the server sends against the rows that were entered, and then asks again
with stuck claims, which need a second plan. Then the stations need people, and one stays in use
all night, so that every quarter hour has to be tried. Last, someone joins whose usual jobs are the
whole list.
"""
import http.cookiejar
import json
import os
import subprocess
import tempfile
import time
import urllib.request

URL = os.environ["URL"]
OWNER = {"email": "owner@example.com", "password": "a-password"}
browser = urllib.request.build_opener(
    urllib.request.ProxyHandler({}), urllib.request.HTTPCookieProcessor(http.cookiejar.CookieJar())
)


def call(export, **arguments):
    headers = {"content-type": "application/json", "origin": URL}
    request = urllib.request.Request(f"{URL}/_calls/{export}", json.dumps(arguments).encode(), headers)
    return json.load(browser.open(request, timeout=30))


def wait_for_server():
    for _ in range(300):
        try:
            return browser.open(f"{URL}/healthz", timeout=5)
        except OSError:
            time.sleep(0.1)
    raise SystemExit("the server didn't start")


def clock(minutes_after_nine):
    hour, minute = divmod(21 * 60 + minutes_after_nine, 60)
    return f"{hour % 24:02}:{minute:02}"


def fill_the_night():
    # The zone is one where it's now around noon, so that the whole night is still ahead.
    call("nights/set_zone", zone_name=f"Etc/GMT{time.gmtime().tm_hour - 12:+}")
    call("nights/start", source="blank")
    for station in range(10):
        details = {"name": f"Station {station}", "closes": clock(station * 20)}
        station_id = call("stations/add", details=details)
        for job in range(10):
            minutes = 25 + (station * 7 + job * 13) % 40
            call("jobs/add", details={"name": f"Job {job}", "station_id": station_id, "minutes": minutes})

    for cook in range(19):
        call("people/invite", name=f"Cook {cook}", email=f"cook{cook}@example.com", role="crew")
    for place, person in enumerate(call("crew/not_on_crew")):
        call("crew/add", person_id=person["id"], leaves=clock(150 + place * 6))


def check(schedule):
    closes = {station["id"]: station["closes"]["minute"] for station in schedule["stations"]}
    leaves = {person["id"]: person["leaves"]["minute"] for person in schedule["crew"]}
    planned = [job for job in schedule["jobs"] if "planned" in job["status"]]
    assert len(schedule["jobs"]) == 100 and len(leaves) == 20 and 50 < len(planned) < 100

    taken = set()
    for job in planned:
        turn, details = job["status"]["planned"], job["details"]
        person, start, end = turn["person"]["id"], turn["start"]["minute"], turn["end"]["minute"]
        assert closes[details["station_id"]] <= start and start + details["minutes"] == end <= leaves[person]
        minutes = {(person, minute) for minute in range(start, end)}
        assert not minutes & taken
        taken |= minutes


def timed(export, **arguments):
    began = time.monotonic()
    reply = call(export, **arguments)
    seconds = time.monotonic() - began
    print(f"{export} took {seconds:.2f} s.")
    assert seconds < 5
    return reply


def check_stuck_claims(schedule):
    first, last = schedule["crew"][0], schedule["crew"][-1]
    stuck = {job["id"] for job in schedule["jobs"][:2]}
    for job_id in sorted(stuck):
        call("work/assign", id=job_id, seen_holder=None, holder=first["id"])
    call("crew/set_leaving", person_id=first["id"], change={"was": first["entered"], "now": clock(0)})

    board = timed("board/tonight")
    preview = timed("send_home/preview", person_id=last["id"])
    assert len(board["verdicts"]) == 20 and preview["outcome"]["lost_if_freed"]
    for shown in board["schedule"], preview["after"]:
        check(shown)
        assert stuck == {job["id"] for job in shown["jobs"] if "holder" in job and "unplaced" in job["status"]}


def check_cover(schedule):
    for station in schedule["stations"]:
        details = station["details"]
        call("stations/update", id=station["id"], change={"was": details, "now": details | {"people": 1}})
    call("stations/add", details={"name": "Hatch", "closes": "05:45", "people": 1})

    board = timed("board/tonight")
    timed("send_home/preview", person_id=schedule["crew"][-1]["id"])
    shown = board["schedule"]
    check(shown)
    turns = [job["status"]["planned"] for job in shown["jobs"] if "planned" in job["status"]]
    now = shown["now"]["minute"]
    assert shown["shortages"] and len(board["verdicts"]) == 20
    for minute in range(now, now + 24 * 60):
        needed = sum(it["details"]["people"] for it in shown["stations"] if minute < it["closes"]["minute"])
        there = sum(minute < person["leaves"]["minute"] for person in shown["crew"])
        cleaning = sum(turn["start"]["minute"] <= minute < turn["end"]["minute"] for turn in turns)
        assert cleaning == 0 or there - cleaning >= needed
        assert max(0, needed - there) == sum(
            it["missing"] for it in shown["shortages"] if it.get("start", shown["now"])["minute"] <= minute < it["end"]["minute"]
        )


def check_usual_jobs(schedule):
    person = schedule["crew"][-1]
    call("crew/remove", person_id=person["id"], seen=person["entered"])
    for job in schedule["jobs"]:
        usual = job["details"] | {"usual_person_id": person["id"]}
        call("jobs/update", id=job["id"], change={"was": job["details"], "now": usual})
    timed("crew/add", person_id=person["id"], leaves="05:45")

    shown = timed("board/tonight")["schedule"]
    check(shown)
    theirs = [job for job in shown["jobs"] if job.get("holder", {}).get("id") == person["id"]]
    assert len(theirs) > 3 and all("planned" in job["status"] for job in theirs)
    assert sum("holder" in job for job in shown["jobs"]) == len(theirs) + 2  # The stuck claims stay.


with tempfile.TemporaryDirectory() as folder:
    settings = {
        "DATA": f"{folder}/data",
        "SMTP": "log",
        "ADMIN_EMAIL": OWNER["email"],
        "ADMIN_PASSWORD": OWNER["password"],
    }
    server = subprocess.Popen([os.environ["PROGRAM"]], env=os.environ | settings)
    try:
        wait_for_server()
        call("account/sign_in", **OWNER)
        fill_the_night()
        board = timed("board/tonight")
        check(board["schedule"])
        assert len(board["verdicts"]) == 20
        check_stuck_claims(board["schedule"])
        check_cover(board["schedule"])
        check_usual_jobs(board["schedule"])
    finally:
        server.terminate()
        server.wait()
