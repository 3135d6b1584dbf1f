#!/usr/bin/env python3
"""Records 92 days for 200 handlers in 20 teams, who all move halfway through and all cover for
another team on one more day. Then it opens the ballot, kills the server and reads it all back."""
import datetime
import tempfile
import time

from support.server import admin_of_server

CREW_SIZE = 200
TEAM_COUNT = 20
DAYS_EACH = 46
DAYS_NEEDED = 30
COVERED_DATE = "2023-12-31"


def start_trial(admin):
    for n in range(CREW_SIZE):
        admin.call("people/invite", name=f"Handler {n}", email=f"h{n}@example.com", role="handler")
    crew = [person["id"] for person in admin.call("people/list") if person["role"] == "handler"]
    terms = {
        "title": "The whole airport",
        "old_roster": {"name": "Earlies and lates"},
        "new_roster": {"name": "Long days"},
        "days_needed": DAYS_NEEDED,
        "zone": "Europe/London",
    }
    trial = admin.call("trials/create", terms=terms)
    for team in range(TEAM_COUNT):
        if team > 0:
            assert admin.call("teams/add", id=trial, name=str(team).rjust(60, "é")) == team
    for n, handler in enumerate(crew):
        admin.call("crew/add", id=trial, handler_ids=[handler], team=n % TEAM_COUNT)
    admin.call("trials/start", id=trial, agreed=terms)
    return trial, crew


def work_every_day(admin, trial, crew):
    """Handler n works n days under the old pattern, or all of them, and every day under the new."""
    for n in range(2 * DAYS_EACH):
        date = str(datetime.date(2024, 1, 1) + datetime.timedelta(n))
        pattern, workers = ("old", crew[n + 1 :]) if n < DAYS_EACH else ("new", crew)
        day = {"id": trial, "pattern": pattern}
        admin.call("days/plan", **day, first=date, last=date)
        for team in range(TEAM_COUNT):
            members = crew[(team + n // DAYS_EACH) % TEAM_COUNT :: TEAM_COUNT]
            if n == DAYS_EACH:
                admin.call("crew/move_to", id=trial, handler_ids=members, team=team, **{"from": date})
            roll = {"team": team, "handler_ids": [it for it in members if it in workers]}
            admin.call("attendance/record", **day, **roll, date=date, has_worked=True)


def cover_one_day(admin, trial, crew):
    """Only the first team works that day, and everyone else covers for it."""
    day = {"id": trial, "pattern": "new", "team": 0}
    admin.call("days/plan", **day, first=COVERED_DATE, last=COVERED_DATE)
    for n, handler in enumerate(crew):
        if n % TEAM_COUNT != 0:
            admin.call("attendance/add_cover", **day, date=COVERED_DATE, handler_id=handler)
    admin.call("attendance/record", **day, date=COVERED_DATE, handler_ids=crew, has_worked=True)


def clear_covered_day(admin, trial):
    began = time.monotonic()
    admin.call("attendance/clear", id=trial, date=COVERED_DATE, team=0)
    print(f"A roll of {CREW_SIZE} was cleared in {1000 * (time.monotonic() - began):.0f} ms.")
    lines = admin.call("attendance/roll", id=trial, date=COVERED_DATE)["lines"]
    assert [line["has_worked"] for line in lines] == [False] * (CREW_SIZE // TEAM_COUNT)


with tempfile.TemporaryDirectory() as folder:
    with admin_of_server(folder) as admin:
        trial, crew = start_trial(admin)
        work_every_day(admin, trial, crew)
        cover_one_day(admin, trial, crew)
        clear_covered_day(admin, trial)
        cover_one_day(admin, trial, crew)
        next_week = str(datetime.date.today() + datetime.timedelta(7))
        admin.call("people/set_disabled", id=crew[-1], is_disabled=True)
        admin.call("ballot/open", id=trial, voter_ids=crew[DAYS_NEEDED:], last_day=next_week)

    with admin_of_server(folder) as admin:
        began = time.monotonic()
        listed = admin.call("crew/list", id=trial)
        print(f"The crew was listed in {1000 * (time.monotonic() - began):.0f} ms.")
        assert [handler["id"] for handler in listed if handler["qualifies"]] == crew[DAYS_NEEDED:]
        assert all(len(handler["moves"]) == 1 for handler in listed)
        assert len(admin.call("days/list", id=trial)) == TEAM_COUNT * 2 * DAYS_EACH + 1
        assert all(handler["days"]["new"] == DAYS_EACH + 1 for handler in listed)
        lines = admin.call("attendance/roll", id=trial, date=COVERED_DATE)["lines"]
        assert [line["is_covering"] for line in lines] == [n % TEAM_COUNT != 0 for n in range(CREW_SIZE)]
        summary = admin.call("trials/one", id=trial)
        assert summary["is_locked"]
        assert [voter["id"] for voter in summary["disabled_voters"]] == crew[-1:]
