#!/usr/bin/env python3
"""Starts on a data folder that the last release without teams saved, and reads it all back.

It has two trials that need 1 day under each pattern. In both, February 22 and 23 of 2024 are old and
February 24 is new. Ann and Bo worked on 22 and 24, Cy worked on 22 and reported 24, and Ann has a
note. In "Decided", the report was declined, Ann voted new and Bo voted old.
"""
import datetime
import pathlib
import tarfile
import tempfile

from support.server import ADMIN, Client, admin_of_server

SAVED = pathlib.Path(__file__).parent / "support" / "before_teams.tar.gz"


def signed_in(name):
    client = Client()
    client.call("account/sign_in", email=f"{name}@example.com", password=ADMIN["password"])
    return client


def columns(rows, *names):
    return [tuple(row.get(name) for name in names) for row in rows]


def check_record(admin, ann, trial, is_declined):
    assert admin.call("trials/one", id=trial)["teams"] == [{"id": 0, "name": "Main"}]
    assert columns(admin.call("days/list", id=trial), "date", "pattern", "worker_count") == [
        ("2024-02-22", "old", 3),
        ("2024-02-23", "old", 0),
        ("2024-02-24", "new", 2),
    ]
    assert columns(admin.call("crew/list", id=trial), "name", "days", "qualifies") == [
        ("Cy", {"old": 1, "new": 0}, False),
        ("Ann", {"old": 1, "new": 1}, True),
        ("Bo", {"old": 1, "new": 1}, True),
    ]
    roll = admin.call("attendance/roll", id=trial, date="2024-02-24")["lines"]
    assert columns(roll, "name", "has_worked") == [("Cy", False), ("Ann", True), ("Bo", True)]
    reports = admin.call("reports/list", id=trial)
    assert columns(reports, "name", "date", "is_declined") == [("Cy", "2024-02-24", is_declined)]
    note = {"tiredness": "spent", "strains": [], "remark": "My back hurts"}
    assert columns(ann.call("notes/diary", id=trial), "date", "pattern", "note") == [
        ("2024-02-24", "new", None),
        ("2024-02-23", "old", None),
        ("2024-02-22", "old", note),
    ]


with tempfile.TemporaryDirectory() as folder:
    with tarfile.open(SAVED) as archive:
        archive.extractall(f"{folder}/data")

    with admin_of_server(folder) as admin:
        ann = signed_in("ann")
        running, decided = admin.call("trials/list")
        check_record(admin, ann, running["id"], is_declined=False)
        check_record(admin, ann, decided["id"], is_declined=True)
        assert running["stage"] == "running"
        assert decided["stage"] == {"decided": {"old": 1, "new": 1}}
        assert ann.call("ballot/paper", id=decided["id"]) == {"turnout": 2, "my_vote": "new"}

        trial = running["id"]
        tomorrow = str(datetime.date.fromisoformat(running["today"]) + datetime.timedelta(1))
        blue = admin.call("teams/add", id=trial, name="Blue")
        bo = admin.call("crew/list", id=trial)[2]["id"]
        admin.call("crew/move_to", id=trial, handler_ids=[bo], team=blue, **{"from": tomorrow})

    # The store now has rows of both kinds.
    with admin_of_server(folder) as admin:
        check_record(admin, signed_in("ann"), decided["id"], is_declined=True)
        assert columns(admin.call("crew/list", id=trial), "first_team", "moves", "qualifies") == [
            ("Main", [], False),
            ("Main", [], True),
            ("Main", [{"from": tomorrow, "team": "Blue"}], True),
        ]
