#!/usr/bin/env python3
"""Opens a log that was saved before there were rechecks.

The build of commit 1f54690 wrote old_log.tar.gz. It's the log of `after_lyon`, in src/team.tests.
"""
from client import begun_now, call, confirm, ref, restating, sign_in, signed_in_as_architect, unpack


def to_recheck():
    return [row["label"] for row in call("decisions/list") if row["is_to_recheck"]]


def compared():
    [ground] = call("decisions/one", number=2)["changed_grounds"]
    return ground["change"]["relied_on"], ground["change"]["current"]


unpack("old_log.tar.gz")
with signed_in_as_architect():
    sign_in("bo")
    assert to_recheck() == ["D2"] and compared() == (1, 2) and call("review/waiting_count") == 1
    assert call("assumptions/one", number=1)["remarks"][0]["note"] == "Lyon opens in May"
    confirm(2, "It fits.")
    statement = {"title": "Ship from the nearest", "reasoning": "", "grounds": [ref("decision", 1)]}
    call("deciding/record", statement=begun_now(statement))

with signed_in_as_architect():
    sign_in("ann")
    assert to_recheck() == []
    first, second = [it["statement"] for it in call("decisions/one", number=1)["wordings"]]
    assert first["title"] == "Keep one stock count"
    change = {"was": second, "now": second | {"title": first["title"]}}
    call("deciding/restate", **restating(1, change, "Back again."))
    assert to_recheck() == ["D2", "D4"] and compared() == (2, 3)
