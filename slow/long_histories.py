#!/usr/bin/env python3
"""Writes more of each kind of text than a request may hold, and then opens each screen.

Run it in an empty folder, with PROGRAM set to the built server, and PORT and URL to a free port.
To try just some kinds, name them: confirmations, wordings, challenges or backgrounds.
"""
import pathlib
import sys

sys.path.insert(0, str(pathlib.Path(__file__).resolve().parent.parent / "test"))
from client import call, confirm, restating, signed_in_as_architect, timed

TOO_MANY_BYTES = 270 << 20
PROSE, NOTE = "🏭" * 10_000, "🏭" * 2_000


def enough_of(text):
    return range(TOO_MANY_BYTES // len(text.encode()))


def restate(was, now, note):
    call("deciding/restate", **restating(1, {"was": was, "now": now}, note))
    return now


def write_wordings():
    was = call("decisions/one", number=1)["statement"]
    for number in enough_of(PROSE + NOTE):
        now = was | {"title": f"Wording {number}", "reasoning": PROSE}
        was = restate(was, now, NOTE)


def write_confirmations():
    """Each needs a restatement, which takes too long to write more than a request may hold."""
    was = call("decisions/one", number=1)["statement"]
    for number in range(2_000):
        was = restate(was, was | {"title": f"To confirm {number}"}, "Again.")
        confirm(2, NOTE)


def write_challenges():
    for _ in enough_of(NOTE):
        call("rulings/challenge", number=1, note=NOTE)


def write_backgrounds():
    for number in enough_of(PROSE):
        call("assumptions/record", title=f"Assumption {number}", background=PROSE)


def open_each_screen():
    for export in ["review/waiting_count", "review/summary", "assumptions/list", "decisions/list"]:
        timed(export)
    for export in ["assumptions/one", "decisions/one"]:
        timed(export, number=1)
    timed("decisions/one", number=2)


kinds = {
    "confirmations": write_confirmations,
    "wordings": write_wordings,
    "challenges": write_challenges,
    "backgrounds": write_backgrounds,
}
with signed_in_as_architect():
    ground = call("assumptions/record", title="We have one warehouse", background="")
    for title in ["Keep one count", "Reserve at checkout"]:
        ground = call("deciding/record", statement={"title": title, "reasoning": "", "grounds": [ground]})
    for kind in sys.argv[1:] or kinds:
        print(f"Writing {kind}", flush=True)
        kinds[kind]()
        open_each_screen()
