#!/usr/bin/env python3
"""Fills the built server with years' worth of decisions, and with the longest that it allows."""
from client import call, confirm, fell, ref, restating, signed_in_as_architect, timed

ASSUMPTIONS, DECISIONS = 200, 1500


def fill():
    """Each decision rests on the one before, which makes the longest chain that there can be."""
    for number in range(1, ASSUMPTIONS + 1):
        call("assumptions/record", title=f"Assumption {number}", background="")
    for number in range(1, DECISIONS + 1):
        below = ref("decision", number - 1) if number > 1 else ref("assumption", 1)
        grounds = [below, ref("assumption", 2 + number % (ASSUMPTIONS - 1))]
        statement = {"title": f"Decision {number}", "reasoning": "Why. " * 200, "grounds": grounds}
        call("deciding/record", statement=statement)


def check():
    fell(1)
    assert timed("review/summary")["totals"]["shaken"] == DECISIONS
    assert len(timed("decisions/one", number=DECISIONS)["reasons"][0]["chain"]) == DECISIONS
    assert timed("assumptions/list")[0]["resting_on_it"] == DECISIONS

    # The second of these is the largest request, since it has the longest wording twice.
    grounds = [ref("assumption", number) for number in range(2, 52)]
    for letter in "𠀀𠀁":  # Each of these letters takes four bytes.
        was = call("decisions/one", number=1)["statement"]
        now = {"title": letter * 200, "reasoning": letter * 10_000, "grounds": grounds}
        timed("deciding/restate", **restating(1, {"was": was, "now": now}, letter * 2_000))
    assert timed("review/summary")["totals"]["shaken"] == 0
    assert timed("review/waiting_count") == 1  # D2 rests on D1.
    confirm(2, "It fits.")
    assert timed("review/waiting_count") == 0


def check_many_changes():
    """21 decisions share 50 of the longest grounds, and each of those changes in every way."""

    def longest(letter, first):
        grounds = [ref("assumption", number) for number in range(first, first + 50)]
        return {"title": letter * 200, "reasoning": letter * 10_000, "grounds": grounds}

    change = {"was": longest("𠀀", 2), "now": longest("𠀁", 52)}
    grounds = [call("deciding/record", statement=change["was"]) for _ in range(50)]
    for _ in range(21):
        top = call("deciding/record", statement=change["was"] | {"grounds": grounds})["number"]
    for ground in grounds:
        call("deciding/restate", **restating(ground["number"], change, "🚚" * 2_000))
    assert len(timed("review/summary")["mine_to_recheck"]) == 20
    assert len(timed("decisions/one", number=top)["changed_grounds"]) == 50
    confirm(top, "🚚" * 2_000)
    assert len(timed("decisions/one", number=top)["confirmations"][0]["accepted"]) == 50


def check_many_reasons():
    """Each of 50 grounds leads to nearly 200 fallen assumptions, mostly by a long way."""
    grounds = [ref("decision", DECISIONS - back) for back in range(50)]
    top = call("deciding/record", statement={"title": "Top", "reasoning": "", "grounds": grounds})
    for number in range(2, ASSUMPTIONS + 1):
        fell(number)
    assert timed("decisions/one", number=top["number"])["entry"]["standing"] == "shaken"


with signed_in_as_architect():
    fill()
    check()
    check_many_changes()
    check_many_reasons()
