#!/usr/bin/env python3
"""Fills the built server with years' worth of decisions, and with the longest that it allows."""
from client import call, fell, ref, signed_in_as_architect, timed

ASSUMPTIONS, DECISIONS = 200, 1500


def fill():
    """Each decision rests on the one before, which makes the longest chain that there can be."""
    for number in range(1, ASSUMPTIONS + 1):
        call("assumptions/record", title=f"Assumption {number}", background="")
    for number in range(1, DECISIONS + 1):
        below = ref("decision", number - 1) if number > 1 else ref("assumption", 1)
        grounds = [below, ref("assumption", 2 + number % (ASSUMPTIONS - 1))]
        statement = {"title": f"Decision {number}", "reasoning": "Why. " * 200, "grounds": grounds}
        call("deciding/record", statement=statement)


def check():
    fell(1)
    assert timed("review/summary")["totals"]["shaken"] == DECISIONS
    assert len(timed("decisions/one", number=DECISIONS)["reasons"][0]["chain"]) == DECISIONS
    assert timed("assumptions/list")[0]["resting_on_it"] == DECISIONS

    # The second of these is the largest request, since it has the longest wording twice.
    grounds = [ref("assumption", number) for number in range(2, 52)]
    for letter in "🏭🚚":
        was = call("decisions/one", number=1)["statement"]
        now = {"title": letter * 200, "reasoning": letter * 10_000, "grounds": grounds}
        timed("deciding/restate", decision=1, change={"was": was, "now": now}, note=letter * 2_000)
    assert timed("review/waiting_count") == 0


def check_many_reasons():
    """Each of 50 grounds leads to nearly 200 fallen assumptions, mostly by a long way."""
    grounds = [ref("decision", DECISIONS - back) for back in range(50)]
    top = call("deciding/record", statement={"title": "Top", "reasoning": "", "grounds": grounds})
    for number in range(2, ASSUMPTIONS + 1):
        fell(number)
    assert timed("decisions/one", number=top["number"])["entry"]["standing"] == "shaken"


with signed_in_as_architect():
    fill()
    check()
    check_many_reasons()
