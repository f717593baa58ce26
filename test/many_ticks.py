#!/usr/bin/env python3
"""Sends the largest "Also confirm" form that there can be.

21 decisions share one changed ground, and each has 49 of its own, all with the longest wordings.
"""
from client import call, restating, signed_in_as_architect, timed

NOTE = "🚚" * 2_000


def record(statement):
    return call("deciding/record", statement=statement)


def fill():
    """Returns the number of the first of the 21."""
    base = call("assumptions/record", title="We have one warehouse", background="")
    was = {"title": "𠀀" * 200, "reasoning": "🏭" * 10_000, "grounds": [base]}
    change = {"was": was, "now": was | {"reasoning": "🚚" * 10_000}}
    grounds = [record(was) for _ in range(1 + 21 * 49)]
    tops = [record(was | {"grounds": [grounds[0], *grounds[1 + i :: 21]]}) for i in range(21)]
    for ground in grounds:
        call("deciding/restate", **restating(ground["number"], change, NOTE))
    return tops[0]["number"]


with signed_in_as_architect():
    page = timed("decisions/one", number=fill(), with_also=True)
    also = [it["recheck"] for it in page["also"]["listed"]]
    assert [len(it["changes"]) for it in also] == [50] * 20 and page["also"]["more"] == 0
    assert len(timed("decisions/compare", changes=also[0]["changes"])["grounds"]) == 50
    assert len(timed("decisions/candidates", numbers=[it["number"] for it in also])) == 20
    assert call("review/waiting_count") == 21
    timed("deciding/confirm", seen=page["recheck"], also=also, note=NOTE)
    assert call("review/waiting_count") == 0
