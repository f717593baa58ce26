#!/usr/bin/env python3
"""Opens Review for someone whose 20 shaken decisions are at the top of a chain of 3,000."""
import json

from client import call, fell, invite, sign_in, signed_in_as_architect, timed

LENGTH = 3_000

with signed_in_as_architect():
    invite("ann")
    invite("bo")
    sign_in("ann")
    causes = [call("assumptions/record", title=f"Cause {it}", background="") for it in range(3)]
    grounds = causes
    for step in range(LENGTH):
        if step == LENGTH - 20:
            sign_in("bo")
        statement = {"title": f"Step {step}", "reasoning": "", "grounds": grounds}
        grounds = [call("deciding/record", statement=statement)]
    sign_in("ines")
    for cause in causes:
        fell(cause["number"])

    sign_in("bo")
    summary = timed("review/summary")
    assert [len(it["reasons"]) for it in summary["mine"]] == [3] * 20
    assert len(json.dumps(summary)) < 200_000
    top = summary["mine"][-1]["reasons"][0]
    assert [it["ref"]["number"] for it in top["chain"]] == [*range(2999, 2994, -1), 4, 3, 2, 1, 1]
    assert top["gap"] == {"at": 5, "size": 2_990} and top["cause"]["note"] == "No."
    whole = timed("decisions/one", number=grounds[0]["number"])["reasons"]
    assert [len(it["chain"]) for it in whole] == [LENGTH] * 3
