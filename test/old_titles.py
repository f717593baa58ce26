#!/usr/bin/env python3
"""Opens a log with titles that would now be refused.

The build of commit cc0393a wrote old_titles.tar.gz. Each of ODD is the title of an assumption, of a
decision and of a wording of D7.
"""
from client import call, ref, refusal_of, restating, signed_in_as_architect, unpack

ODD = ["\0", "\u2800", "\u3164", "...", "a\0b", "倉庫は一つ"]


def titles(kind):
    return [row["title"] for row in call(f"{kind}/list")]


unpack("old_titles.tar.gz")
with signed_in_as_architect():
    assert titles("assumptions") == ["We have one warehouse", "We have one warehouse.", *ODD]
    assert titles("decisions") == [*ODD, ODD[-1]]
    assert [it["statement"]["title"] for it in call("decisions/one", number=7)["wordings"][1:]] == ODD

    # They still can't be copied, and they don't stop anything else from being written.
    for title, first in [("we have one warehouse..", "A1"), ("ab", "A7")]:
        assert f"as {first}." in refusal_of("assumptions/record", title=title, background="")
    ground = call("assumptions/record", title="Orders come slowly", background="")

    # A restatement may keep such a title, since it isn't new, but can't bring one back.
    was = call("decisions/one", number=4)["statement"]
    kept = was | {"grounds": [ground, ref("assumption", 2)]}
    renamed = kept | {"title": "Reorder once a week"}
    for change in [{"was": was, "now": kept}, {"was": kept, "now": renamed}]:
        call("deciding/restate", **restating(4, change, "Things changed."))
    back = restating(4, {"was": renamed, "now": kept}, "Back again.")
    assert "letter or a digit" in refusal_of("deciding/restate", **back)
