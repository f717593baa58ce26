#!/usr/bin/env python3
"""Fills the built server with years' worth of decisions, and with the longest that it allows."""
import http.cookiejar
import json
import os
import subprocess
import time
import urllib.error
import urllib.request

ASSUMPTIONS, DECISIONS = 200, 1500
URL = os.environ["URL"].rstrip("/")
browser = urllib.request.build_opener(
    urllib.request.ProxyHandler({}),
    # As in a browser, a secure cookie is also sent to this machine by plain HTTP.
    urllib.request.HTTPCookieProcessor(
        http.cookiejar.CookieJar(http.cookiejar.DefaultCookiePolicy(secure_protocols=["http"]))
    ),
)


def call(export, **arguments):
    body = json.dumps(arguments, ensure_ascii=False).encode()
    headers = {"content-type": "application/json", "origin": URL}
    try:
        with browser.open(urllib.request.Request(f"{URL}/_calls/{export}", body, headers)) as reply:
            return json.loads(reply.read() or "null")
    except urllib.error.HTTPError as refusal:
        raise SystemExit(f"{export}: {refusal.code} {refusal.read().decode()}")


def timed(export, **arguments):
    start = time.monotonic()
    result = call(export, **arguments)
    print(f"{export}: {(time.monotonic() - start) * 1000:.0f} ms")
    return result


def wait_for_server():
    for _ in range(300):
        try:
            return browser.open(f"{URL}/healthz").close()
        except OSError:
            time.sleep(0.1)
    raise SystemExit("The server didn't start.")


def ref(kind, number):
    return {"kind": kind, "number": number}


def fell(number):
    call("rulings/rule", seen={"number": number, "remark_count": 0}, verdict="is_false", note="No.")


def fill():
    """Each decision rests on the one before, which makes the longest chain that there can be."""
    for number in range(1, ASSUMPTIONS + 1):
        call("assumptions/record", title=f"Assumption {number}", background="")
    for number in range(1, DECISIONS + 1):
        below = ref("decision", number - 1) if number > 1 else ref("assumption", 1)
        grounds = [below, ref("assumption", 2 + number % (ASSUMPTIONS - 1))]
        statement = {"title": f"Decision {number}", "reasoning": "Why. " * 200, "grounds": grounds}
        call("deciding/record", statement=statement)


def check():
    fell(1)
    assert timed("review/summary")["totals"]["shaken"] == DECISIONS
    assert len(timed("decisions/one", number=DECISIONS)["reasons"][0]["chain"]) == DECISIONS
    assert timed("assumptions/list")[0]["resting_on_it"] == DECISIONS

    # The second of these is the largest request, since it has the longest wording twice.
    grounds = [ref("assumption", number) for number in range(2, 52)]
    for letter in "🏭🚚":
        was = call("decisions/one", number=1)["statement"]
        now = {"title": letter * 200, "reasoning": letter * 10_000, "grounds": grounds}
        timed("deciding/restate", decision=1, change={"was": was, "now": now}, note=letter * 2_000)
    assert timed("review/waiting_count") == 0


def check_many_reasons():
    """Each of 50 grounds leads to nearly 200 fallen assumptions, mostly by a long way."""
    grounds = [ref("decision", DECISIONS - back) for back in range(50)]
    top = call("deciding/record", statement={"title": "Top", "reasoning": "", "grounds": grounds})
    for number in range(2, ASSUMPTIONS + 1):
        fell(number)
    assert timed("decisions/one", number=top["number"])["entry"]["standing"] == "shaken"


settings = os.environ | {"ADMIN_EMAIL": "ines@example.com", "ADMIN_PASSWORD": "a-long-password"}
server = subprocess.Popen([os.environ["PROGRAM"]], env=settings, stderr=subprocess.DEVNULL)
try:
    wait_for_server()
    call("account/sign_in", email=settings["ADMIN_EMAIL"], password=settings["ADMIN_PASSWORD"])
    fill()
    check()
    check_many_reasons()
finally:
    server.terminate()
    server.wait()
