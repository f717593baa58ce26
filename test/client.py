"""Starts the built server, and calls it as the page would."""
import contextlib
import http.cookiejar
import json
import os
import pathlib
import subprocess
import tarfile
import time
import urllib.error
import urllib.request

URL = os.environ["URL"].rstrip("/")
browser = urllib.request.build_opener(
    urllib.request.ProxyHandler({}),
    # As in a browser, a secure cookie is also sent to this machine by plain HTTP.
    urllib.request.HTTPCookieProcessor(
        http.cookiejar.CookieJar(http.cookiejar.DefaultCookiePolicy(secure_protocols=["http"]))
    ),
)


def call(export, **arguments):
    body = json.dumps(arguments, ensure_ascii=False).encode()
    headers = {"content-type": "application/json", "origin": URL}
    try:
        with browser.open(urllib.request.Request(f"{URL}/_calls/{export}", body, headers)) as reply:
            return json.loads(reply.read() or "null")
    except urllib.error.HTTPError as refusal:
        raise SystemExit(f"{export}: {refusal.code} {refusal.read().decode()}")


def timed(export, **arguments):
    start = time.monotonic()
    result = call(export, **arguments)
    print(f"{export}: {(time.monotonic() - start) * 1000:.0f} ms")
    return result


def wait_for_server():
    for _ in range(300):
        try:
            return browser.open(f"{URL}/healthz").close()
        except OSError:
            time.sleep(0.1)
    raise SystemExit("The server didn't start.")


def ref(kind, number):
    return {"kind": kind, "number": number}


def fell(number):
    call("rulings/rule", seen={"number": number, "remark_count": 0}, verdict="is_false", note="No.")


def begun_now(statement):
    """What a form would send, if it was opened just now."""
    return statement | {"known": {"begun": call("decisions/next_serial")}}


def restating(number, change, note):
    now = begun_now(change["now"]) | {"note": note}
    return {"decision": number, "change": {"was": change["was"], "now": now}}


def confirm(number, note):
    call("deciding/confirm", seen=call("decisions/one", number=number)["recheck"], note=note)


def unpack(old_log):
    os.mkdir("data", 0o700)
    with tarfile.open(pathlib.Path(__file__).with_name(old_log)) as archive:
        archive.extractall()


def sign_in(name):
    call("account/sign_in", email=f"{name}@example.com", password="a-long-password")


@contextlib.contextmanager
def signed_in_as_architect():
    settings = os.environ | {"ADMIN_EMAIL": "ines@example.com", "ADMIN_PASSWORD": "a-long-password"}
    server = subprocess.Popen([os.environ["PROGRAM"]], env=settings, stderr=subprocess.DEVNULL)
    try:
        wait_for_server()
        call("account/sign_in", email=settings["ADMIN_EMAIL"], password=settings["ADMIN_PASSWORD"])
        yield
    finally:
        server.terminate()
        server.wait()
