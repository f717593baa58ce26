"""Starts the built server, and calls it as the page would."""
import contextlib
import http.cookiejar
import json
import os
import pathlib
import re
import subprocess
import tarfile
import time
import urllib.error
import urllib.request

URL = os.environ["URL"].rstrip("/")
PASSWORD = "a-long-password"
SERVER_LOG = pathlib.Path("server.log")
browser = urllib.request.build_opener(
    urllib.request.ProxyHandler({}),
    # As in a browser, a secure cookie is also sent to this machine by plain HTTP.
    urllib.request.HTTPCookieProcessor(
        http.cookiejar.CookieJar(http.cookiejar.DefaultCookiePolicy(secure_protocols=["http"]))
    ),
)


class Refusal(Exception):
    """The server answered a call with an error. This has the export, the status and the reply."""


def call(export, **arguments):
    body = json.dumps(arguments, ensure_ascii=False).encode()
    headers = {"content-type": "application/json", "origin": URL}
    try:
        with browser.open(urllib.request.Request(f"{URL}/_calls/{export}", body, headers)) as reply:
            return json.loads(reply.read() or "null")
    except urllib.error.HTTPError as refusal:
        raise Refusal(f"{export}: {refusal.code} {refusal.read().decode()}") from None


def refusal_of(export, **arguments):
    """Makes a call that has to be refused, and returns what the server said."""
    try:
        call(export, **arguments)
    except Refusal as refusal:
        return str(refusal)
    raise AssertionError(f"{export} was accepted")


def timed(export, **arguments):
    start = time.monotonic()
    result = call(export, **arguments)
    print(f"{export}: {(time.monotonic() - start) * 1000:.0f} ms")
    return result


def wait_for_server():
    for _ in range(300):
        try:
            return browser.open(f"{URL}/healthz").close()
        except OSError:
            time.sleep(0.1)
    raise SystemExit("The server didn't start.")


def ref(kind, number):
    return {"kind": kind, "number": number}


def fell(number):
    call("rulings/rule", seen={"number": number, "remark_count": 0}, verdict="is_false", note="No.")


def begun_now(statement):
    """What a form would send, if it was opened just now."""
    return statement | {"known": {"begun": call("decisions/next_serial")}}


def restating(number, change, note):
    now = begun_now(change["now"]) | {"note": note}
    return {"decision": number, "change": {"was": change["was"], "now": now}}


def confirm(number, note):
    call("deciding/confirm", seen=call("decisions/one", number=number)["recheck"], note=note)


def unpack(old_log):
    os.mkdir("data", 0o700)
    with tarfile.open(pathlib.Path(__file__).with_name(old_log)) as archive:
        archive.extractall()


def sign_in(name):
    call("account/sign_in", email=f"{name}@example.com", password=PASSWORD)


def invite(name):
    """The architect invites an engineer, who accepts by the link that the server prints."""
    email = f"{name}@example.com"
    call("people/invite", name=name, email=email, role="engineer")
    link = rf'to "{re.escape(email)}".*?/reset#(\w+)'
    for _ in range(300):
        if mail := re.search(link, SERVER_LOG.read_text(), re.DOTALL):
            return call("reset/set_password", code=mail[1], password=PASSWORD)
        time.sleep(0.1)
    raise SystemExit(f"No invitation was sent to {email}.")


@contextlib.contextmanager
def signed_in_as_architect():
    settings = {"ADMIN_EMAIL": "ines@example.com", "ADMIN_PASSWORD": PASSWORD, "SMTP": "log"}
    with SERVER_LOG.open("w") as log:
        server = subprocess.Popen([os.environ["PROGRAM"]], env=os.environ | settings, stderr=log)
    try:
        wait_for_server()
        sign_in("ines")
        yield
    finally:
        server.terminate()
        server.wait()
