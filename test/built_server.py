"""How the scripts here and in slow/ start a built server, and call it as the page would."""
import contextlib
import http.cookiejar
import json
import os
import re
import socket
import subprocess
import time
import urllib.error
import urllib.request
import uuid
from pathlib import Path

ADMIN = {"email": "admin@example.com", "password": "a-long-password"}


def free_port():
    with socket.create_server(("127.0.0.1", 0)) as probe:
        return str(probe.getsockname()[1])


PORT = os.environ.get("PORT") or free_port()


def new_browser():
    cookies = urllib.request.HTTPCookieProcessor(http.cookiejar.CookieJar())
    return urllib.request.build_opener(urllib.request.ProxyHandler({}), cookies)


seller, manager = new_browser(), new_browser()


def call(export, browser=seller, **arguments):
    headers = {"Content-Type": "application/json", "Idempotency-Key": str(uuid.uuid4())}
    url = f"http://127.0.0.1:{PORT}/_calls/{export}"
    request = urllib.request.Request(url, json.dumps(arguments).encode(), headers)
    try:
        return json.loads(browser.open(request, timeout=60).read() or "null")
    except urllib.error.HTTPError as refusal:
        raise SystemExit(f"{export}: {refusal.code} {refusal.read()}")


def wait_for(find, seconds, describe_failure):
    for _ in range(seconds * 10):
        if found := find():
            return found
        time.sleep(0.1)
    raise SystemExit(describe_failure())


def wait_for_log(log, pattern):
    return wait_for(
        lambda: re.search(pattern, log.read_text()),
        60,
        lambda: f"The server never logged {pattern}:\n{log.read_text()}",
    )


@contextlib.contextmanager
def serving(program, folder):
    """Keeps the data in that folder, and yields the path of the log, which has the mail too."""
    log = Path(folder, "log")
    settings = {**os.environ, "PORT": PORT, "DATA": f"{folder}/data", "SMTP": "log"}
    settings |= {"ADMIN_EMAIL": ADMIN["email"], "ADMIN_PASSWORD": ADMIN["password"]}
    server = subprocess.Popen([program], env=settings, stdout=log.open("w"), stderr=subprocess.STDOUT)
    try:
        wait_for_log(log, "ready")
        yield log
    finally:
        server.terminate()
        server.wait()


def open_shop(log, shop):
    """The seller joins and opens that shop, and the admin signs in as the manager."""
    account = {"name": "Sari", "email": "sari@example.com", "password": "a-long-password"}
    call("account/join", **account)
    call("account/join", **account, code=wait_for_log(log, r"mail: +(\w+-\w+-\w+)\n")[1])
    call("shops/open", shop=shop)
    call("account/sign_in", manager, **ADMIN)
