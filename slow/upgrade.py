#!/usr/bin/env python3
"""Starts this build on data from the last release that took any name, and didn't date changes of details.

Run it from the project's top, after `stet build`. It builds that release from git, and then waits
for two offers to open, so it takes a few minutes.
"""
import contextlib
import http.cookiejar
import json
import os
import re
import socket
import subprocess
import tempfile
import time
import urllib.request
import uuid
from datetime import datetime, timedelta, timezone
from pathlib import Path

OLD_RELEASE = "ec71289"
ADMIN = {"email": "admin@example.com", "password": "a-long-password"}
SHOP = {"name": "\u202eiraS okoT\u202c", "city": "\u200e"}
ITEM_NAMES = ["\u3164", "Kopi"]

with socket.create_server(("127.0.0.1", 0)) as probe:
    PORT = probe.getsockname()[1]


def new_browser():
    cookies = urllib.request.HTTPCookieProcessor(http.cookiejar.CookieJar())
    return urllib.request.build_opener(urllib.request.ProxyHandler({}), cookies)


seller, manager = new_browser(), new_browser()


def call(export, browser=seller, **arguments):
    headers = {"Content-Type": "application/json", "Idempotency-Key": str(uuid.uuid4())}
    url = f"http://127.0.0.1:{PORT}/_calls/{export}"
    request = urllib.request.Request(url, json.dumps(arguments).encode(), headers)
    return json.loads(browser.open(request, timeout=60).read() or "null")


def wait_for(find):
    for _ in range(1200):
        if found := find():
            return found
        time.sleep(0.1)
    raise SystemExit("It didn't happen in two minutes.")


@contextlib.contextmanager
def serving(program, folder):
    log = Path(folder, "log")
    settings = {**os.environ, "PORT": str(PORT), "DATA": f"{folder}/data", "SMTP": "log"}
    settings |= {"ADMIN_EMAIL": ADMIN["email"], "ADMIN_PASSWORD": ADMIN["password"]}
    server = subprocess.Popen([program], env=settings, stdout=log.open("w"), stderr=subprocess.STDOUT)
    try:
        wait_for(lambda: "ready" in log.read_text())
        yield log
    finally:
        server.terminate()
        server.wait()


def jars(description):
    return {"kind": "coffee", "description": description}


def save_old_data(log):
    account = {"name": "Budi", "email": "budi@example.com", "password": "a-long-password"}
    call("account/join", **account)
    code = wait_for(lambda: re.search(r"mail: +(\w+-\w+-\w+)\n", log.read_text()))[1]
    call("account/join", **account, code=code)
    call("account/sign_in", manager, **ADMIN)
    call("shops/open", shop=SHOP)
    for name in ITEM_NAMES:
        call("listings/add", name=name, price="100000", details=jars("Twelve jars"))
    call("listings/describe", id=2, change={"was": jars("Twelve jars"), "now": jars("One jar")})

    soon = datetime.now(timezone(timedelta(hours=7))) + timedelta(seconds=80)
    opens, closes = (f"{soon + timedelta(days=n):%Y-%m-%dT%H:%M}" for n in (0, 1))
    for item_id in (1, 2):
        call("drafting/add", item_id=item_id, typed={"price": "20000", "opens": opens, "closes": closes})
        call("drafting/submit", seen=offer_page(item_id)["offer"]["proposal"])
        page = offer_page(item_id)
        call("review/approve", manager, seen={"proposal": page["offer"]["proposal"], "details": page["details"]})


def offer_page(item_id):
    return call("offer_views/one", item_id=item_id, number=1)


def check_new_build():
    assert call("shops/mine") == SHOP
    call("listings/add", name="Teh", price="100000", details=jars(""))
    for item_id in (1, 2, 3):
        call("listings/set_price", id=item_id, change={"was": "100000", "now": "90000"})

    assert [offer["proposal"]["phase"] for offer in call("offer_views/list")] == ["scheduled"] * 2
    for item_id, name in enumerate(ITEM_NAMES, 1):
        wait_for(lambda: offer_page(item_id)["offer"]["proposal"]["phase"] == "running")
        listing = call("market/item", new_browser(), id=item_id)["listing"]
        assert (listing["name"], listing["price"]) == (name, 20_000)
        assert listing["sale"].get("details_changed") is None
        assert "details_changed" not in json.dumps(offer_page(item_id)["offer"]["findings"])


with tempfile.TemporaryDirectory() as folder:
    old = f"{folder}/old"
    subprocess.run(["git", "clone", "--quiet", ".", old], check=True)
    subprocess.run(["git", "checkout", "--quiet", OLD_RELEASE], cwd=old, check=True)
    subprocess.run(["stet", "build"], cwd=old, check=True)
    with serving(f"{old}/tmp/main", folder) as log:
        save_old_data(log)
    with serving("tmp/main", folder):
        check_new_build()
    print("The upgrade passed.")
