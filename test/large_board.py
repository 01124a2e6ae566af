#!/usr/bin/env python3
"""Fills the built server with thousands of items and one very long history, and reads them back."""
import http.cookiejar
import json
import os
import re
import subprocess
import tempfile
import time
import urllib.error
import urllib.request
import uuid
from concurrent.futures import ThreadPoolExecutor
from pathlib import Path

ITEMS = 3000
PRICE_CHANGES = 1000
HIGHEST_PRICE = 100_000_000_000
URL = f"http://127.0.0.1:{os.environ['PORT']}"

browser = urllib.request.build_opener(
    urllib.request.ProxyHandler({}), urllib.request.HTTPCookieProcessor(http.cookiejar.CookieJar())
)


def call(export, **arguments):
    headers = {"Content-Type": "application/json", "Idempotency-Key": str(uuid.uuid4())}
    request = urllib.request.Request(f"{URL}/_calls/{export}", json.dumps(arguments).encode(), headers)
    try:
        return json.loads(browser.open(request, timeout=60).read() or "null")
    except urllib.error.HTTPError as refusal:
        raise SystemExit(f"{export}: {refusal.code} {refusal.read()}")


def timed(export, **arguments):
    start = time.monotonic()
    result = call(export, **arguments)
    print(f"{export}: {(time.monotonic() - start) * 1000:.0f} ms")
    return result


def wait_for(log, pattern):
    for _ in range(600):
        if found := re.search(pattern, log.read_text()):
            return found
        time.sleep(0.1)
    raise SystemExit(f"The server never logged {pattern}:\n{log.read_text()}")


def open_shop(log):
    account = {"name": "Sari", "email": "sari@example.com", "password": "a-long-password"}
    call("account/join", **account)
    call("account/join", **account, code=wait_for(log, r"mail: +(\w+-\w+-\w+)\n")[1])
    call("shops/open", shop={"name": "Toko Sari", "city": "Solo"})


def list_item(number):
    details = {"kind": "staples", "description": "é" * 600}
    call("listings/add", name=f"Beras {number} ".ljust(80, "é"), price=str(HIGHEST_PRICE), details=details)


def fill_and_read():
    with ThreadPoolExecutor(8) as pool:
        list(pool.map(list_item, range(ITEMS)))
    lowest = HIGHEST_PRICE - PRICE_CHANGES
    for price in range(HIGHEST_PRICE, lowest, -1):
        call("listings/set_price", id=1, change={"was": str(price), "now": str(price - 1)})

    board = timed("market/browse", filter={"order": "cheapest"})
    assert board["count"] == ITEMS and board["cards"][0]["listing"]["price"] == lowest
    assert timed("market/browse", filter={"search": "o " * 200})["count"] == ITEMS
    item = timed("market/item", id=1)
    assert len(item["history"]) == PRICE_CHANGES + 1 and item["recent_low"] == lowest
    assert len(timed("listings/list")) == ITEMS


with tempfile.TemporaryDirectory() as folder:
    log = Path(folder, "log")
    settings = {**os.environ, "DATA": f"{folder}/data", "SMTP": "log"}
    server = subprocess.Popen([os.environ["PROGRAM"]], env=settings, stdout=log.open("w"), stderr=subprocess.STDOUT)
    try:
        wait_for(log, "ready")
        open_shop(log)
        fill_and_read()
    finally:
        server.terminate()
        server.wait()
