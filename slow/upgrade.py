#!/usr/bin/env python3
"""Starts this build on data from the last release that took any name, and didn't date changes of details.

Run it from the project's top, after `stet build`. It builds that release from git, and then waits
for two offers to open, so it takes a few minutes.
"""
import json
import subprocess
import sys
import tempfile
from datetime import datetime, timedelta, timezone

sys.path.append("test")
from built_server import call, manager, new_browser, open_shop, serving, wait_for

OLD_RELEASE = "ec71289"
SHOP = {"name": "\u202eiraS okoT\u202c", "city": "\u200e"}
ITEM_NAMES = ["\u3164", "Kopi"]


def jars(description):
    return {"kind": "coffee", "description": description}


def save_old_data(log):
    open_shop(log, SHOP)
    for name in ITEM_NAMES:
        call("listings/add", name=name, price="100000", details=jars("Twelve jars"))
    call("listings/describe", id=2, change={"was": jars("Twelve jars"), "now": jars("One jar")})

    soon = datetime.now(timezone(timedelta(hours=7))) + timedelta(seconds=80)
    opens, closes = (f"{soon + timedelta(days=n):%Y-%m-%dT%H:%M}" for n in (0, 1))
    for item_id in (1, 2):
        call("drafting/add", item_id=item_id, typed={"price": "20000", "opens": opens, "closes": closes})
        call("drafting/submit", seen=offer_page(item_id)["offer"]["proposal"])
        page = offer_page(item_id)
        call("review/approve", manager, seen={"proposal": page["offer"]["proposal"], "details": page["details"]})


def offer_page(item_id):
    return call("offer_views/one", item_id=item_id, number=1)


def phase_of(item_id):
    return offer_page(item_id)["offer"]["proposal"]["phase"]


def check_new_build():
    assert call("shops/mine") == SHOP
    call("listings/add", name="Teh", price="100000", details=jars(""))
    for item_id in (1, 2, 3):
        call("listings/set_price", id=item_id, change={"was": "100000", "now": "90000"})

    assert [offer["proposal"]["phase"] for offer in call("offer_views/list")] == ["scheduled"] * 2
    for item_id, name in enumerate(ITEM_NAMES, 1):
        wait_for(lambda: phase_of(item_id) == "running", 120, lambda: f"The offer is {phase_of(item_id)}.")
        listing = call("market/item", new_browser(), id=item_id)["listing"]
        assert (listing["name"], listing["price"]) == (name, 20_000)
        assert listing["sale"].get("details_changed") is None
        assert "details_changed" not in json.dumps(offer_page(item_id)["offer"]["findings"])


with tempfile.TemporaryDirectory() as folder:
    old = f"{folder}/old"
    subprocess.run(["git", "clone", "--quiet", ".", old], check=True)
    subprocess.run(["git", "checkout", "--quiet", OLD_RELEASE], cwd=old, check=True)
    subprocess.run(["stet", "build"], cwd=old, check=True)
    with serving(f"{old}/tmp/main", folder) as log:
        save_old_data(log)
    with serving("tmp/main", folder):
        check_new_build()
    print("The upgrade passed.")
