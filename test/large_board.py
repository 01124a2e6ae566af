#!/usr/bin/env python3
"""Fills the built server with thousands of items, offers and prices, and reads them back."""
import json
import os
import tempfile
import time
from concurrent.futures import ThreadPoolExecutor
from datetime import datetime, timedelta, timezone

from built_server import call, manager, open_shop, seller, serving

IS_FULL_SIZE = "FULL_SIZE" in os.environ  # as in slow/large_board.sh
ITEMS = 3000 if IS_FULL_SIZE else 1000
PRICE_CHANGES = 1000
OFFERS = 1000
MOST_WAITING = 500
BUSY_PRICE_CHANGES = 20_000 if IS_FULL_SIZE else 4000
BATCH = 250  # as the page sends them
HIGHEST_PRICE = 100_000_000_000
COFFEE = {"kind": "coffee", "description": ""}
TEA = {"kind": "coffee", "description": "Tea"}


def timed(export, **arguments):
    start = time.monotonic()
    result = call(export, **arguments)
    print(f"{export}: {(time.monotonic() - start) * 1000:.0f} ms")
    return result


def list_item(number):
    details = {"kind": "staples", "description": "é" * 600}
    call("listings/add", name=f"Beras {number} ".ljust(80, "é"), price=str(HIGHEST_PRICE), details=details)


def fill_and_read():
    with ThreadPoolExecutor(8) as pool:
        list(pool.map(list_item, range(ITEMS)))
    lowest = HIGHEST_PRICE - PRICE_CHANGES
    for price in range(HIGHEST_PRICE, lowest, -1):
        call("listings/set_price", id=1, change={"was": str(price), "now": str(price - 1)})

    board = timed("market/browse", filter={"order": "cheapest"})
    assert board["count"] == ITEMS and board["cards"][0]["listing"]["price"] == lowest
    assert timed("market/browse", filter={"search": "o " * 200})["count"] == ITEMS
    item = timed("market/item", id=1)
    assert len(item["history"]) == PRICE_CHANGES + 1 and item["recent_low"] == lowest
    assert len(timed("listings/list")) == ITEMS


def best_time(export, browser, **arguments):
    times = []
    for _ in range(5):
        start = time.monotonic()
        call(export, browser, **arguments)
        times.append(time.monotonic() - start)
    return min(times)


def add_offers(item_id):
    """They all open within thirty days, so today's prices count toward each of their badges."""
    tomorrow = datetime.now(timezone(timedelta(hours=7))) + timedelta(days=1)
    for i in range(OFFERS):
        opens, closes = (f"{tomorrow + timedelta(minutes=30 * n):%Y-%m-%dT%H:%M}" for n in (i, i + 1))
        call("drafting/add", item_id=item_id, typed={"price": "80000", "opens": opens, "closes": closes})

    # Only half of them can await review at once, so the first half are sent back.
    drafts = [offer["proposal"] for offer in call("offer_views/on_item", item_id=item_id)]
    for draft in drafts[:-MOST_WAITING]:
        call("drafting/submit", seen=draft)
        call("review/send_back", manager, seen=submission({**draft, "phase": "waiting"}), reason="Later.")
    for draft in drafts[-MOST_WAITING:-1]:
        call("drafting/submit", seen=draft)
    timed("drafting/submit", seen=drafts[-1])


def submission(proposal):
    key = [proposal["item_id"], proposal["number"]]
    return {"offer_key": key, "terms": proposal["terms"], "phase": proposal["phase"]}


def decide_offers(item_id):
    """This goes from the last, since approving an offer changes the forecasts after it."""
    for offer in reversed(call("offer_views/on_item", item_id=item_id)):
        seen = offer["proposal"]
        if seen["phase"] == "sent_back":
            call("drafting/submit", seen=seen)
            seen["phase"] = "waiting"
        if seen["number"] % 8 < 4:
            call("review/approve", manager, seen={"proposal": seen, "details": COFFEE})
        elif seen["number"] % 8 == 4:
            call("review/send_back", manager, seen=submission(seen), reason="No.")
        elif seen["number"] % 8 == 5:
            call("drafting/cancel", seen=seen)


def time_lists_of_offers(item_id):
    return {
        "the desk": best_time("review/list", manager),
        "the shop's offers": best_time("offer_views/list", seller),
        "the item's offers": best_time("offer_views/on_item", seller, item_id=item_id),
    }


def check_that_prices_dont_slow_offers():
    """An item's offers, approvals and prices each cost time, but they mustn't multiply."""
    item_id = call("listings/add", name="Kopi", price="100000", details=TEA)
    call("listings/describe", id=item_id, change={"was": TEA, "now": COFFEE})
    add_offers(item_id)
    before = time_lists_of_offers(item_id)

    decide_offers(item_id)
    for price in range(100_000, 100_000 + BUSY_PRICE_CHANGES):
        call("listings/set_price", id=item_id, change={"was": str(price), "now": str(price + 1)})
    after = time_lists_of_offers(item_id)
    offers = call("offer_views/on_item", item_id=item_id)
    assert all("details_changed" in json.dumps(offer["findings"]) for offer in offers)

    for name in before:
        print(f"{name}: {before[name] * 1000:.0f} ms, and then {after[name] * 1000:.0f} ms")
    assert all(after[name] < 5 * before[name] for name in before)


def undo_a_slip(item_id):
    """On the busy item, this has to leave every offer's figures and warnings as they were."""
    before = call("offer_views/on_item", item_id=item_id)
    regular = before[0]["proposal"]["regular"]
    call("listings/set_price", id=item_id, change={"was": str(regular), "now": str(HIGHEST_PRICE)})
    assert call("offer_views/on_item", item_id=item_id) != before
    timed("undoing/undo", seen=timed("undoing/offered", id=item_id))
    assert call("offer_views/on_item", item_id=item_id) == before
    assert call("undoing/offered", id=item_id) is None


def decide_in_batches(export, ticked, **arguments):
    batches = [ticked[i:i + BATCH] for i in range(0, len(ticked), BATCH)]
    return [refusal for batch in batches for refusal in timed(export, browser=manager, ticked=batch, **arguments)]


def tick_all():
    desk = timed("review/list", browser=manager)
    details = dict(desk["details"])
    waiting = [offer["proposal"] for offer in desk["offers"] if offer["proposal"]["phase"] == "waiting"]
    return [{"proposal": seen, "details": details[seen["item_id"]]} for seen in waiting]


def decide_the_busy_items_offers():
    ticked = tick_all()
    assert len(ticked) == BATCH
    refused = {tuple(refusal["offer_key"]) for refusal in decide_in_batches("review/approve_many", ticked)}
    left = [submission(it["proposal"]) for it in tick_all()]
    assert refused == {tuple(it["offer_key"]) for it in left}
    assert decide_in_batches("review/send_back_many", left, reason="No.") == []


def run_campaign():
    """Every item is entered with one press, and the oldest 500 fill the desk."""
    opens = datetime.now(timezone(timedelta(hours=7))) + timedelta(days=40)
    start, end = (f"{opens + timedelta(days=n):%Y-%m-%dT%H:%M}" for n in (0, 30))
    plan = {"name": "é" * 60, "deadline": start, "opens": start, "closes": end, "least_discount": 90}
    campaign_id = call("campaigns/add", manager, plan=plan)
    timed("market/one_campaign", id=campaign_id)
    candidates = timed("entering/candidates", campaign_id=campaign_id)
    ticked = [{"item_id": item["item_id"], "price": str(item["highest"])} for item in candidates]
    refused = timed("entering/enter", campaign_id=campaign_id, ticked=ticked)
    assert [refusal["item_id"] for refusal in refused] == list(range(MOST_WAITING + 1, ITEMS + 2))

    ticked = tick_all()
    assert len(ticked) == MOST_WAITING and decide_in_batches("review/approve_many", ticked) == []
    approved = [submission({**it["proposal"], "phase": "scheduled"}) for it in ticked]
    assert decide_in_batches("review/send_back_many", approved, reason="é" * 400) == []
    assert timed("market/browse", filter={"campaign_id": campaign_id})["count"] == 0
    timed("campaigns/call_off", browser=manager, id=campaign_id)


with tempfile.TemporaryDirectory() as folder, serving(os.environ["PROGRAM"], folder) as log:
    open_shop(log, {"name": "Toko Sari", "city": "Solo"})
    fill_and_read()
    check_that_prices_dont_slow_offers()
    undo_a_slip(ITEMS + 1)
    decide_the_busy_items_offers()
    run_campaign()
