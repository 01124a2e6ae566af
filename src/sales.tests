import tasks
import test_tabs { css }
import server/scenarios { anonymous, checkpoint, kill, move_clock, start, wait }
import ./market
import ./scenes {
  approve_offer, approved, approved_at_five_percent, cancel_offer, change_terms, list_item, march,
  offer_for, on_board, play, reprice, seen_by, seller, send_offer_back, signed_in, submitted, terms,
  wait_past,
}

test "an offer opens and closes on time, with a badge that ignores a late raise" with scenarios {
  play(() => {
    sari = seller("sari")
    rice = list_item(sari, "Rice", 100_000)
    _ = approved(sari, rice, terms(80_001, 2, 3))
    reprice(sari, rice, 200_000)
    wait_past(march(2) - 5s)
    expect on_board(rice).price == 200_000 and on_board(rice).sale is none
    wait_past(march(2))
    expect on_board(rice).price == 80_001 and on_board(rice).sale?.badge() == 19
    wait_past(march(3) - 5s)
    expect on_board(rice).price == 80_001
    wait_past(march(3))
    expect on_board(rice).price == 200_000 and on_board(rice).sale is none
  })
}

test "a second offer is measured from the first, as was forecast" with scenarios {
  play(() => {
    sari = seller("sari")
    rice = list_item(sari, "Rice", 100_000)
    _ = approved(sari, rice, terms(80_000, 2, 3))
    second = approved(sari, rice, terms(60_000, 3, 4))
    expect offer_for(sari, second).sale.badge() == 25
    wait_past(march(3))
    expect on_board(rice).sale?.badge() == 25
  })
}

test "an offer doesn't open unless it's still approved" with scenarios {
  play(() => {
    (sari, manager, usual) = (seller("sari"), signed_in("admin"), terms(80_000, 2, 3))
    ids = ["Waiting", "Revised", "Canceled", "Sent back"].map(
      name => list_item(sari, name, 100_000)
    )
    _ = submitted(sari, ids[0], usual)
    change_terms(sari, approved(sari, ids[1], usual), terms(90_000, 2, 3))
    cancel_offer(sari, approved(sari, ids[2], usual))
    send_offer_back(manager, approved(sari, ids[3], usual), "No.")
    wait_past(march(2))
    expect ids.all(id => on_board(id).price == 100_000)
  })
}

test "a late approval opens the offer then, and none is taken after the close" with scenarios {
  play(() => {
    (sari, manager) = (seller("sari"), signed_in("admin"))
    rice = list_item(sari, "Rice", 100_000)
    (over, under_way) =
      (submitted(sari, rice, terms(70_000, 2, 3)), submitted(sari, rice, terms(80_000, 3, 9)))
    wait_past(march(4))
    expect approve_offer(manager, over) fails e and e.message.contains("Never opened")
    approve_offer(manager, under_way)
    wait(3s)
    expect on_board(rice).sale is some(sale) and sale.opened > march(4) and sale.badge() == 20
  })
}

test "after an outage, what's still due opens, and what was missed leaves no trace" with scenarios {
  play(() => {
    sari = seller("sari")
    rice = list_item(sari, "Rice", 100_000)
    _ = approved(sari, rice, terms(80_000, 3, 9))
    missed = approved(sari, rice, terms(50_000, 2, 3))
    kill()
    wait_past(march(4))
    start([])
    wait(3s)
    expect offer_for(sari, missed).proposal.phase is :missed
    expect on_board(rice).sale is some(sale) and sale.opened > march(4) and sale.badge() == 20
  })
}

test "an offer lapses if it would raise the price" with scenarios {
  play(() => {
    sari = seller("sari")
    key = approved(sari, list_item(sari, "Rice", 100_000), terms(80_000, 2, 3))
    reprice(sari, key.0, each(70_000, 80_000))
    wait_past(march(2))
    expect on_board(key.0).sale is none and offer_for(sari, key).note.contains("as low or lower")
  })
}

test "a running offer keeps its terms and its badge, whatever the seller tries" with scenarios {
  play(() => {
    sari = seller("sari")
    key = approved(sari, list_item(sari, "Rice", 100_000), terms(80_000, 2, 3))
    wait_past(march(2))
    expect change_terms(sari, key, terms(90_000, 4, 5)) fails e and e.message.contains("Running")
    expect cancel_offer(sari, key) fails e and e.message.contains("Running")
    expect reprice(sari, key.0, 80_000) fails e and e.message.contains("End the offer first")
    reprice(sari, key.0, 400_000)
    expect on_board(key.0).price == 80_000 and on_board(key.0).sale?.badge() == 20
  })
}

test "its seller or a manager can end an offer early, and its price still counts" with scenarios {
  play(() => {
    (sari, budi) = (seller("sari"), seller("budi"))
    key = approved(sari, list_item(sari, "Rice", 100_000), terms(80_000, 2, 9))
    wait_past(march(2))
    ending = Server.sales.end(seen_by(sari, key))
    expect budi.send(ending) fails e and e.kind is :not_found
    signed_in(each("sari", "admin")).send(ending)
    expect on_board(key.0).price == 100_000

    // A screen that still shows the first offer can't end the second.
    _ = approved(sari, key.0, terms(72_000, 3, 4))
    wait_past(march(3))
    expect sari.send(ending) fails e and e.message.contains("Ended")
    expect on_board(key.0).sale?.badge() == 10
  })
}

test "when its seller and a manager end an offer at once, it ends once" with scenarios {
  play(() => {
    (sari, manager) = (seller("sari"), signed_in("admin"))
    key = approved(sari, list_item(sari, "Rice", 100_000), terms(80_000, 2, 9))
    wait_past(march(2))
    ending = Server.sales.end(seen_by(sari, key))
    racing = [sari.new_call(ending), manager.new_call(ending)]
    replies = simulate(only: [], () => tasks.map_index(racing.size, i => racing[i].send()))
    expect replies.map(reply => reply.status() / 100).sorted() == [2, 4]
    expect anonymous().send(Server.market.item(key.0)).history.size == 3
    expect on_board(key.0).sale is none and offer_for(sari, key).proposal.phase is :ended
  })
}

test "an offer opens exactly once, even if the server crashes as it's due" with scenarios {
  play(() => {
    sari = seller("sari")
    key = approved(sari, list_item(sari, "Rice", 100_000), terms(80_000, 2, 3))
    wait_past(march(2) - 5s)
    simulate(() => wait(5s))
    wait(2m)
    expect anonymous().send(Server.market.item(key.0)).history.size == 2
    expect on_board(key.0).sale?.badge() == 20
  })
}

test "a clock that's set back can't erase a low price" with scenarios {
  play(() => {
    sari = seller("sari")
    rice = list_item(sari, "Rice", 100_000)
    move_clock(-1h)
    expect reprice(sari, rice, 200_000) fails e and e.message.contains("clock")
    wait(2h)
    reprice(sari, rice, 200_000)
    expect offer_for(sari, submitted(sari, rice, terms(80_000, 5, 8))).sale.badge() == 20
  })
}

// The store's time stands still through a step back of under a minute, so both changes get the same
// time, though shoppers saw the first for twenty seconds.
test "a low price counts even if the clock stood still while it was shown" with scenarios {
  play(() => {
    sari = seller("sari")
    key = approved(sari, list_item(sari, "Rice", 100_000), terms(80_000, 2, 3))
    move_clock(-50s)
    reprice(sari, key.0, 85_000)
    wait(20s)
    expect on_board(key.0).price == 85_000
    reprice(sari, key.0, 100_000)
    wait_past(march(2) + 1m)
    expect on_board(key.0).sale?.badge() == 5
  })
}

// ## The badge that was approved

test "an offer that comes due with a larger badge than was approved awaits review again"
    with scenarios {
  play(() => {
    key = approved_at_five_percent()
    wait_past(march(2))
    reprice(signed_in("sari"), key.0, 1_000_000)
    wait_past(march(75))
    expect on_board(key.0).price == 1_000_000 and on_board(key.0).sale is none
    expect offer_for(signed_in("sari"), key).proposal.phase is :waiting

    wait_past(march(76))
    manager = signed_in("admin")
    approve_offer(manager, key)
    wait(3s)
    expect on_board(key.0).price == 95_000 and on_board(key.0).sale?.badge() == 90
  })
}

test "so does one that was approved behind an offer that an outage skipped" with scenarios {
  play(() => {
    sari = seller("sari")
    rice = list_item(sari, "Rice", 100_000)
    _ = approved(sari, rice, terms(50_000, 2, 3))
    without_badge = approved(sari, rice, terms(80_000, 3, 9))
    kill()
    wait_past(march(4))
    start([])
    wait(3s)
    expect on_board(rice).sale is none and offer_for(sari, without_badge).proposal.phase is :waiting
  })
}

test "an offer that's approved while the clock is behind waits for it, and then opens"
    with scenarios {
  play(() => {
    (sari, manager) = (seller("sari"), signed_in("admin"))
    key = submitted(sari, list_item(sari, "Rice", 100_000), terms(80_000, 2, 3))
    wait_past(march(2) + 10m)
    reprice(sari, key.0, 90_000)
    move_clock(-5m)
    approve_offer(manager, key)
    wait(1m)
    expect offer_for(sari, key).proposal.phase is :scheduled and on_board(key.0).sale is none
    wait(6m)
    expect on_board(key.0).sale?.badge() == 11
  })
}

// ## Through the page

type Delay = on_time | late_approval | outage

test "every screen has the day on which an offer really opened" with scenarios, test_tabs {
  (delay, has_ended) = (each(Delay.all), each(false, true))
  play(() => {
    (sari, manager) = (seller("sari"), signed_in("admin"))
    key = submitted(sari, list_item(sari, "Rice", 100_000), terms(80_000, 2, 9))
    if delay is :late_approval { wait_past(march(5)) }
    approve_offer(manager, key)
    if delay is :outage { kill() }
    wait_past(march(5) + 1h)
    if delay is :outage { start([]) }
    wait_past(march(if has_ended { 9 } else { 6 }))

    day = if delay is :on_time { "2 Mar 2027" } else { "5 Mar 2027" }
    desk = manager.open_tab(if has_ended { "/review?show=other" } else { "/review?show=running" })
    for tab in [desk, sari.open_tab("/shop?show=offers"), sari.open_tab("/shop/items/1")] {
      expect tab.texts(css("tbody td")).has(day)
    }

    expect sari.open_tab("/offers/1/1").texts(css(".terms dd"))[1].starts_with(day)
  })
}
