import tasks
import test_server
import test_tabs { BrowserTab, css }
import server/scenarios { TestClient, anonymous, becomes_true, kill, move_clock, start, wait }
import ./market
import ./scenes {
  approve_offer, approved, april, end_offer, joined, list_item, offer_for, on_board, play,
  price_change, reprice, seller, signed_in, submitted, terms, undo_latest, undo_on_screen,
  wait_past, wait_until,
}
import ./watchlist
import ../share/history

fn history_of(id: Int) -> List<history.Entry> { anonymous().send(Server.market.item(id)).history }

fn regular_prices(id: Int) -> List<Int> { history_of(id).map(entry => Int(entry.regular)) }

// Returns the seller, whose only item this is.
fn sell_lampu() -> TestClient {
  sari = seller("sari")
  _ = list_item(sari, "Lampu", 300_000)
  sari
}

// The seller signs in again, since a session doesn't last that long.
fn seller_at(moment: Moment) -> TestClient {
  wait_until(moment)
  signed_in("sari")
}

test "a change can be undone until ten minutes have passed, even after a restart" with scenarios {
  (delay, is_in_time) = each((9m + 59s, true), (10m, false))
  play(() => {
    _ = sell_lampu()
    sari = seller_at(april(10) + 10h)
    reprice(sari, 1, 3_000_000)
    (seen, changed) = (undo_on_screen(sari, 1), history_of(1)[1].at)
    expect seen.value.back_to == 300_000 and seen.value.until == changed + 10m
    kill()
    start([])
    wait_until(changed + delay)
    if is_in_time {
      sari.send(Server.undoing.undo(seen))
      expect regular_prices(1) == [300_000, 3_000_000, 300_000]
    } else {
      expect sari.send(Server.undoing.undo(seen)) fails e and e.message.contains("ten minutes")
      expect regular_prices(1) == [300_000, 3_000_000]
    }

    expect sari.send(Server.undoing.offered(1)) is none
  })
}

test "only the latest change can be undone, and not an undo or a first price" with scenarios {
  play(() => {
    sari = sell_lampu()
    wait(1m)
    expect sari.send(Server.undoing.offered(1)) is none
    reprice(sari, 1, 310_000)
    first = undo_on_screen(sari, 1)
    wait(2m)
    reprice(sari, 1, 3_100_000)
    second = undo_on_screen(sari, 1)
    wait(1m)
    sari.send(Server.undoing.undo(second))
    wait(1m)
    of_the_undo = Undo {
      item_id: 1,
      place: 3,
      back_to: 3_100_000,
      until: history_of(1)[3].at + 10m,
    }

    for seen in [first, second, Seen.of(of_the_undo)] {
      expect sari.send(Server.undoing.undo(seen)) fails e and e.message.contains("changed again")
    }

    expect sari.send(Server.undoing.offered(1)) is none
    expect regular_prices(1) == [300_000, 310_000, 3_100_000, 310_000]

    // A new change has an Undo of its own, and saving the same price again isn't one.
    reprice(sari, 1, 31_000)
    reprice(sari, 1, 31_000)
    undo_latest(sari, 1)
    expect on_board(1).price == 310_000
  })
}

test "an Undo isn't taken for a later one, with the same prices and at the same time"
    with scenarios {
  play(() => {
    sari = sell_lampu()
    move_clock(-30s)  // The store's time stands still.
    reprice(sari, 1, 3_000_000)
    stale = undo_on_screen(sari, 1)
    reprice(sari, 1, 300_000)
    reprice(sari, 1, 3_000_000)
    expect sari.send(Server.undoing.undo(stale)) fails e and e.message.contains("changed again")
    undo_latest(sari, 1)
    expect regular_prices(1) == [300_000, 3_000_000, 300_000, 3_000_000, 300_000]
  })
}

test "a seller can't choose the price that an undo gives, or its time limit" with scenarios {
  play(() => {
    sari = sell_lampu()
    reprice(sari, 1, 3_000_000)
    real = undo_on_screen(sari, 1).value
    for forged in [
      Undo { ..real, back_to: 400_000 },
      Undo { ..real, until: real.until + 1h },
      Undo { ..real, place: each(-1, 0, Int.max_value()) },
    ] {
      expect sari.send(Server.undoing.undo(Seen.of(forged))) fails e and e.kind is :invalid
    }

    expect regular_prices(1) == [300_000, 3_000_000]
  })
}

test "a rival, a manager, a shopper and a visitor can't undo, and the seller still can"
    with scenarios {
  play(() => {
    sari = sell_lampu()
    reprice(sari, 1, 3_000_000)
    call = Server.undoing.undo(undo_on_screen(sari, 1))
    wait(1m)
    for stranger in [seller("budi"), signed_in("admin"), joined("ani")] {
      expect stranger.send(Server.undoing.offered(1)) fails e and e.kind is :forbidden
      expect stranger.send(call) fails e and e.kind is :forbidden
    }

    expect anonymous().send(call) fails e and e.kind is :signed_out
    sari.send(call)
    expect regular_prices(1) == [300_000, 3_000_000, 300_000]
  })
}

test "of two undos and a new price that are sent at once, one succeeds" with scenarios {
  play(() => {
    sari = sell_lampu()
    reprice(sari, 1, 3_000_000)
    (seen, typing_device) = (undo_on_screen(sari, 1), each(0, 2))
    statuses = tasks.map_index(3, device => {
      if device == typing_device {
        sari.post_call(price_change(1, 3_000_000, 320_000)).status()
      } else {
        sari.post_call(Server.undoing.undo(seen)).status()
      }
    })

    expect statuses.count(status => status < 300) == 1
    last = if statuses[typing_device] < 300 { 320_000 } else { 300_000 }
    expect regular_prices(1) == [300_000, 3_000_000, last]
  })
}

test "an undo is refused on an item that's off the board, or while the clock is behind"
    with scenarios {
  play(() => {
    sari = sell_lampu()
    reprice(sari, 1, 3_000_000)
    call = Server.undoing.undo(undo_on_screen(sari, 1))
    move_clock(-5m)
    expect sari.send(call) fails e and e.message.contains("clock")
    expect regular_prices(1) == [300_000, 3_000_000]
    move_clock(5m)
    sari.send(Server.listings.retire(1))
    expect sari.send(call) fails e and e.message.contains("taken off")
  })
}

test "setting the server's clock back can bring Undo back" with scenarios {
  play(() => {
    sari = sell_lampu()
    reprice(sari, 1, 3_000_000)
    wait(12m)
    expect sari.send(Server.undoing.offered(1)) is none
    move_clock(-5m)
    undo_latest(sari, 1)
    expect regular_prices(1) == [300_000, 3_000_000, 300_000]
  })
}

// ## With offers

test "a running offer runs on through an undo" with scenarios {
  play(() => {
    _ = approved(sell_lampu(), 1, terms(240_000, 31 + 9, 31 + 12))
    sari = seller_at(april(10))
    reprice(sari, 1, 3_000_000)
    undo_latest(sari, 1)
    expect on_board(1).price == 240_000 and on_board(1).sale?.badge() == 20
    wait_past(april(12))
    expect on_board(1).price == 300_000 and on_board(1).sale is none
  })
}

test "an offer that opens, closes or is ended in the ten minutes stays that way" with scenarios {
  (moment, is_ended, price) =
    each((april(9), false, 240_000), (april(9), true, 300_000), (april(12), false, 300_000))
  play(() => {
    key = approved(sell_lampu(), 1, terms(240_000, 31 + 9, 31 + 12))
    sari = seller_at(moment - 5m)
    reprice(sari, 1, 3_000_000)
    seen = undo_on_screen(sari, 1)
    wait_past(moment)
    if is_ended { end_offer(sari, key) }
    sari.send(Server.undoing.undo(seen))
    expect on_board(1).price == price and regular_prices(1).last() == 300_000
  })
}

test "an undo can't take the regular price down to a running offer's" with scenarios {
  play(() => {
    _ = sell_lampu()
    sari = seller_at(april(9) - 5m)
    reprice(sari, 1, 3_000_000)
    key = approved(sari, 1, terms(each(300_000, 400_000), 31 + 9, 31 + 12))
    wait_past(april(9))
    before = history_of(1)
    expect undo_latest(sari, 1) fails e and e.message.contains("End the offer first")
    expect history_of(1) == before
    end_offer(sari, key)
    undo_latest(sari, 1)
    expect on_board(1).price == 300_000
  })
}

test "a low price that was undone still counts toward a badge" with scenarios {
  play(() => {
    key = approved(sell_lampu(), 1, terms(240_000, 31 + 17, 31 + 19))
    sari = seller_at(april(10))
    reprice(sari, 1, 250_000)
    undo_latest(sari, 1)
    expect offer_for(sari, key).sale.badge() == 4
    wait_past(april(17))
    expect on_board(1).sale?.badge() == 4
  })
}

// ## "Price raised"

// The warnings in the Discount check at this address.
fn warnings_at(viewer: TestClient, address: Str) -> List<Text> {
  tab = viewer.open_tab(address)
  expect tab.is_visible("Discount check")
  found = tab.texts(css(".finding"))
  tab.close()
  found
}

fn raise_warning(was: Str, to: Str, date: Str) -> Text {
  "Price raised. The regular price went up from Rp {was} to Rp {to} by {date} 2027, in the 30 days before the offer."
}

test "a slip that's undone is no raise on any screen, but one that's retyped is"
    with scenarios, test_tabs {
  set_time_limit(2m)
  is_undone = each(true, false)
  play(() => {
    owner = seller("sari")
    tas = list_item(owner, "Tas", 300_000)
    _ = approved(owner, tas, terms(150_000, 31 + 2, 31 + 4))
    sari = seller_at(april(10))
    reprice(sari, tas, 200_000)
    wait(1m)
    if is_undone { undo_latest(sari, tas) } else { reprice(sari, tas, 300_000) }
    (key, manager) = (submitted(sari, tas, terms(120_000, 31 + 17, 31 + 19)), signed_in("admin"))
    expected: List<Text> = if is_undone {
      []
    } else {
      [raise_warning("200.000", "300.000", "10 Apr")]
    }

    for (viewer, address) in [(sari, "/shop?show=offers"), (manager, "/review")] {
      tab = viewer.open_tab(address)
      expect tab.screen().contains("20% off")
      expect tab.screen().contains("Price raised") == not is_undone
      tab.close()
      expect warnings_at(viewer, "/offers/1/2") == expected
    }

    desk = manager.open_tab("/review")
    desk.click("Tick all with no flag")
    expect desk.is_checked("Tick Tas, offer 2 from Toko sari") == is_undone
    desk.close()

    approve_offer(manager, key)
    wait_past(april(17))
    expect on_board(tas).sale?.badge() == 20 and warnings_at(anonymous(), "/items/1") == expected
  })
}

test "an earlier raise keeps its own figures and date" with scenarios, test_tabs {
  play(() => {
    batik = list_item(seller("sari"), "Batik", 200_000)
    reprice(seller_at(april(2)), batik, 400_000)
    sari = seller_at(april(10))
    reprice(sari, batik, 4_000_000)
    undo_latest(sari, batik)
    offer = offer_for(sari, submitted(sari, batik, terms(150_000, 31 + 17, 31 + 19)))
    expect offer.sale.badge() == 25
    expect offer.findings == [:raised(200_000, 400_000, history_of(batik)[1].at)]
    expect warnings_at(signed_in("admin"), "/offers/1/1")
      == [raise_warning("200.000", "400.000", "2 Apr")]
  })
}

test "an offer that opens between a slip and its undo loses its warning" with scenarios, test_tabs {
  play(() => {
    key = approved(sell_lampu(), 1, terms(240_000, 31 + 9, 31 + 12))
    sari = seller_at(april(9) - 5m)
    reprice(sari, 1, 3_000_000)
    wait_past(april(9))
    expect offer_for(sari, key).findings.map(it => Text(it.title())) == ["Price raised"]
    undo_latest(sari, 1)
    expect offer_for(sari, key).findings == []
    expect warnings_at(sari, "/offers/1/1") == [] and warnings_at(anonymous(), "/items/1") == []
  })
}

// ## Through the page

fn record_in(tab: BrowserTab, price: Str) {
  tab.type("Regular price (Rp)", price)
  tab.click("Record price")
  tab.click("Record it")
}

fn undo_buttons(tab: BrowserTab) -> List<Text> { tab.texts(css(".undo button")) }

test "one press puts the price back for everyone, even after a reload" with scenarios, test_tabs {
  set_time_limit(2m)
  network = each<test_server.NetworkMode>(:ok, :lost_reply(1))
  play(() => {
    _ = sell_lampu()
    joined("ani").send(Server.watchlist.add(1))
    tab = seller_at(april(10) + 10h).open_tab("/shop/items/1")
    expect undo_buttons(tab) == []
    record_in(tab, "3.000.000")
    expect undo_buttons(tab) == ["Undo, back to Rp 300.000"]
    expect tab.has_text(css(".undo"), "until 10 Apr, 10:10 WIB")
    tab.reload()

    wait_past(april(10) + 10h + 9m + 50s)
    ani = signed_in("ani")
    others = ["/", "/items/1", "/watchlist"].map(address => ani.open_tab(address))
    expect others.all(other => other.texts(css(".price-tag strong")) == ["Rp 3.000.000"])
    wait_past(april(10) + 10h + 9m + 56s)
    tab.set_network(network, only: "/_calls/undoing/undo", optional: true)
    tab.click("Undo, back to Rp 300.000")
    expect becomes_true(45s, () => tab.is_visible("The regular price is Rp 300.000 again."))
    expect becomes_true(2s, () => {
      others.all(other => other.texts(css(".price-tag strong")) == ["Rp 300.000"])
    })

    expect undo_buttons(tab) == [] and tab.value("Regular price (Rp)") == "300.000"
    expect regular_prices(1) == [300_000, 3_000_000, 300_000]

    // The form carries on from the price that was put back.
    record_in(tab, "330.000")
    expect on_board(1).price == 330_000 and undo_buttons(tab) == ["Undo, back to Rp 300.000"]
  })
}

test "Undo comes to a screen that's open, and leaves it after ten minutes"
    with scenarios, test_tabs {
  set_time_limit(2m)
  play(() => {
    sari = sell_lampu()
    tab = sari.open_tab("/shop/items/1")
    for price in [310_000, 3_100_000] {
      wait(2m + 700ms)
      reprice(sari, 1, price)
    }

    until = undo_on_screen(sari, 1).value.until
    wait_until(until - 100ms)
    expect undo_buttons(tab) == ["Undo, back to Rp 310.000"]
    wait_until(until + 100ms)
    expect undo_buttons(tab) == []
    tab.reload()
    expect undo_buttons(tab) == [] and on_board(1).price == 3_100_000
  })
}

test "Undo goes by the server's clock, and not the device's" with scenarios, test_tabs {
  set_time_limit(2m)
  skew = each(1h, -1h)
  play(() => {
    sari = seller("sari")
    move_clock(skew)
    wait(2h)
    _ = list_item(sari, "Lampu", 300_000)
    reprice(sari, 1, 3_000_000)
    tab = sari.open_tab("/shop/items/1")
    wait(9m + 55s)
    expect undo_buttons(tab) == ["Undo, back to Rp 300.000"]
    wait(8s)
    expect undo_buttons(tab) == []
  })
}

test "a laptop's Undo is refused once a phone has changed the price again"
    with scenarios, test_tabs {
  set_time_limit(2m)
  play(() => {
    laptop = sell_lampu().open_tab("/shop/items/1")
    record_in(laptop, "3.000.000")
    laptop.set_network(:offline)
    phone = signed_in("sari").open_tab("/shop/items/1", browser: "phone")
    record_in(phone, "320.000")
    record_in(phone, "3.000.000")

    laptop.click("Undo, back to Rp 300.000")
    laptop.set_network(:ok)
    expect becomes_true(20s, () => laptop.screen().contains("has been changed again since"))
    expect becomes_true(20s, () => undo_buttons(laptop) == ["Undo, back to Rp 320.000"])
    expect laptop.screen().contains("nothing was undone") and on_board(1).price == 3_000_000
    phone.click("Undo, back to Rp 320.000")
    expect on_board(1).price == 320_000
  })
}

test "a screen that has followed another device's change stops the first press, but not its own"
    with scenarios, test_tabs {
  set_time_limit(2m)
  play(() => {
    sari = sell_lampu()
    laptop = sari.open_tab("/shop/items/1")
    reprice(sari, 1, 3_000_000)
    wait(3s)
    laptop.click("Undo, back to Rp 300.000")
    expect on_board(1).price == 300_000

    record_in(laptop, "3.000.000")
    for price in [320_000, 3_000_000] { reprice(sari, 1, price) }
    wait(3s)
    laptop.click("Undo, back to Rp 320.000")
    expect laptop.screen().contains("has been changed again") and on_board(1).price == 3_000_000
    laptop.click("Undo, back to Rp 320.000")
    expect on_board(1).price == 320_000
  })
}

test "Undo fits a phone, even with the highest price" with scenarios, test_tabs {
  play(() => {
    sari = seller("sari")
    tab = sari.open_tab("/shop/items/{list_item(sari, "Lampu", 100_000_000_000)}")
    tab.resize(320, 640)
    record_in(tab, "99.000.000.000")
    expect not tab.overflows_horizontally(css("html"))
    expect not tab.overflows_horizontally(css(".undo"))
    tab.tap("Undo, back to Rp 100.000.000.000")
    expect becomes_true(2s, () => on_board(1).price == 100_000_000_000)
  })
}
