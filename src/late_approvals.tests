// An offer that's approved late opens at once, so its forecast is for that very moment.
import test_tabs { css }
import server/scenarios { wait }
import ./market
import ./offer { OfferKey }
import ./offer_views
import ./scenes {
  approve_offer, april, entered, may, offer_for, on_board, play, promo_terms, reprice, signed_in,
  start_promo, submitted, undo_latest, wait_until,
}

// Kopi is offered at Rp 75.000, and on 6 April it's at Rp 10.000 from 10:00:43 to 10:00:46.
fn offer_before_a_slip(is_entry: Bool) -> OfferKey {
  owner = start_promo()
  key = if is_entry { entered(owner, 1, 75_000) } else { submitted(owner, 1, promo_terms(75_000)) }
  wait_until(april(6) + 10h)
  sari = signed_in("sari")
  wait_until(april(6) + 10h + 43s)
  reprice(sari, 1, 10_000)
  wait(3s)
  undo_latest(sari, 1)
  key
}

test "an entry stays flagged until its low price is really thirty days old"
    with scenarios, test_tabs {
  play(() => {
    key = offer_before_a_slip(true)
    wait_until(may(6) + 10h + 5s)
    manager = signed_in("admin")
    tab = manager.open_tab("/offers/1/1")
    expect tab.screen().contains("Under the least discount: 0% forecast, 20% needed")
    expect tab.count(css(".discount")) == 0 and not tab.is_visible("Approve")
    expect approve_offer(manager, key) fails e
      and e.message == "Its forecast badge is 0%, and the campaign needs 20%."
    expect offer_for(manager, key).proposal.phase is :waiting

    wait_until(may(6) + 10h + 65s)
    tab.reload()
    expect tab.texts(css(".discount")) == ["25% off"] and tab.count(css(".shortfall")) == 0
    tab.click("Approve")
    wait(3s)
    expect on_board(1).sale?.badge() == 25
  })
}

test "an ordinary offer has no badge until then, on any screen" with scenarios, test_tabs {
  play(() => {
    _ = offer_before_a_slip(false)
    wait_until(may(6) + 10h + 5s)
    (sari, manager) = (signed_in("sari"), signed_in("admin"))
    for (viewer, address) in [
      (manager, "/review"),
      (manager, "/offers/1/1"),
      (sari, "/shop/items/1"),
      (sari, "/offers/1/1/edit"),
    ] {
      tab = viewer.open_tab(address)
      expect tab.screen().contains("No true reduction") and tab.count(css(".discount")) == 0
      tab.close()
    }
  })
}

type Seconds = Int where 1 <= it <= 40
type Stays = List<Seconds> where 1 <= it.size <= 3

// From 10:00 on 6 April, Kopi's price climbs from Rp 50.000 back to Rp 100.000, and stays at each
// step for some seconds. Thirty days on, the manager looks every second, and then approves.
test "the forecast has each price for just thirty days, and the offer opens as it was shown" (
  stays: Stays,
  patience: u8,
) with scenarios {
  play(() => {
    key = submitted(start_promo(), 1, promo_terms(40_000))
    wait_until(april(6) + 10h - 1m)
    sari = signed_in("sari")
    var prices = List<Int>()  // for each second
    for step, stay in stays + [40] {
      price = if step < stays.size { 50_000 + 10_000 * step } else { 100_000 }
      wait_until(april(6) + 10h + 1s * prices.size)
      reprice(sari, 1, price)
      prices.grow_by(stay, price)
    }

    wait_until(may(6) + 10h - 1m)
    manager = signed_in("admin")
    last = Int(patience) % prices.size
    for second in 0..=last {
      wait_until(may(6) + 10h + 1s * second + 500ms)
      expect offer_for(manager, key).sale.lowest_before == prices[second]
    }

    approve_offer(manager, key)
    wait(3s)
    expect on_board(1).sale?.lowest_before == prices[last]
  })
}

// Or a page that's following changes would be sent it again and again.
test "an overdue offer's reply stays the same through a minute in which nothing changes"
    with scenarios {
  play(() => {
    _ = offer_before_a_slip(false)
    wait_until(may(6) + 10h + 47s)
    manager = signed_in("admin")
    (page, item) = (Server.offer_views.one(1, 1), Server.market.item(1))
    before = (manager.send(page), manager.send(item))
    wait(10s)
    expect (manager.send(page), manager.send(item)) == before
  })
}
