import tasks
import test_tabs { css }
import server/scenarios { TestClient }
import ../share/goods { Kind }
import ../share/typed_terms { TypedTerms }
import ./access { Action }
import ./drafting
import ./offer { OfferKey }
import ./scenes {
  approval_by, approval_of, approve_call, approve_offer, approved, approved_at_five_percent,
  cancel_offer, change_details, change_terms, end_offer, invited, list_item, march, offer_for,
  on_board, play, reprice, seen_by, seller, signed_in, submission_by, submission_of, submit_offer,
  submitted, terms, wait_past,
}

test "neither its seller nor a rival can decide on an offer" with scenarios {
  play(() => {
    (sari, budi) = (seller("sari"), seller("budi"))
    seen = seen_by(sari, submitted(sari, list_item(sari, "Rice", 100_000), terms(80_000, 5, 8)))
    for decision in [
      Server.review.approve(approval_of(seen.value)),
      Server.review.send_back(submission_of(seen.value), "No."),
    ] {
      expect sari.send(decision) fails e and e.message == "Only a campaign manager can do that."
      expect budi.send(decision) fails e and e.kind is :not_found
    }
  })
}

test "an offer isn't approved if its terms or its item's price changed after it was seen"
    with scenarios {
  play(() => {
    (sari, manager) = (seller("sari"), signed_in("admin"))
    key = submitted(sari, list_item(sari, "Rice", 100_000), terms(80_000, 5, 8))
    seen = approval_by(manager, key)
    if each(true, false) {
      reprice(sari, key.0, 200_000)
    } else {
      change_terms(sari, key, terms(99_000, 5, 8))
      submit_offer(sari, key)
    }

    expect manager.send(Server.review.approve(seen)) fails e and e.code == "changed_elsewhere"
  })
}

// The seller makes the offer a draft for `pause`, changes its item, and submits the same terms
// again.
fn swap_goods(
  owner: TestClient,
  key: OfferKey,
  kind: Kind,
  description: Str,
  pause: Duration = 0s,
) {
  usual = TypedTerms(offer_for(owner, key).proposal.terms)
  change_terms(owner, key, terms(1, 5, 8))
  scenarios.wait(pause)
  change_details(owner, key.0, kind, description)
  change_terms(owner, key, usual)
  submit_offer(owner, key)
}

test "nor if its item's kind or description did" with scenarios {
  (kind, description) = each((Kind.hampers, "Empty box only"), (Kind.other, ""))
  play(() => {
    (sari, manager) = (seller("sari"), signed_in("admin"))
    key = submitted(sari, list_item(sari, "Hamper", 100_000, kind: :hampers), terms(80_000, 5, 8))
    approval = approve_call(manager, key)
    swap_goods(sari, key, kind, description)
    expect manager.send(approval) fails e and e.code == "changed_elsewhere"
    approve_offer(manager, key)
  })
}

test "when an approval races with new terms, the new terms are never approved" with scenarios {
  play(() => {
    (sari, manager) = (seller("sari"), signed_in("admin"))
    key = submitted(sari, list_item(sari, "Rice", 100_000), terms(80_000, 5, 8))
    change = calls.Edit.of(terms(80_000, 5, 8), terms(99_000, 5, 8))
    racing = [
      manager.new_call(approve_call(manager, key)),
      sari.new_call(Server.drafting.revise(key.0, key.1, change)),
    ]
    _ = simulate(only: [], () => tasks.map_index(racing.size, i => racing[i].send()))
    expect offer_for(sari, key).proposal.phase is :draft
  })
}

// All the ways in which an item's prices, or a later offer's forecast, can move.
type Meddling = new_price(steps: i8) | cheaper_offer | cancel_it | wait_a_day | end_it
type Meddlings = List<Meddling> where it.size <= 6

fn meddle(owner: TestClient, item_id: Int, meddlings: [Meddling]) {
  var today = 1, earlier: OfferKey? = none
  for meddling in meddlings {
    actions: List<Action> = if earlier is some(key) { offer_for(owner, key).actions } else { [] }
    match (meddling, earlier) {
      (:new_price(steps), _) => reprice(owner, item_id, 100_000 + 200 * Int(steps))
      (:cheaper_offer, none) => earlier = approved(owner, item_id, terms(50_000, today + 1, 10))
      (:cancel_it, some(key)) if actions.has(:cancel) => cancel_offer(owner, key)
      (:end_it, some(key)) if actions.has(:end) => end_offer(owner, key)
      else => {
        today += 1
        wait_past(march(today))
      }
    }
  }
}

test "Send back goes through whatever has happened to the item's prices" (
  meddlings: Meddlings,
  is_approved: Bool,
) with scenarios {
  play(() => {
    (sari, manager, usual) = (seller("sari"), signed_in("admin"), terms(80_000, 20, 23))
    rice = list_item(sari, "Rice", 100_000)
    key = if is_approved { approved(sari, rice, usual) } else { submitted(sari, rice, usual) }
    sending_back = Server.review.send_back(submission_by(manager, key), "No.")
    meddle(sari, rice, meddlings)
    manager.send(sending_back)
    expect offer_for(sari, key).proposal.phase is :sent_back
  })
}

test "Send back is refused if the offer's terms or status have changed" with scenarios {
  play(() => {
    (sari, manager) = (seller("sari"), signed_in("admin"))
    key = submitted(sari, list_item(sari, "Rice", 100_000), terms(80_000, 5, 8))
    sending_back = Server.review.send_back(submission_by(manager, key), "No.")
    if each(true, false) {
      approve_offer(manager, key)
    } else {
      change_terms(sari, key, each(terms(70_000, 5, 8), terms(80_000, 6, 8), terms(80_000, 5, 9)))
      submit_offer(sari, key)
    }

    expect manager.send(sending_back) fails e and e.code == "changed_elsewhere"
  })
}

// ## Through the page

test "a manager sees a raised price flagged, approves the offer, and later ends it"
    with scenarios, test_tabs {
  play(() => {
    sari = seller("sari")
    rice = list_item(sari, "Rice", 100_000)
    reprice(sari, rice, 160_000)
    _ = submitted(sari, rice, terms(80_000, 2, 8))
    expect sari.open_tab("/review").is_visible("Only a campaign manager can do that.")

    dewi = invited("dewi", :manager).0
    tab = dewi.open_tab("/review")
    expect tab.texts(css("tbody td"))[..7] == [
      "Rice Rice & staples",
      "Toko sari",
      "2 Mar 2027, 00:00 WIB to 8 Mar 2027, 00:00 WIB",
      "Rp 160.000",
      "Rp 100.000",
      "Rp 80.000",
      "20% off",
    ]
    expect tab.texts(css(".flags .badge")) == ["Price raised", "Short history"]
    tab.click("Rice")
    expect tab.texts(css(".terms dd"))
      == ["Rp 80.000", "2 Mar 2027, 00:00 WIB", "8 Mar 2027, 00:00 WIB"]
    expect tab.texts(css("main button")) == ["Approve", "Send back"]
    tab.click("Approve")
    expect tab.texts(css("[role=tab]"))
      == ["To review (0)", "Upcoming (1)", "Running (0)", "Closed or sent back (0)"]
    tab.close()

    wait_past(march(2))
    expect sari.open_tab("/shop").texts(css("tbody td"))
      == ["Rice", "Rp 80.000", "Rp 160.000", "Rp 80.000"]
    later = dewi.open_tab("/review?show=running")
    later.click("Rice")
    later.click("End offer early")
    later.click("End it")
    expect later.is_visible("Ended") and later.texts(css(".price-tag")) == ["Rp 160.000"]
    expect later.texts(css(".terms dd")).last() == "2 Mar 2027, 00:00 WIB"
    expect later.texts(css(".sum dd"))
      == ["Rp 100.000", "Rp 80.000", "Rp 20.000", "20% off New listing"]
  })
}

test "sending an offer back takes a reason, which the seller reads" with scenarios, test_tabs {
  play(() => {
    sari = seller("sari")
    _ = submitted(sari, list_item(sari, "Rice", 100_000), terms(99_500, 5, 8))
    desk = signed_in("admin").open_tab("/offers/1/1")
    desk.click("Send back")
    expect desk.is_visible("Tell the seller why, in up to 400 characters.")
    desk.type("Reason for sending it back", "Can you go lower?")
    desk.click("Send back")

    shop = sari.open_tab("/offers/1/1")
    expect shop.is_visible("Sent back") and shop.is_visible("Can you go lower?")
    shop.click("Cancel offer")
    shop.click("Cancel it")
    expect shop.is_visible("Canceled") and shop.count(css("main button")) == 0
  })
}

test "Approve is stopped once if the offer changed while it was on the screen"
    with scenarios, test_tabs {
  play(() => {
    sari = seller("sari")
    key = submitted(sari, list_item(sari, "Rice", 100_000), terms(80_000, 5, 8))
    tab = signed_in("admin").open_tab("/offers/1/1")
    reprice(sari, key.0, 85_000)
    scenarios.wait(3s)
    tab.click("Approve")
    expect tab.has_text(css("body"), "has changed since") and tab.is_visible("5% off")
    expect offer_for(sari, key).proposal.phase is :waiting
  })
}

test "a manager reads the goods, and can't approve them from a screen that had older ones"
    with scenarios, test_tabs {
  play(() => {
    sari = seller("sari")
    hamper = list_item(sari, "Hamper", 100_000)
    change_details(sari, hamper, :hampers, "Dates, tea and cookies")
    key = submitted(sari, hamper, terms(80_000, 5, 8))
    tab = signed_in("admin").open_tab("/offers/1/1")
    expect tab.texts(css(".goods dd")) == ["Hampers & gifts", "Dates, tea and cookies"]

    // A slow seller's offer leaves the screen, and then comes back.
    (pause, delay) = each((0s, 0s), (0s, 3s), (20s, 20s))
    swap_goods(sari, key, :hampers, "Empty box only", pause: pause)
    scenarios.wait(delay)
    tab.click("Approve")
    expect tab.has_text(css("body"), "has changed since")
    expect offer_for(sari, key).proposal.phase is :waiting
    expect tab.texts(css(".goods dd")) == ["Hampers & gifts", "Empty box only"]
    tab.click("Approve")
    expect offer_for(sari, key).proposal.phase is :scheduled
  })
}

test "a manager who opens a resubmitted offer afresh approves it with one press"
    with scenarios, test_tabs {
  play(() => {
    sari = seller("sari")
    key = submitted(sari, list_item(sari, "Hamper", 100_000), terms(80_000, 5, 8))
    tab = signed_in("admin").open_tab("/offers/1/1")
    swap_goods(sari, key, :hampers, "Empty box only", pause: 20s)
    tab.click("Review")
    tab.click("Hamper")
    tab.click("Approve")
    expect offer_for(sari, key).proposal.phase is :scheduled
  })
}

test "after a price change, Approve is refused and Send back goes through"
    with scenarios, test_tabs {
  // After three seconds the new price has reached the screen.
  (delay, tries_approve) = (each(0s, 3s), each(false, true))
  play(() => {
    sari = seller("sari")
    key = submitted(sari, list_item(sari, "Rice", 100_000), terms(80_000, 5, 8))
    tab = signed_in("admin").open_tab("/offers/1/1")
    tab.type("Reason for sending it back", "No.")
    reprice(sari, key.0, 100_001)
    scenarios.wait(delay)
    if tries_approve {
      tab.click("Approve")
      expect tab.has_text(css("body"), "has changed since")
    }

    tab.click("Send back")
    expect offer_for(sari, key).proposal.phase is :sent_back
  })
}

test "Send back is stopped once if another manager approved the offer meanwhile"
    with scenarios, test_tabs {
  play(() => {
    (sari, dewi) = (seller("sari"), invited("dewi", :manager).0)
    key = submitted(sari, list_item(sari, "Rice", 100_000), terms(80_000, 5, 8))
    tab = signed_in("admin").open_tab("/offers/1/1")
    tab.type("Reason for sending it back", "No.")
    approve_offer(dewi, key)
    scenarios.wait(3s)
    tab.click("Send back")
    expect offer_for(sari, key).proposal.phase is :scheduled
    tab.click("Send back")
    expect offer_for(sari, key).proposal.phase is :sent_back
  })
}

test "the desk says when an offer that was approved late really opened" with scenarios, test_tabs {
  play(() => {
    (sari, manager) = (seller("sari"), signed_in("admin"))
    key = submitted(sari, list_item(sari, "Rice", 100_000), terms(80_000, 2, 9))
    wait_past(march(5))
    approve_offer(manager, key)
    scenarios.wait(3s)
    expect manager.open_tab("/review?show=running").texts(css("tbody td"))[2] == "5 Mar 2027"
  })
}

test "searching a table of offers finds whatever a row says" with scenarios, test_tabs {
  play(() => {
    sari = seller("sari")
    rice = list_item(sari, "Rice", 100_000)
    reprice(sari, rice, 160_000)
    _ = submitted(sari, rice, terms(80_000, each(5, 32), 35))

    // Day 32 is 1 April in WIB, and still March on this device.
    (name, address) = each(("admin", "/review"), ("sari", "/shop?show=offers"))
    tab = signed_in(name).open_tab(address)
    said = tab.texts(css("tbody td")).filter(cell => not cell.is_blank())
    expect tab.texts(css("tbody .status")) == ["Awaiting review"]
    for words in said {
      tab.type("Search", words)
      scenarios.wait(2s)
      expect (copy words, tab.count(css("tbody .status"))) == (copy words, 1)
    }
  })
}

// ## A badge that grows after its approval

// Expects these figures, or none, in each list of offers and on the offer's page.
fn expect_flag(key: OfferKey, figures: Text?) {
  (sari, manager) = (signed_in("sari"), signed_in("admin"))
  pile = if offer_for(sari, key).proposal.phase is :waiting { "waiting" } else { "upcoming" }
  page = "/offers/{key.0}/{key.1}"
  for tab in [
    sari.open_tab("/shop?show=offers"),
    sari.open_tab("/shop/items/{key.0}"),
    sari.open_tab(page),
    manager.open_tab("/review?show={pile}"),
    manager.open_tab(page),
  ] {
    expect tab.screen().contains("Badge grew: {figures else ""}") == (figures is not none)
    tab.close()
  }
}

test "a badge that has grown is flagged with both figures, until it's approved or sent back"
    with scenarios, test_tabs {
  set_time_limit(2m)
  (day, button) = (each(2, 75), each("Approve", "Send back"))
  play(() => {
    key = approved_at_five_percent()
    expect offer_for(signed_in("admin"), key).actions == [:send_back]
    reprice(signed_in("sari"), key.0, 1_000_000)
    wait_past(march(day))
    expect_flag(key, "5% approved, 90% forecast")

    tab = signed_in("admin").open_tab("/offers/1/1")
    if button == "Send back" { tab.type("Reason for sending it back", "That's not 5%.") }
    tab.click(button)
    tab.close()  // It would follow every change for months.
    expect_flag(key, none)
    wait_past(march(76))
    expect on_board(key.0).sale?.badge() == if button == "Approve" { some(90) } else { none }
  })
}

test "a late raise, a cut or a raise that's undone needs no second approval" with scenarios {
  // Each change has its day, its price, and whether the offer is then flagged.
  (changes, badge) = each<(List<(Int, Int, Bool)>, Int)>(
    ([(62, 1_000_000, false)], 5),
    ([(2, 98_000, false)], 3),
    ([(2, 1_000_000, true), (3, 100_000, false)], 5),
  )
  play(() => {
    key = approved_at_five_percent()
    for (day, price, is_flagged) in changes {
      wait_past(march(day))
      reprice(signed_in("sari"), key.0, price)
      for name in ["sari", "admin"] {
        expect (offer_for(signed_in(name), key).outgrown_badge is not none) == is_flagged
      }
    }

    wait_past(march(75) - 1m)
    expect offer_for(signed_in("sari"), key).outgrown_badge is none
    wait_past(march(75))
    expect on_board(key.0).sale?.badge() == badge
  })
}

test "canceling an earlier offer flags a later one, which opens once it's approved again"
    with scenarios, test_tabs {
  play(() => {
    sari = seller("sari")
    rice = list_item(sari, "Rice", 100_000)
    (first, second) =
      (approved(sari, rice, terms(80_000, 62, 64)), approved(sari, rice, terms(72_000, 71, 73)))
    expect [first, second].map(key => offer_for(sari, key).sale.badge()) == [20, 10]

    wait_past(march(51))
    cancel_offer(signed_in("sari"), first)
    expect_flag(second, "10% approved, 28% forecast")

    // Two managers approve it at once.
    wait_past(march(52))
    (manager, dewi) = (signed_in("admin"), invited("dewi", :manager).0)
    approval = approve_call(manager, second)
    racing = [manager.new_call(approval), dewi.new_call(approval)]
    replies = tasks.map_index(racing.size, i => racing[i].send())
    expect replies.map(reply => reply.status() / 100).sorted() == [2, 4]
    wait_past(march(71))
    expect on_board(rice).sale?.badge() == 28
  })
}

test "a second approval is refused if the badge has grown again since it was seen" with scenarios {
  play(() => {
    key = approved_at_five_percent()
    (sari, manager) = (signed_in("sari"), signed_in("admin"))
    reprice(sari, key.0, 200_000)
    approval = approve_call(manager, key)
    reprice(sari, key.0, 1_000_000)
    expect manager.send(approval) fails e and e.code == "changed_elsewhere"
    expect offer_for(sari, key).outgrown_badge == 5
  })
}
