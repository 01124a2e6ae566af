// Every screen agrees on whether an offer is approved, running or over.
import test_tabs { css }
import server/scenarios { TestClient }
import ./account { signed_in }
import ./drafting { seen_by }
import ./entering { entered, start_promo }
import ./main { play }
import ./offer { OfferKey }
import ./review { approval_by, submission_by }

// ## An item with several entries

fn send_back(key: OfferKey) {
  manager = signed_in("admin")
  manager.send(Server.review.send_back(submission_by(manager, key), "No."))
}

fn entry_status(owner: TestClient) -> List<Text> {
  owner.open_tab("/shop/campaigns/1").texts(css("tbody .status"))
}

test "the screen for entering has the entry that's approved or awaiting review, or else the newest"
    with scenarios, test_tabs {
  is_second_canceled = each(true, false)
  play(() => {
    (sari, manager) = (start_promo(), signed_in("admin"))
    first = entered(sari, 1, 80_000)
    send_back(first)
    second = entered(sari, 1, 70_000)
    if is_second_canceled {
      sari.send(Server.drafting.cancel(seen_by(sari, second)))
    } else {
      send_back(second)
    }

    expect entry_status(sari) == [if is_second_canceled { "Canceled" } else { "Sent back" }]

    sari.send(Server.drafting.submit(seen_by(sari, first)))
    expect entry_status(sari) == ["Awaiting review"]
    manager.send(Server.review.approve(approval_by(manager, first)))
    expect entry_status(sari) == ["Approved"]
  })
}
