import tasks
import test_tabs { css, open_tab }
import server/scenarios { TestClient, wait }
import ./people
import ./scenes { invited, join_by_form, joined, play, seller, signed_in }

test "a newcomer joins and opens a shop, under a name that's free" with scenarios, test_tabs {
  play(() => {
    (_, tab) = (seller("sari"), open_tab("/shop"))
    join_by_form(tab, "budi")
    tab.type("Shop name", "TOKO Sari")
    tab.type("City", "Medan")
    tab.click("Open my shop")
    expect tab.is_visible("Another shop has that name.")
    tab.type("Shop name", "Kopi Budi")
    tab.click("Open my shop")
    expect tab.texts(css("h1")) == ["Kopi Budi"]
  })
}

test "a rival can't open a shop whose name the board would show as another's" with scenarios {
  play(() => {
    _ = seller("sari")
    copycat = Shop { name: each("Toko  sari", "Toko sari\u{2060}"), city: "Bandung" }
    expect joined("budi").send(Server.shops.open(copycat)) fails e and e.field == "name"
  })
}

test "a rival can't copy a name with a Cyrillic letter, and is told why" with scenarios, test_tabs {
  play(() => {
    _ = seller("sari")
    tab = joined("budi").open_tab("/shop")
    tab.type("Shop name", "Toko s\u{430}ri")
    tab.type("City", "Bandung")
    tab.click("Open my shop")
    expect tab.screen().contains("Cyrillic or Greek letters, since they can pass for")
    tab.type("Shop name", "Kafé Sari")
    tab.click("Open my shop")
    expect tab.texts(css("h1")) == ["Kafé Sari"]
  })
}

test "a seller has only one shop" with scenarios {
  play(() => {
    second = Server.shops.open(Shop { name: "Another", city: "Solo" })
    expect seller("sari").send(second) fails e and e.message == "You already have a shop."
  })
}

test "a manager can't become a seller, nor a seller a manager" with scenarios {
  play(() => {
    ((dewi, _), (sari, sari_id)) = (invited("dewi", :manager), invited("sari"))
    opening = Server.shops.open(Shop { name: "Toko", city: "Solo" })
    expect dewi.send(opening) fails e and e.kind is :forbidden
    sari.send(opening)
    expect signed_in("admin").send(Server.people.set_role(sari_id, each(:manager, :admin))) fails e
      and e.message.contains("rivals' offers")
  })
}

// A request carries the role that its sender had when it began to arrive.
test "a member who's made a manager while their request is on its way can't open a shop"
    with scenarios {
  play(() => {
    ((budi, budi_id), admin) = (invited("budi"), signed_in("admin"))
    racing = [
      budi.with_slow_body(10s).new_call(Server.shops.open(Shop { name: "Toko", city: "Solo" })),
      admin.new_call(Server.people.set_role(budi_id, each(:manager, :admin))),
    ]
    replies = tasks.map_index(racing.size, i => {
      wait(5s * i)
      racing[i].send()
    })

    expect replies.map(reply => reply.status()) == [403, 200]
    expect budi.send(Server.shops.mine()) is none
  })
}
