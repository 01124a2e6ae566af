// The forms that list an item, change its price, undo that, describe it and retire it.
import calls { Edit }
import editing { Draft }
import icons { Icon }
import router
import widgets/dialog
import widgets/toasts
import ../../share/goods { Category, Kind }
import ../../share/rupiah { TypedPrice }
import ../../share/wib
import ../../src/listings { OwnItem }
import ../../src/undoing { Undo }
import ./layout { Field }

pub view NewItemDialog(on.close) {
  <dialog.Dialog aria-label="New item" on.close={on.close()}>
    <h2>"New item"</h2>
    <form
      on.submit={
        id = await Server.listings.add(form)
        router.push("/shop/items/{id}")
      }
    >
      <Field label="Name" name="name" required autofocus autocomplete="off"/>
      <small class="muted">"Include the size or the model. A name can't be changed later."</small>
      <label>"Kind" <select name="kind" value="other"><KindOptions/></select></label>
      <Field
        label="Price (Rp)"
        name="price"
        inputmode="numeric"
        placeholder="150.000"
        required
        autocomplete="off"
      />
      <label>"Description" <textarea name="description"></textarea></label>
      <footer>
        <button class="primary">"List it"</button>
        <button type="button" on.click={on.close()}>"Cancel"</button>
      </footer>
    </form>
  </dialog.Dialog>
}

view KindOptions() {
  for category in Category.all key category {
    <optgroup label={category.label}>
      for kind in Kind.all.filter(it => it.category == category) key kind {
        <option value={kind.name}>{kind.label}</option>
      }
    </optgroup>
  }
}

pub view PriceForm(item: OwnItem) {
  var draft = Draft.of(item.regular)

  // A slip of the finger would stay on the record, so this asks first.
  fn is_confirmed() -> Bool {
    // The form itself says what's wrong with a price that doesn't read.
    price = @draft.value()?.amount else return true
    await dialog.confirm(
      "Change the price to {rupiah.text(price)}?",
      detail: consequence(item, price),
      accept: "Record it",
    )
  }

  <form
    class="card"
    edits={edit @draft}
    key={item.listing.id}
    on.submit={
      if await is_confirmed() {
        await Server.listings.set_price(item.listing.id, form)
        toasts.show("The price has been recorded.", kind: :success)
      }
    }
  >
    <h2>"Change the price"</h2>
    <Field
      label="Regular price (Rp)"
      inputmode="numeric"
      value={edit @draft}
      required
      autocomplete="off"
    />
    <button disabled={@draft.value() == item.regular}>"Record price"</button>
  </form>
}

fn consequence(item: OwnItem, price: Int) -> Text {
  low = rupiah.text(item.recent_low)
  effect = if price < item.recent_low {
    "Its 30-day low would fall from {low} to {rupiah.text(price)}, and new badges start from that."
  } else {
    "Its 30-day low, which new badges start from, stays {low} for now."
  }

  "The price goes on the item's record at once, and can't be removed. {effect}"
}

pub view UndoCard(undo: Undo) {
  live decision = calls.deciding_on(undo)
  live back_to = rupiah.text(undo.back_to)

  // The server withdraws it, since the device's clock may be wrong. This only asks at the right
  // time.
  task ask_when_due {
    restart on undo.until

    await sleep(undo.until - Clock.now())
    Server.refresh()
  }

  fn put_back() {
    news = "The regular price is {@back_to} again."
    await Server.undoing.undo(@decision.seen) catch error {
      if error.code != "changed_elsewhere" { fail error }
      fail calls.invalid(
        "The regular price has been changed again, so nothing was undone. Check it, and then press again."
      )
    }

    toasts.show(news, kind: :success)
  }

  <section class="card stack undo">
    <h2>"Mistyped the price?"</h2>
    <p class="muted">
      "You can undo the change until {wib.day_time(undo.until)}. The mistyped price stays on the item's record, and counts toward its 30-day low."
    </p>
    <button on.click={await put_back()}>
      <Icon name={icons.undo_2}/>"Undo, back to {@back_to}"
    </button>
  </section>
}

pub view DetailsForm(item: OwnItem) {
  var draft = Draft.of(item.details)

  <form
    class="card"
    edits={edit @draft}
    key={item.listing.id}
    on.submit={
      await Server.listings.describe(item.listing.id, form)
      toasts.show("The details have been saved.", kind: :success)
    }
  >
    <h2>"Details"</h2>
    <label>"Kind" <select value={edit @draft.kind}><KindOptions/></select></label>
    <label>"Description" <textarea value={edit @draft.description}></textarea></label>
    <button>"Save details"</button>
  </form>
}

// `then` is where to go afterward, since the item's own screens will be gone.
pub view RetireButton(id: Int, then: Href) {
  fn retire() {
    is_sure = await dialog.confirm(
      "Take this item off the board?",
      detail: "That's for good, and it cancels the item's upcoming offers. Its name can't be used again for 30 days.",
      accept: "Take it off",
      is_destructive: true,
    )
    if not is_sure { return }
    await Server.listings.retire(id)
    router.push(then)
  }

  <button class="ghost" on.click={await retire()}>"Take off the board"</button>
}
