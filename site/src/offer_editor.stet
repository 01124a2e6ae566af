// Drafting and revising an offer, with its discount check kept up to date as the seller types.
import editing { Draft }
import router
import ../../share/forecast { Basis, Forecast }
import ../../share/typed_terms { TypedTerms }
import ../../share/wib { TypedTime }
import ../../src/drafting
import ../../src/listings
import ../../src/market { ItemPage }
import ../../src/offer_views { ShownOffer }
import ./campaign_parts { promise }
import ./discount_check { DiscountCheck }
import ./item_parts { ItemHeader, PriceHistory }
import ./layout { Field, Layout }
import ./offer_parts { offer_address, offer_id }

view NewOfferScreen(id: Int) at "/shop/items/{id}/new-offer" in Layout {
  live item = await Server.listings.one(id)
  live public_page = await Server.market.item(id)
  live others = await Server.offer_views.on_item(id)
  var draft = Draft<TypedTerms>.blank().preset((edit new) => {
    midnight = wib.next_midnight(@public_page.as_of)
    new.opens.set(TypedTime { at: midnight })
    new.closes.set(TypedTime { at: midnight + 72h })
  })

  <title>"New offer"</title>
  <ItemHeader listing={@item.listing}/>
  <div class="with-side side-first">
    <form
      class="card"
      edits={edit @draft}
      key={id}
      on.submit={
        number = await Server.drafting.add(id, form)
        router.push(offer_address((id, number)))
      }
    >
      <h2>"New offer"</h2>
      <TermsFields terms={edit @draft}/>
      <footer>
        <button class="primary">"Save draft"</button>
        <button type="button" on.click={router.push("/shop/items/{id}")}>"Cancel"</button>
      </footer>
    </form>
    <Preview typed={@draft.value()} item={@public_page} others={@others}/>
  </div>
}

view ReviseOfferScreen(id: Int, number: Int) at "/offers/{id}/{number}/edit" in Layout {
  live saved = await Server.drafting.terms_to_revise(id, number)
  live public_page = await Server.market.item(id)
  live offers = await Server.offer_views.on_item(id)
  live others = @offers.filter(offer => offer.proposal.number != number)
  live own = @offers.first_where(offer => offer.proposal.number == number)
  var draft = Draft.of(@saved)

  <title>"Edit offer"</title>
  <ItemHeader listing={@public_page.listing}/>
  <div class="with-side side-first">
    <form
      class="card"
      edits={edit @draft}
      key={offer_id((id, number))}
      on.submit={
        await Server.drafting.revise(id, number, form)
        router.push(offer_address((id, number)))
      }
    >
      <h2>"Edit offer"</h2>
      <TermsFields terms={edit @draft} is_entry={@own?.campaign is not none}/>
      <small class="muted">"Any change makes it a draft, which has to be submitted again."</small>
      if @own?.campaign is some(entered) {
        <small class="muted">
          "It keeps the times of {entered.campaign.name}, needs {promise(entered.campaign)}, and can be submitted until {wib.date_time(entered.campaign.deadline)}."
        </small>
      }
      <footer>
        <button class="primary">"Save draft"</button>
        <button type="button" on.click={router.push(offer_address((id, number)))}>"Cancel"</button>
      </footer>
    </form>
    <Preview
      typed={@draft.value()}
      item={@public_page}
      others={@others}
      has_grown={@own?.outgrown_badge is not none and @draft.value() == @saved}
      least_discount={@own?.campaign?.campaign.least_discount else 0}
    />
  </div>
}

view TermsFields(edit terms: Draft<TypedTerms>, is_entry: Bool = false) {
  <Field label="Offer price (Rp)" inputmode="numeric" value={edit @terms.price} required autofocus/>
  <Field
    label="Opens (WIB)"
    type="datetime-local"
    value={edit @terms.opens}
    required
    readonly={is_entry}
  />
  <Field
    label="Closes (WIB)"
    type="datetime-local"
    value={edit @terms.closes}
    required
    readonly={is_entry}
  />
}

view Preview(
  typed: TypedTerms?,
  item: ItemPage,
  others: List<ShownOffer>,
  has_grown: Bool = false,
  least_discount: Int = 0,
) {
  live basis = basis_of(item, others)

  if typed?.terms() is some(terms) and max(terms.opens, @basis.earliest_opening) < terms.closes {
    expected = Forecast(@basis, terms)
    <DiscountCheck
      entries={expected.entries}
      sale={expected.sale}
      as_of={item.as_of}
      is_flagged={has_grown or expected.sale.badge() < least_discount}
    />
  } else {
    <PriceHistory item={item}/>
  }
}

// The server has worked out the earliest opening, since this device's clock may be wrong.
fn basis_of(item: ItemPage, others: [ShownOffer]) -> Basis {
  approved = others.filter(offer => offer.proposal.phase is :scheduled)
  Basis {
    history: item.history,
    details_changed: item.details_changed,
    approved: approved.map(offer => offer.proposal.terms),
    earliest_opening: item.earliest_opening,
  }
}
