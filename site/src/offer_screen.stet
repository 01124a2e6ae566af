// One offer, for its seller or a manager.
import ../../share/rupiah
import ../../share/wib
import ../../src/listings { Details }
import ../../src/offer { Phase }
import ../../src/offer_views { ShownOffer }
import ./discount_check { DiscountCheck }
import ./item_parts { ItemHeader }
import ./layout { Layout }
import ./offer_buttons { OfferButtons }
import ./offer_parts { PhaseLabel, growth, opening_time, shortfall }

view OfferScreen(item_id: Int, number: Int) at "/offers/{item_id}/{number}" in Layout {
  live found = await Server.offer_views.one(item_id, number)
  live rights = await Server.listings.rights(item_id)
  live offer = @found.offer

  <title>"Offer on {@offer.listing.name}"</title>
  <ItemHeader listing={@offer.listing}>
    <a class="button ghost" href="/items/{item_id}">"View as a shopper"</a>
    if @rights.may_manage {
      <a class="button" href="/shop/items/{item_id}">"Manage item"</a>
    }
  </ItemHeader>
  <Goods details={@found.details}/>
  <div class="with-side side-first">
    <Summary offer={@offer} details={@found.details}/>
    if @offer.proposal.phase is :missed | :canceled {
      <p class="card empty">
        "Shoppers never saw this offer, so it isn't part of the price history."
      </p>
    } else {
      <DiscountCheck
        entries={@found.history}
        sale={@offer.sale}
        as_of={@found.as_of}
        is_flagged={growth(@offer) is not none or shortfall(@offer) is not none}
      />
    }
  </div>
}

view Goods(details: Details) {
  <dl class="goods">
    <dt>"Kind"</dt>
    <dd>{details.kind.label}</dd>
    <dt>"Description"</dt>
    <dd>
      if details.description.is_blank() {
        <span class="muted">"None"</span>
      } else {
        {details.description}
      }
    </dd>
  </dl>
}

view Summary(offer: ShownOffer, details: Details) {
  live phase = offer.proposal.phase

  <section class="card stack">
    <div class="row"><h2>"Offer"</h2><span class="end"><PhaseLabel phase={@phase}/></span></div>
    <dl class="terms">
      <dt>"Price"</dt>
      <dd>{rupiah.text(offer.sale.price)}</dd>
      <dt>"Opens"</dt>
      <dd>{wib.date_time(opening_time(offer))}</dd>
      <dt>"Closes"</dt>
      <dd>{wib.date_time(offer.sale.closes)}</dd>
      if offer.campaign is some(entered) {
        <dt>"Campaign"</dt>
        <dd><a href="/campaigns/{entered.id}">{entered.campaign.name}</a></dd>
        <dt>"Deadline"</dt>
        <dd>{wib.date_time(entered.campaign.deadline)}</dd>
      }
    </dl>
    if not offer.note.is_empty() { <p class="alert danger note">{offer.note}</p> }
    if growth(offer) is some(figures) {
      <p class="alert danger growth">
        "Badge grew: {figures}. It won't open with that badge unless a manager approves it."
      </p>
    }
    if shortfall(offer) is some(figures) {
      <p class="alert danger shortfall">
        "Under the least discount: {figures}. It can't be approved or open like that."
      </p>
    }
    if @phase is :draft | :waiting | :scheduled and offer.sale.price >= offer.proposal.regular {
      <p class="alert danger">
        "It can't open while the regular price is {rupiah.text(offer.proposal.regular)}."
      </p>
    }
    <p class="muted">
      if @phase is :draft | :sent_back | :missed
          and offer.campaign is not none
          and not offer.actions.has(:revise) {
        "The campaign's deadline has passed, so it can't be changed or submitted again."
      } else {
        {explanation(@phase)}
      }
    </p>
    if not offer.actions.is_empty() {
      <div class="buttons"><OfferButtons offer={offer} details={details}/></div>
    }
  </section>
}

table explanation(phase: Phase) -> Str {
  :draft     => "Only you can see this draft. It needs a campaign manager's approval to open."
  :waiting   => "It needs a manager's approval. If that comes after its opening time, it opens at once."
  :sent_back => "It won't open unless it's submitted again and approved."
  :scheduled => "It's hidden until it opens. Its badge is fixed then, so a price change before that may alter it."
  :running   => "It's on the board now, and its badge is fixed."
  :ended     => "Its price counts toward any badge for 30 days after it closed."
  :missed    => "It can be given new times, and submitted again."
  :canceled  => "This offer will never open."
}
