// A seller's own shop, or the form that opens one.
import icons { Icon }
import widgets/tabs
import ../../src/listings { OwnItem }
import ../../src/market
import ../../src/offer { Phase }
import ../../src/offer_views { ShownOffer }
import ../../src/shops { Shop }
import ./campaign_parts { Invitations }
import ./item_forms { NewItemDialog }
import ./items_table { ItemsTable }
import ./layout { Field, Layout }
import ./offers_table { OffersTable }

table Tab | label: Str {
  items   | "Items"
  offers  | "Offers"
}

view ShopScreen(edit show: Tab = :items) at "/shop" in Layout {
  live shop = await Server.shops.mine()
  live items = await Server.listings.list()
  live offers = await Server.offer_views.list()
  live announced = await Server.market.announced()

  if @shop is some(shop) {
    <ShopHeader shop={shop}/>
    <Invitations campaigns={@announced.filter(shown => shown.stage is :taking_entries)}/>
    <OfferCounts offers={@offers}/>
    <tabs.Tabs
      id="shop"
      aria-label="Shop"
      items={Tab.all}
      selected={@show}
      on.select={@show = value}
    >
      view label(choice) { {choice.label} }
    </tabs.Tabs>
    <tabs.Panel id="shop">
      match @show {
        :items => <ItemsTable items={@items}/>
        :offers => <OffersTable
          offers={@offers}
          empty="To draft an offer, open one of your items."
        />
      }
    </tabs.Panel>
  } else {
    <OpenShop/>
  }
}

view ShopHeader(shop: Shop) {
  var is_listing = false

  <title>{shop.name}</title>
  <header>
    <hgroup><h1>{shop.name}</h1><p>{shop.city}</p></hgroup>
    <button class="primary" on.click={@is_listing = true}>
      <Icon name={icons.plus}/>"List an item"
    </button>
  </header>
  if @is_listing { <NewItemDialog on.close={@is_listing = false}/> }
}

const counted: List<Phase> = [:running, :scheduled, :waiting, :sent_back]

view OfferCounts(offers: List<ShownOffer>) {
  <dl class="stats">
    for phase in counted key phase {
      count = offers.count(offer => offer.proposal.phase == phase)
      <div><dt>{phase.label}</dt><dd>{count.with_noun("offer", "offers")}</dd></div>
    }
  </dl>
}

view OpenShop() {
  <title>"Open a shop"</title>
  <hgroup>
    <h1>"Open a shop"</h1>
    <p>"Shoppers trust a discount that has been checked. Here's how selling works."</p>
  </hgroup>
  <div class="columns">
    <ol class="steps">
      <li>
        <strong>"List your items."</strong>
        "Each price that you set goes on the record, and can't be rewritten."
      </li>
      <li>
        <strong>"Draft an offer."</strong>
        "Shoppers and other sellers can't see it until it opens."
      </li>
      <li>
        <strong>"Earn a badge."</strong>
        "Once a campaign manager approves it, the offer opens by itself. Its badge is measured from your lowest price in the 30 days before."
      </li>
    </ol>
    <form class="card" on.submit={await Server.shops.open(form)}>
      <Field label="Shop name" name="name" required/>
      <Field label="City" name="city" required autocomplete="address-level2"/>
      <p class="muted">"Shoppers see both, and they can't be changed later."</p>
      <button class="primary">"Open my shop"</button>
    </form>
  </div>
}
