// What the screens about one item share.
import ../../share/history { Low }
import ../../share/rupiah
import ../../share/wib
import ../../src/board { Listing }
import ../../src/market { ItemPage }
import ./discount_check { DiscountCheck }
import ./item_art { ItemArt }
import ./price_chart { PriceChart }
import ./price_tag { CampaignLink, PriceTag }

// `children` are its buttons.
pub view ItemHeader(listing: Listing, children: view()) {
  <div class="item-header">
    <ItemArt kind={listing.kind}/>
    <div class="about">
      <h1>{listing.name}</h1>
      <p class="muted"><a href="/?search={listing.shop}">{listing.shop}</a>" · {listing.city}"</p>
      <PriceTag listing={listing}/>
      <CampaignLink listing={listing}/>
      if listing.sale is some(sale) {
        <small class="muted">"Offer ends {wib.date_time(sale.closes)}"</small>
      } else {
        <small class="muted">"Current regular price"</small>
      }
    </div>
    <div class="row">children()</div>
  </div>
}

pub view PriceHistory(item: ItemPage) {
  if item.listing.sale is some(sale) {
    <DiscountCheck entries={item.history} sale={sale} as_of={item.as_of}/>
  } else {
    <section class="card stack">
      <h2>"Price history"</h2>
      <p class="muted">
        "Its lowest price in the last 30 days was {rupiah.text(item.recent_low)}."
      </p>
      <PriceChart
        entries={item.history}
        sale={none}
        low={Low { price: item.recent_low, at: item.recent_low_at }}
        as_of={item.as_of}
      />
    </section>
  }
}
