// Every badge and crossed-out price on the site is drawn here.
import ../../share/history { Sale }
import ../../share/rupiah
import ../../src/board { Listing }

pub view Badge(sale: Sale) {
  if sale.badge() > 0 { <span class="discount">"{sale.badge()}% off"</span> }
}

// What's crossed out is the lowest price before the offer, and never the regular one, which the
// seller may have just raised.
pub view PriceTag(listing: Listing) {
  <p class="price-tag">
    <strong>{rupiah.text(listing.price)}</strong>
    if listing.sale is some(sale) and sale.badge() > 0 {
      <Badge sale={sale}/>
      <small>"30-day low " <s>{rupiah.text(sale.lowest_before)}</s></small>
    }
  </p>
}
