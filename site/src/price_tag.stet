// Every badge and crossed-out price on the site is drawn here.
import icons { Icon }
import ../../share/history { Sale }
import ../../share/rupiah
import ../../src/board { Listing }

pub view Badge(sale: Sale, is_new_listing: Bool) {
  if sale.badge() > 0 {
    <span class="discount">"{sale.badge()}% off"</span>
    if is_new_listing { " " <span class="new-listing">"New listing"</span> }
  }
}

// What a sale's `lowest_before` is called.
pub fn low_label(is_new_listing: Bool) -> Str {
  if is_new_listing { "Lowest since listed" } else { "30-day low" }
}

pub view CampaignLink(listing: Listing) {
  if listing.sale?.campaign_id is some(id) and listing.campaign_name is some(name) {
    <a class="campaign-link" href="/campaigns/{id}"><Icon name={icons.megaphone}/>{name}</a>
  }
}

// What's crossed out is the lowest price before the offer, and never the regular one, which the
// seller may have just raised.
pub view PriceTag(listing: Listing) {
  <p class="price-tag">
    <strong>{rupiah.text(listing.price)}</strong>
    if listing.sale is some(sale) and sale.badge() > 0 {
      <Badge sale={sale} is_new_listing={listing.is_new_listing}/>
      <small>"{low_label(listing.is_new_listing)} " <s>{rupiah.text(sale.lowest_before)}</s></small>
    }
  </p>
}
