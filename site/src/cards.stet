// The grid of items that shoppers browse.
import ../../share/wib
import ../../src/board { Card }
import ./item_art { ItemArt }
import ./price_tag { CampaignLink, PriceTag }

pub view CardGrid(children: view()) { <ul class="item-cards">children()</ul> }

// `children` go under the price.
pub view ItemCard(card: Card, children: view()) {
  live listing = card.listing

  <li class="item-card">
    <ItemArt kind={@listing.kind}/>
    <div class="about">
      <h2><a href="/items/{@listing.id}">{@listing.name}</a></h2>
      <small class="muted">"{@listing.shop} · {@listing.city}"</small>
      <PriceTag listing={@listing}/>
      <CampaignLink listing={@listing}/>
      children()
      <footer>
        <small>
          if @listing.sale is some(sale) {
            "Ends {wib.day_time(sale.closes)}"
          } else {
            "Regular price"
          }
        </small>
        <svg viewBox="-1 -2 62 20" role="img" aria-label="Its price over the last 30 days">
          <polyline points={trend_points(card.trend)}/>
        </svg>
      </footer>
    </div>
  </li>
}

// The line ends at the right edge, so a new item's is short.
fn trend_points(prices: [Int]) -> Text {
  (low, high) = (prices.min() else 0, prices.max() else 0)
  var points = List<Text>()
  for i, price in prices {
    y = if high == low { 8 } else { (high - price) * 16 / (high - low) }
    points.push("{60 - 2 * (prices.size - 1 - i)},{y}")
  }

  points.join(" ")
}
