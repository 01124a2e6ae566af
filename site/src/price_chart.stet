// An item's price history, with a block for each price that shoppers were shown.
import ../../share/history { Entry, Low, Sale, is_new_listing, thirty_days }
import ../../share/periods { Period }
import ../../share/rupiah
import ../../share/wib
import ./chart_scale { Scale, time_range }
import ./price_tag { low_label }

// If there's a `sale`, the chart marks the thirty days before it, and their lowest price. `low`
// gets a mark of its own, since its block may be too narrow to see. What's after `as_of`, the
// time that the server's reply gives, is marked as still to come.
pub view PriceChart(entries: List<Entry>, sale: Sale?, low: Low?, as_of: Moment) {
  live range = time_range(entries, sale, as_of)
  live shown = periods.between(entries, @range.0, @range.1)
  live scale = Scale(@range.0, @range.1, @shown.map(period => period.price).max() else 1)

  <figure>
    <div class="price-marks" aria-hidden="true">
      for price in @scale.price_marks().reversed() { <span>{rupiah.text(price)}</span> }
    </div>
    <div class="plot" role="group" aria-label="Price history">
      for price in @scale.price_marks() {
        <div class="rule" style.bottom="{@scale.y(price)}%"></div>
      }
      if sale is some(checked) {
        <ThirtyDays sale={checked} listed={entries.first()?.at else checked.opened} scale={@scale}/>
      }
      for i, period in @shown key i { <Block period={period} scale={@scale}/> }
      if low is some(marked) { <LowMark low={marked} scale={@scale}/> }
      if as_of < @scale.end { <div class="future" style.left="{@scale.x(as_of)}%"></div> }
    </div>
    <div class="day-marks" aria-hidden="true">
      for i, at in @scale.day_marks() key i {
        <span style.left="{@scale.x(at)}%">{wib.day(at)}</span>
      }
    </div>
    <figcaption>
      <span><i class="key-regular"></i>"Regular price"</span>
      <span><i class="key-offer"></i>"Offer"</span>
      if sale is some(checked) {
        <span>
          <i class="key-lowest"></i>
          "{low_label(is_new_listing(entries, checked))}, {rupiah.text(checked.lowest_before)}"
        </span>
      }
      if low is some(marked) {
        <span><i class="key-low-mark"></i>"Lowest on {wib.day_time(marked.at)}"</span>
      }
      if as_of < @scale.end { <span><i class="key-future"></i>"Still to come"</span> }
    </figcaption>
  </figure>
}

// The lowest price isn't drawn over days before the item was listed.
view ThirtyDays(sale: Sale, listed: Moment, scale: Scale) {
  live left = scale.x(sale.opened - thirty_days)
  live low_left = max(@left, scale.x(listed))

  <div class="window" style.left="{@left}%" style.width="{scale.x(sale.opened) - @left}%">
    "30 days before the offer"
  </div>
  <div
    class="lowest"
    style.left="{@low_left}%"
    style.width="{scale.x(sale.closes) - @low_left}%"
    style.bottom="{scale.y(sale.lowest_before)}%"
  ></div>
}

view LowMark(low: Low, scale: Scale) {
  live summary = "Lowest: {rupiah.text(low.price)}, on {wib.day_time(low.at)}"

  <div
    class="low-mark"
    role="img"
    tabindex="0"
    aria-label={@summary}
    data-tip={@summary}
    style.left="{scale.x(low.at)}%"
    style.bottom="{scale.y(low.price)}%"
  ></div>
}

view Block(period: Period, scale: Scale) {
  live summary = "{rupiah.text(period.price)}, {wib.day(period.start)} to {wib.day(period.end)}"

  <div
    class="block"
    class.offer={period.is_offer}
    role="img"
    tabindex="0"
    aria-label={@summary}
    data-tip={@summary}
    style.left="{scale.x(period.start)}%"
    style.width="{scale.x(period.end) - scale.x(period.start)}%"
    style.height="{scale.y(period.price)}%"
  >
    <span>{rupiah.text(period.price)}</span>
  </div>
}
