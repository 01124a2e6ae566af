// How a badge was worked out. Shoppers, sellers and managers are all shown the same check.
import icons { Icon }
import ../../share/findings
import ../../share/history { Entry, Sale, is_new_listing, low_before }
import ../../share/rupiah
import ./price_chart { PriceChart }
import ./price_tag { Badge, low_label }

// `is_flagged` is for a flag that only the seller and the managers see.
pub view DiscountCheck(entries: List<Entry>, sale: Sale, as_of: Moment, is_flagged: Bool = false) {
  live is_new = is_new_listing(entries, sale)
  live warnings = findings.of(findings.lasting_changes(entries), sale)

  <section class="card stack discount-check">
    <h2>
      if @warnings.is_empty() and not is_flagged { <Icon name={icons.shield_check}/> }
      "Discount check"
    </h2>
    <dl class="sum">
      <div><dt>{low_label(@is_new)}</dt><dd>{rupiah.text(sale.lowest_before)}</dd></div>
      <div><dt>"Offer price"</dt><dd>{rupiah.text(sale.price)}</dd></div>
      <div>
        <dt>
          if sale.price > sale.lowest_before { "Dearer by" } else { "True saving" }
        </dt>
        <dd>{rupiah.text((sale.lowest_before - sale.price).abs())}</dd>
      </div>
      <div>
        <dt>"Badge, rounded down"</dt>
        <dd>
          if sale.badge() > 0 { <Badge sale={sale} is_new_listing={@is_new}/> } else { "None" }
        </dd>
      </div>
    </dl>
    for i, finding in @warnings key i {
      <p class="alert warning finding">
        <span><strong>"{finding.title()}. "</strong>{finding.detail()}</span>
      </p>
    }
    <PriceChart entries={entries} sale={sale} low={low_before(entries, sale)} as_of={as_of}/>
  </section>
}
