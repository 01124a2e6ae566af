// A sale that many sellers enter their items in. All of it is public, but its entries aren't.
import json { Json }
import ./forecast { Terms }
import ./history { thirty_days }
import ./rupiah { Rupiah }

pub type CampaignName = Text
  where not it.is_blank() and it.char_count() <= 60, "Enter a name of up to 60 characters."

pub type LeastDiscount = Int where 1 <= it <= 90, "Enter a whole percentage from 1 to 90."

// Entries are taken until `deadline`.
pub data Campaign {
  name: CampaignName,
  deadline: Moment,
  opens: Moment,
  closes: Moment,
  least_discount: LeastDiscount,
  is_called_off: Bool = false,
}

pub Campaign is Json

pub table Stage  | label: Str       | is_announced: Bool {
  taking_entries | "Taking entries" | true
  coming         | "Coming"         | true
  running        | "Running"        | true
  ended          | "Ended"          | false
  called_off     | "Called off"     | false
}

pub fn Campaign.stage(self, now: Moment) -> Stage {
  if @is_called_off { return :called_off }
  if now >= @closes { return :ended }
  if now >= @opens { return :running }
  if now >= @deadline { :coming } else { :taking_entries }
}

pub fn Campaign.terms_at(self, price: Rupiah) -> Terms {
  Terms { price, opens: @opens, closes: @closes }
}

// Whether an item that was listed then would be a new listing at the opening.
pub fn Campaign.has_as_new(self, listed: Moment) -> Bool { @opens - listed < thirty_days }
