// An Outlook has to give what the whole history would. Times are whole steps of five days and there
// are few prices, so that both often tie, and often fall on the edge of the thirty days.
import ../share/findings { lasting_changes }
import ../share/history { Sale, day, sale_for }

type Steps = Int where 0 <= it <= 4
type Level = Int where 1 <= it <= 6

data Move { wait: Steps, regular: Level, sale_price: Level?, sale_length: Steps, undoes: Bool }
data Plan { wait: Steps, price: Level, length: Steps }

fn span(steps: Int) -> Duration { 24h * 5 * steps }

// A move that `undoes` does so if there's a change to undo, however long ago that was.
fn history_from(moves: [Move]) -> List<Entry> {
  var entries = List<Entry>(), at = day(0), back_to: Int? = none
  for move in moves {
    at += span(move.wait)
    is_undo = move.undoes and back_to is not none
    regular = if move.undoes and back_to is some(old_price) {
      old_price
    } else {
      100 * move.regular
    }

    if regular != entries.last()?.regular {
      back_to = if is_undo { none } else { entries.last()?.regular }
    }

    sale = if move.sale_price is some(price) and 100 * price < regular {
      some(sale_for(entries, 100 * price, at, at + span(move.sale_length)))
    } else {
      none
    }

    entries.push(Entry { at, regular, sale, is_undo })
  }

  entries
}

// Approved offers don't overlap each other, or a running one.
fn approved_from(plans: [Plan], last: Entry) -> List<Terms> {
  var approved = List<Terms>(), free = last.sale?.closes else last.at
  for plan in plans {
    opens = free + span(plan.wait)
    free = opens + span(plan.length + 1)
    approved.push(Terms { price: 100 * plan.price, opens, closes: free })
  }

  approved.reversed()
}

test "a forecast has the sale and the findings that the whole history gives" (
  first: Move,
  moves: List<Move>,
  plans: List<Plan>,
  draft: Plan,
  described: Steps?,
) {
  entries = history_from([first] + moves)
  last = entries[entries.size - 1]
  approved = approved_from(plans[..min(4, plans.size)], last)
  details_changed = described.map(steps => last.at - span(steps))
  drafts = List.filled_by(10, delay => {
    opens = last.at + span(delay - 1)
    Terms { price: 100 * draft.price, opens, closes: opens + span(draft.length + 1) }
  })

  // The first two are for a clock that has been set back.
  for now in [last.at - span(1), last.at, last.at + 1m, last.at + span(1), last.at + span(7)] {
    basis = Basis(entries, details_changed, approved, now)
    outlook = Outlook(basis)
    for terms in drafts + approved {
      (quick, whole) = (outlook.expected_sale(terms), Forecast(basis, terms))
      expect (quick, outlook.basis.regular()) == (whole.sale, last.regular)
      expect outlook.findings_on(quick) == findings.of(lasting_changes(whole.entries), whole.sale)
    }
  }
}

test "an opened offer has the findings that the whole history gives" (
  first: Move,
  moves: List<Move>,
) {
  entries = history_from([first] + moves)
  outlook = Outlook(Basis(entries, none, [], day(0)))
  for entry in entries {
    sale = entry.sale else continue
    expect outlook.leading_up_to(sale.opened).has(entry)
    expect outlook.findings_on(sale) == findings.of(lasting_changes(entries), sale)
  }
}
