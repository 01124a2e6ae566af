// An offer's terms as a form holds them.
import ./forecast { Terms }
import ./rupiah { TypedPrice }
import ./wib { TypedTime }

pub data TypedTerms { price: TypedPrice, opens: TypedTime, closes: TypedTime }

pub fn TypedTerms.new(terms: Terms) -> TypedTerms {
  TypedTerms {
    price: TypedPrice { amount: terms.price },
    opens: TypedTime { at: terms.opens },
    closes: TypedTime { at: terms.closes },
  }
}

pub fn TypedTerms.terms(self) -> Terms {
  Terms { price: @price.amount, opens: @opens.at, closes: @closes.at }
}
