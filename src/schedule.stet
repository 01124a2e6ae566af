// The limits on opening and closing times, which are the same for an offer and a campaign.
import calls
import ../share/history { thirty_days }

const furthest_opening = 24h * 366

pub table Subject | noun: Str  | article: Str {
  offer           | "offer"    | "An"
  campaign        | "campaign" | "A"
}

pub fn check(subject: Subject, opens: Moment, closes: Moment, now: Moment) {
  if opens <= now {
    fail calls.invalid("The opening time has already passed.", field: "opens")
  }

  if opens > now + furthest_opening {
    fail calls.invalid("The {subject.noun} has to open within a year.", field: "opens")
  }

  if closes <= opens {
    fail calls.invalid("The {subject.noun} has to close after it opens.", field: "closes")
  }

  // After that long, an offer's price would be the only one that shoppers had recently seen.
  if closes - opens > thirty_days {
    fail calls.invalid(
      "{subject.article} {subject.noun} can run for up to 30 days.",
      field: "closes",
    )
  }
}
