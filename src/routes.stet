// The server's routes.
import server/backend
import server/http
import ./account
import ./account_mail
import ./campaigns
import ./drafting
import ./entering
import ./listings
import ./market
import ./offer_views
import ./people
import ./reset
import ./review
import ./sales
import ./shops
import ./state { database }
import ./undoing
import ./watchlist

// To keep one user from filling the server, add `calls_per_tenant` (`stet doc OVERLOAD`).
pub fn config() -> http.Config {
  http.Config {
    logged_params: ["id"],  // The log shows each mutation's id, so it mustn't be a secret.
  }
}

// A file's add_routes serves its queries and mutations.
pub fn add(edit router: backend.Router) {
  account.add_routes(edit router)
  campaigns.add_routes(edit router)
  drafting.add_routes(edit router)
  entering.add_routes(edit router)
  listings.add_routes(edit router)
  market.add_routes(edit router)
  offer_views.add_routes(edit router)
  people.add_routes(edit router)
  reset.add_routes(edit router)
  review.add_routes(edit router)
  sales.add_routes(edit router)
  shops.add_routes(edit router)
  undoing.add_routes(edit router)
  watchlist.add_routes(edit router)
  backend.add_sign_out(edit router, database)
  router.background(() => sales.open_when_due())
  router.background(() => account_mail.send_codes(database))
  router.background(() => account_mail.send_links(database))
}

// Says who sent each request.
pub fn identify(request: backend.Credentials) -> backend.Identity {
  backend.identify(request, database.members())
}
