// The page. Each screen is a view with an address. To add one, write it in a file of its own and
// import that file here.
import calls { CallError }
import site
import ./board_screen
import ./campaign_screen
import ./campaigns_screen
import ./entry_screen
import ./item_screen
import ./layout { Layout }
import ./account_screen
import ./manage_item_screen
import ./offer_editor
import ./offer_screen
import ./people_screen
import ./reset_screens
import ./review_screen
import ./shop_screen
import ./sign_in { SignInForm }
import ./watchlist_screen

const config = site.Config {}

// This takes a screen's place if there's no such address, or if a query that the screen awaits is
// refused.
view ErrorPage(error: CallError) at else in Layout {
  // If a session has just ended, the layout is already offering a sign-in.
  if error.kind is :signed_out and not Server.session_ended {
    <SignInForm/>
  } else {
    <div class="empty">
      <h1>{error.message}</h1>
      <a href="/">"Go to the sale board"</a>
    </div>
  }
}
