// A member's watchlist, and the button that adds to it.
import icons { Icon }
import widgets/dialog
import ../../share/rupiah
import ../../share/wib
import ../../src/watchlist { Watched }
import ./cards { CardGrid, ItemCard }
import ./layout { Layout }
import ./sign_in { SignInForm }

view WatchlistScreen() at "/watchlist" in Layout {
  live watchlist = await Server.watchlist.list()

  <title>"Your watchlist"</title>
  <hgroup>
    <h1>"Your watchlist"</h1>
    <p>"See how each price has moved since you began watching. Sellers can't see this list."</p>
  </hgroup>
  if @watchlist.is_empty() {
    <div class="empty">
      <p>"You aren't watching anything yet. Open an item, and choose “Watch this price”."</p>
      <a href="/">"Browse the sale board"</a>
    </div>
  }
  <CardGrid>
    for watched in @watchlist key watched.card.listing.id {
      <ItemCard card={watched.card}><Movement watched={watched}/></ItemCard>
    }
  </CardGrid>
}

view Movement(watched: Watched) {
  live rise = watched.card.listing.price - watched.price_then
  live day = wib.day(watched.since)

  <small class="movement" class.success={@rise < 0} class.warning={@rise > 0}>
    if @rise < 0 {
      "{rupiah.text(-@rise)} less than on {@day}"
    } else if @rise > 0 {
      "{rupiah.text(@rise)} more than on {@day}"
    } else {
      "Same as on {@day}"
    }
  </small>
}

// `is_watched` is none for a visitor.
pub view WatchButton(item_id: Int, is_watched: Bool?) {
  var is_signing_in = false

  if is_watched == true {
    <button on.click={await Server.watchlist.remove(item_id)}>
      <Icon name={icons.eye_off}/>"Stop watching"
    </button>
  } else {
    <button
      class="primary"
      on.click={
        if is_watched is none { @is_signing_in = true } else { await Server.watchlist.add(item_id) }
      }
    >
      <Icon name={icons.eye}/>"Watch this price"
    </button>
  }
  if @is_signing_in {
    <dialog.Dialog
      aria-label="Sign in to watch prices"
      class="sign-in-dialog"
      on.close={@is_signing_in = false}
    >
      <SignInForm/>
    </dialog.Dialog>
  }
}
