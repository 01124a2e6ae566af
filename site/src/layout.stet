// What the screens share.
import avatar { Avatar }
import icons { Icon }
import router
import widgets/dialog
import widgets/toasts
import widgets/tooltips
import ../../src/account { Profile }
import ./sign_in { SignInAgain }

// Goes around every screen.
pub view Layout(children: view()) {
  live profile = await Server.account.profile()

  // Offers open and close, and prices change, while a screen is showing.
  task live { await Server.follow_changes() }

  <title>"Harga Jujur"</title>
  if Server.session_ended { <SignInAgain/> }

  // An invisible screen keeps its typing and its scroll position.
  <div class="shell" class.signed-out={Server.session_ended}>
    <TopBar profile={@profile}/>
    <main class="flow">children()</main>
  </div>
  <dialog.ConfirmDialog/>
  <toasts.ToastList/>
  <tooltips.Tooltips/>

  // The last title wins, and the screen's may be private.
  if Server.session_ended { <title>"Sign in again"</title> }
}

view TopBar(profile: Profile?) {
  <header>
    <a class="brand" href="/"><Icon name={icons.badge_percent}/>"Harga Jujur"</a>
    <nav>
      <NavLink href="/" icon={icons.tags} label="Sale board"/>
      <NavLink href="/watchlist" icon={icons.eye} label="Watchlist"/>
      match profile?.standing else :shopper {
        :shopper => <NavLink href="/shop" icon={icons.store} label="Sell"/>
        :seller => <NavLink href="/shop" icon={icons.store} label="My shop"/>
        :manager => {
          <NavLink href="/review" icon={icons.clipboard_check} label="Review"/>
          <NavLink href="/campaigns" icon={icons.megaphone} label="Campaigns"/>
          <NavLink href="/people" icon={icons.users} label="People"/>
        }
      }
    </nav>
    <div class="row">
      if profile is some(member) {
        <a class="row account" href="/account" aria-label="Your account">
          <Avatar name={member.name}/>
          <span class="wide-only">{member.name}</span>
        </a>
        <button class="ghost small" on.click={Server.sign_out("/")}>"Sign out"</button>
      } else if not is_in("/sign-in") {
        <a class="button" href="/sign-in">"Sign in or join"</a>
      }
    </div>
  </header>
}

fn is_in(section: Str) -> Bool { "/{router.segments().first() else ""}" == section }

view NavLink(href: Href, icon: icons.Drawing, label: Str) {
  <a href={href} aria-current={if is_in(href) { "page" }}>
    <Icon name={icon}/>{label}
  </a>
}

// An input and its label. If what's typed is refused, Stet puts the reason after the label, inside
// the div.
pub view Field(label: Str, ...input) {<div><label>{label} <input .../></label></div>}
