// A seller's own shop, or the form that opens one.
import icons { Icon }
import ../../src/listings { OwnItem }
import ../../src/shops { Shop }
import ./item_forms { NewItemDialog }
import ./items_table { ItemsTable }
import ./layout { Field, Layout }

view ShopScreen() at "/shop" in Layout {
  live shop = await Server.shops.mine()
  live items = await Server.listings.list()

  if @shop is some(shop) { <Dashboard shop={shop} items={@items}/> } else { <OpenShop/> }
}

view Dashboard(shop: Shop, items: List<OwnItem>) {
  var is_listing = false

  <title>{shop.name}</title>
  <header>
    <hgroup><h1>{shop.name}</h1><p>{shop.city}</p></hgroup>
    <button class="primary" on.click={@is_listing = true}>
      <Icon name={icons.plus}/>"List an item"
    </button>
  </header>
  <h2>"Items"</h2>
  <ItemsTable items={items}/>
  if @is_listing { <NewItemDialog on.close={@is_listing = false}/> }
}

view OpenShop() {
  <title>"Open a shop"</title>
  <hgroup>
    <h1>"Open a shop"</h1>
    <p>"Shoppers trust a discount that has been checked. Here's how selling works."</p>
  </hgroup>
  <div class="columns">
    <ol class="steps">
      <li>
        <strong>"List your items."</strong>
        "Each price that you set goes on the record, and can't be rewritten."
      </li>
      <li>
        <strong>"Draft an offer."</strong>
        "Shoppers and other sellers can't see it until it opens."
      </li>
      <li>
        <strong>"Earn a badge."</strong>
        "Once a campaign manager approves it, the offer opens by itself. Its badge is measured from your lowest price in the 30 days before."
      </li>
    </ol>
    <form class="card" on.submit={await Server.shops.open(form)}>
      <Field label="Shop name" name="name" required/>
      <Field label="City" name="city" required autocomplete="address-level2"/>
      <p class="muted">"Shoppers see both, and they can't be changed later."</p>
      <button class="primary">"Open my shop"</button>
    </form>
  </div>
}
