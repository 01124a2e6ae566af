// Where a seller looks after one of their items.
import ../../src/listings
import ../../src/market
import ./item_forms { DetailsForm, PriceForm }
import ./item_screen { ItemHeader, PriceHistory }
import ./layout { Layout }

view ManageItemScreen(id: Int) at "/shop/items/{id}" in Layout {
  live item = await Server.listings.one(id)
  live public_page = await Server.market.item(id)

  <title>{@item.listing.name}</title>
  <ItemHeader listing={@item.listing}>
    <a class="button ghost" href="/items/{id}">"View as a shopper"</a>
  </ItemHeader>
  <div class="with-side">
    <div class="stack"><PriceHistory item={@public_page}/></div>
    <div class="stack">
      <PriceForm item={@item}/>
      <DetailsForm item={@item}/>
    </div>
  </div>
}
