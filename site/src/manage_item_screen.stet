// Where a seller looks after one of their items.
import ../../src/listings
import ../../src/market
import ../../src/offer_views
import ../../src/undoing
import ./item_forms { DetailsForm, PriceForm, RetireButton, UndoCard }
import ./item_parts { ItemHeader, PriceHistory }
import ./layout { Layout }
import ./offers_table { OffersTable }

view ManageItemScreen(id: Int) at "/shop/items/{id}" in Layout {
  live item = await Server.listings.one(id)
  live public_page = await Server.market.item(id)
  live offers = await Server.offer_views.on_item(id)
  live undo = await Server.undoing.offered(id)

  <title>{@item.listing.name}</title>
  <ItemHeader listing={@item.listing}>
    <RetireButton id={id} then="/shop"/>
    <a class="button ghost" href="/items/{id}">"View as a shopper"</a>
    <a class="button primary" href="/shop/items/{id}/new-offer">"Draft an offer"</a>
  </ItemHeader>
  <div class="with-side">
    <PriceHistory item={@public_page}/>
    <div class="stack">
      <PriceForm item={@item}/>
      if @undo is some(undo) { <UndoCard undo={undo}/> }
      <DetailsForm item={@item}/>
    </div>
  </div>
  <h2>"Offers"</h2>
  <OffersTable offers={@offers} empty="This item has had no offers."/>
}
