// The sale board, which anyone can browse. Its filters are kept in the address.
import ../../share/goods { Category }
import ../../src/board { Filter, Order, SearchText }
import ../../src/market
import ./board_parts { Banner, Browser }
import ./campaign_parts { Announcements }
import ./layout { Layout }

view BoardScreen(
  edit search: SearchText = "",
  edit category: Category? = none,
  edit order: Order = :discount,
  edit page: Int = 1,
) at "/" in Layout {
  live found = await Server.market.browse(Filter {
    search: @search,
    category: @category,
    order: @order,
    page: @page,
  })

  live announced = await Server.market.announced()

  <title>"Sale board · Harga Jujur"</title>
  <Banner title="Holiday prices, honestly marked">
    <p>
      "Every discount here is measured from the item's lowest price in the 30 days before the offer, and rounded down. A newly listed item has fewer days to go by, and is marked."
    </p>
  </Banner>
  <Announcements campaigns={@announced}/>
  <Browser
    found={@found}
    search={edit @search}
    category={edit @category}
    order={edit @order}
    page={edit @page}
  >
    <p>"Nothing is on sale yet."</p>
    <a href="/shop">"List the first item"</a>
  </Browser>
}
