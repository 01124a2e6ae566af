// The sale board, which anyone can browse. Its filters are kept in the address.
import extra/data_table/pagination
import ../../share/goods { Category }
import ../../src/board { Board, Filter, Order, SearchText }
import ../../src/market
import ./campaign_parts { Announcements }
import ./cards { CardGrid, ItemCard }
import ./layout { Layout }

view BoardScreen(
  edit search: SearchText = "",
  edit category: Category? = none,
  edit order: Order = :discount,
  edit page: Int = 1,
) at "/" in Layout {
  live found = await Server.market.browse(Filter {
    search: @search,
    category: @category,
    order: @order,
    page: @page,
  })

  live announced = await Server.market.announced()

  <title>"Sale board · Harga Jujur"</title>
  <Banner title="Holiday prices, honestly marked">
    <p>
      "Every discount here is measured from the item's lowest price in the 30 days before the offer, and rounded down. A newly listed item has fewer days to go by, and is marked."
    </p>
  </Banner>
  <Announcements campaigns={@announced}/>
  <Browser
    found={@found}
    search={edit @search}
    category={edit @category}
    order={edit @order}
    page={edit @page}
  >
    <p>"Nothing is on sale yet."</p>
    <a href="/shop">"List the first item"</a>
  </Browser>
}

// The search, the orders and the cards. `children` are for when there's nothing to search.
pub view Browser(
  found: Board,
  edit search: SearchText,
  edit category: Category?,
  edit order: Order,
  edit page: Int,
  children: view(),
) {
  fn choose(choice: Category?) { (@category, @page) = (choice, 1) }

  <div id="filters" class="filters">
    <input
      type="search"
      aria-label="Search"
      placeholder="Search items, shops or cities"
      maxlength="100"
      value={edit @search}
      on.input={@page = 1}
    />
    <div class="categories" role="group" aria-label="Category">
      <button aria-pressed={@category is none} on.click={choose(none)}>"All"</button>
      for choice in Category.all key choice {
        <button aria-pressed={@category == choice} on.click={choose(choice)}>{choice.label}</button>
      }
    </div>
  </div>
  <div class="row">
    <p class="muted tally" role="status">
      "{found.count.with_noun("item", "items")}, {found.badge_count} discounted"
    </p>
    <select class="end" aria-label="Sort by" value={edit @order} on.change={@page = 1}>
      for choice in Order.all key choice {
        <option value={choice.name}>{order_label(choice)}</option>
      }
    </select>
  </div>
  if found.count > 0 {
    <CardGrid>
      for card in found.cards key card.listing.id { <ItemCard card={card}/> }
    </CardGrid>
  } else if @search.is_blank() and @category is none {
    <div class="empty">children()</div>
  } else {
    <p class="empty">"Nothing matches. Try fewer words, or another category."</p>
  }
  if found.page_count > 1 {
    <pagination.Pagination
      page={found.page}
      page_count={found.page_count}
      on.change={
        @page = value
        Window.scroll_to("filters")
      }
    />
  }
}

pub view Banner(title: Str, children: view()) {
  <div class="banner"><h1>{title}</h1>children()</div>
}

table order_label(order: Order) -> Str {
  :discount => "Biggest discount"
  :ending   => "Ending soonest"
  :cheapest => "Lowest price"
  :dearest  => "Highest price"
  :newest   => "Newest"
}
