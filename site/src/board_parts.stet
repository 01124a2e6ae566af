// What the sale board and a campaign's page share.
import extra/data_table/pagination
import ../../share/goods { Category }
import ../../src/board { Board, Order, SearchText }
import ./cards { CardGrid, ItemCard }

pub view Banner(title: Str, children: view()) {
  <div class="banner"><h1>{title}</h1>children()</div>
}

// The search, the orders and the cards. `children` are for when there's nothing to search.
pub view Browser(
  found: Board,
  edit search: SearchText,
  edit category: Category?,
  edit order: Order,
  edit page: Int,
  children: view(),
) {
  fn choose(choice: Category?) { (@category, @page) = (choice, 1) }

  <div id="filters" class="filters">
    <input
      type="search"
      aria-label="Search"
      placeholder="Search items, shops or cities"
      maxlength="100"
      value={edit @search}
      on.input={@page = 1}
    />
    <div class="categories" role="group" aria-label="Category">
      <button aria-pressed={@category is none} on.click={choose(none)}>"All"</button>
      for choice in Category.all key choice {
        <button aria-pressed={@category == choice} on.click={choose(choice)}>{choice.label}</button>
      }
    </div>
  </div>
  <div class="row">
    <p class="muted tally" role="status">
      "{found.count.with_noun("item", "items")}, {found.badge_count} discounted"
    </p>
    <select class="end" aria-label="Sort by" value={edit @order} on.change={@page = 1}>
      for choice in Order.all key choice {
        <option value={choice.name}>{order_label(choice)}</option>
      }
    </select>
  </div>
  if found.count > 0 {
    <CardGrid>
      for card in found.cards key card.listing.id { <ItemCard card={card}/> }
    </CardGrid>
  } else if @search.is_blank() and @category is none {
    <div class="empty">children()</div>
  } else {
    <p class="empty">"Nothing matches. Try fewer words, or another category."</p>
  }
  if found.page_count > 1 {
    <pagination.Pagination
      page={found.page}
      page_count={found.page_count}
      on.change={
        @page = value
        Window.scroll_to("filters")
      }
    />
  }
}

table order_label(order: Order) -> Str {
  :discount => "Biggest discount"
  :ending   => "Ending soonest"
  :cheapest => "Lowest price"
  :dearest  => "Highest price"
  :newest   => "Newest"
}
