// A campaign's public page.
import ../../share/goods { Category }
import ../../share/wib
import ../../src/board { Filter, Order, SearchText }
import ../../src/market
import ./board_parts { Banner, Browser }
import ./campaign_parts { promise, times }
import ./layout { Layout }

view CampaignScreen(
  id: Int,
  edit search: SearchText = "",
  edit category: Category? = none,
  edit order: Order = :discount,
  edit page: Int = 1,
) at "/campaigns/{id}" in Layout {
  live shown = await Server.market.one_campaign(id)
  live found = await Server.market.browse(Filter {
    search: @search,
    category: @category,
    order: @order,
    page: @page,
    campaign_id: id,
  })

  live campaign = @shown.campaign

  <title>"{@campaign.name} · Harga Jujur"</title>
  <Banner title={@campaign.name}>
    <p>"{promise(@campaign)}, measured from each item's 30-day low."</p>
    <p>{times(@campaign)}</p>
  </Banner>
  match @shown.stage {
    :taking_entries
      | :coming => <Notice text="Its offers will be here from {wib.date_time(@campaign.opens)}."/>
    :running => <Browser
      found={@found}
      search={edit @search}
      category={edit @category}
      order={edit @order}
      page={edit @page}
    >
      <p>"No offer is running in this campaign just now."</p>
      <a href="/">"Browse the sale board"</a>
    </Browser>
    :ended => <Notice text="This campaign has ended."/>
    :called_off => <Notice text="This campaign was called off."/>
  }
}

view Notice(text: Str) {
  <div class="empty"><p>{text}</p><a href="/">"Browse the sale board"</a></div>
}
