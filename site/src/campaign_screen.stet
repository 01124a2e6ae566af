// A campaign's public page.
import ../../share/wib
import ../../src/market
import ./board_screen { Banner }
import ./campaign_parts { promise, times }
import ./layout { Layout }

view CampaignScreen(id: Int) at "/campaigns/{id}" in Layout {
  live shown = await Server.market.one_campaign(id)
  live campaign = @shown.campaign

  <title>"{@campaign.name} · Harga Jujur"</title>
  <Banner title={@campaign.name}>
    <p>"{promise(@campaign)}, measured from each item's 30-day low."</p>
    <p>{times(@campaign)}</p>
  </Banner>
  match @shown.stage {
    :taking_entries
      | :coming => <Notice text="Its offers will be here from {wib.date_time(@campaign.opens)}."/>
    :running => {}
    :ended => <Notice text="This campaign has ended."/>
    :called_off => <Notice text="This campaign was called off."/>
  }
}

view Notice(text: Str) {
  <div class="empty"><p>{text}</p><a href="/">"Browse the sale board"</a></div>
}
