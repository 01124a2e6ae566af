// How a campaign is described, wherever it's shown.
import icons { Icon }
import ../../share/campaign { Campaign, Stage }
import ../../share/wib
import ../../src/market { ShownCampaign }

pub fn promise(campaign: Campaign) -> Text { "{campaign.least_discount}% off or more" }

pub fn times(campaign: Campaign) -> Text {
  "{wib.date_time(campaign.opens)} to {wib.date_time(campaign.closes)}"
}

pub view Announcements(campaigns: List<ShownCampaign>) {
  <Notices campaigns={campaigns}>
    view about(shown) {
      <a href="/campaigns/{shown.id}">{shown.campaign.name}</a>
      <span>
        "{if shown.stage is :running { "On now" } else { "Coming" }}: {promise(shown.campaign)}"
      </span>
      <small class="muted">{times(shown.campaign)}</small>
    }
  </Notices>
}

// The campaigns that a seller can enter.
pub view Invitations(campaigns: List<ShownCampaign>) {
  <Notices campaigns={campaigns}>
    view about(shown) {
      <a href="/shop/campaigns/{shown.id}">"Enter {shown.campaign.name}"</a>
      <span>"{promise(shown.campaign)}, from {wib.date(shown.campaign.opens)}"</span>
      <small class="muted">"Enter before {wib.date_time(shown.campaign.deadline)}"</small>
    }
  </Notices>
}

view Notices(campaigns: List<ShownCampaign>, about: view(ShownCampaign)) {
  if not campaigns.is_empty() {
    <ul class="announcements" aria-label="Campaigns">
      for shown in campaigns {
        <li class="card"><Icon name={icons.megaphone}/><div>about(shown)</div></li>
      }
    </ul>
  }
}

pub view StageLabel(stage: Stage) { <span class="status {tone(stage)}">{stage.label}</span> }

table tone(stage: Stage) -> Literal {
  :taking_entries or :coming => "primary"
  :running                   => "success"
  :ended or :called_off      => "muted"
}
