// The frame of the page.
import icons { Icon }
import widgets/dialog
import widgets/toasts
import widgets/tooltips
import ./challenge
import ./play
import ./views/downlink { Downlink }
import ./views/draft { Draft }
import ./views/ending { Debrief, LastWait }
import ./views/forecast_panel { ForecastPanel }
import ./views/hand { Hand }
import ./views/scene { Scene }
import ./views/site_picker { SitePicker }

view Page() {
  var is_choosing_site = false

  task open_link { await challenge.accept_link() }

  <div class="app dark">
    <header class="masthead">
      <h1>"Orders " <em>"Before"</em> " the Roll"</h1>
      <button class="ghost" on.click={@is_choosing_site = true}>
        <Icon name={icons.map}/><span class="caption">"New mission"</span>
      </button>
    </header>
    <main class="board">
      <Scene site={play.game.site} mission={play.mission} outlook={play.outlook}/>
      <Downlink mission={play.mission}/>
      <div class="desk">
        match play.phase {
          :drafting => <Drafting/>
          :waiting => <LastWait/>
          :over => <Debrief/>
        }
      </div>
    </main>
    if @is_choosing_site {
      <SitePicker
        on.choose={
          play.start(value)
          @is_choosing_site = false
        }
        on.close={@is_choosing_site = false}
      />
    }
    <dialog.ConfirmDialog/>
    <toasts.ToastList/>
    <tooltips.Tooltips/>
  </div>
}

view Drafting() {
  <Hand/>
  <div class="console">
    <Draft/>
    <ForecastPanel mission={play.mission} outlook={play.outlook} odds={play.odds}/>
  </div>
}
