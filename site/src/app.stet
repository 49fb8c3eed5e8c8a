// The frame of the page.
import widgets/tooltips
import ./play
import ./views/downlink { Downlink }
import ./views/draft { Draft }
import ./views/ending { Debrief, LastWait }
import ./views/forecast_panel { ForecastPanel }
import ./views/hand { Hand }
import ./views/scene { Scene }

view Page() {
  <div class="app dark">
    <header class="masthead">
      <h1>"Orders " <em>"Before"</em> " the Roll"</h1>
    </header>
    <main class="board">
      <Scene site={play.game.site} mission={play.mission} outlook={play.outlook}/>
      <Downlink mission={play.mission}/>
      <div class="desk">
        match play.phase {
          :drafting => <Drafting/>
          :waiting => <LastWait/>
          :over => <Debrief/>
        }
      </div>
    </main>
    <tooltips.Tooltips/>
  </div>
}

view Drafting() {
  <Hand/>
  <div class="console">
    <Draft/>
    <ForecastPanel mission={play.mission} outlook={play.outlook} odds={play.odds}/>
  </div>
}
