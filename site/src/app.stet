// The frame of the page.
import ./play
import ./views/scene { Scene }

view Page() {
  <div class="app dark">
    <header class="masthead">
      <h1>"Orders " <em>"Before"</em> " the Roll"</h1>
    </header>
    <main>
      <Scene site={play.game.site} mission={play.mission} outlook={play.outlook}/>
    </main>
  </div>
}
