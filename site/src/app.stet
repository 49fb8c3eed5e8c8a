// The frame of the page, with its keys and its dialogs.
import icons { Icon }
import random
import widgets/dialog
import widgets/shortcuts
import widgets/toasts
import widgets/tooltips
import ./challenge
import ./commands { Action }
import ./play
import ./questions
import ./rules/career
import ./rules/expedition
import ./rules/game
import ./rules/seed
import ./views/board { Board }
import ./views/help { Help }
import ./views/site_picker { SitePicker }

// Dice are rolled only to work out the mission, which is proved to hide those that are unreported,
// and to check an escape that's been reported.
claim never uses seed.roll_on except [game.Game.mission, expedition.Escape.is_true]

// Nor does other code draw the same numbers from the seed.
claim never uses random.stream except [seed.roll_on, seed.hand_on]

// Nor can a view get at them by playing on in a copy of the game. This also means that every way
// to send allows for a card that's lifted.
claim never uses game.Game.send except [play.send]
claim never uses game.Game.listen except [play.listen]

// Every way to start a mission asks whether its dice have been seen.
claim never uses game.Game.new except [career.Career.new, career.Career.start]
claim never uses game.Game.new_expedition except [career.Career.start_expedition]

// Only a new expedition can lose one that's begun, and both ways to start one ask first.
claim never uses career.Career.start_expedition except [
  challenge.accept_link,
  questions.ask_for_expedition,
]

// A game that has started becomes practice only by being scouted.
claim never uses game.Game.as_practice except [career.Career.note_scouting]

type Overlay = help | sites

var overlay: Overlay? = none
var keys = shortcuts.Listener()

task open_page {
  // This comes first, since taking a link writes over the save.
  play.warn_of_lost_games()
  await challenge.accept_link()
}

fn run(chosen: Action) {
  match chosen {
    :toggle(slot) => play.toggle(slot)
    :undo => play.put_back_last()
    :send => play.send()
    :choose_site => @overlay = :sites
    :show_help => @overlay = :help
  }
}

view Page() {
  <div
    class="app dark"
    on.keydown={
      available = commands.available(play.phase == :drafting, play.game.expedition is not none)
      if @keys.press(event, available) is some(chosen) {
        // Each repeat of a number key would undo the one before it.
        if event.repeat and chosen is :toggle(_) { return }
        run(chosen)
      }
    }
  >
    <header class="masthead">
      <h1>"Orders " <em>"Before"</em> " the Roll"</h1>
      <button class="ghost" on.click={run(:choose_site)}>
        <Icon name={icons.map}/>
        <span class="caption">"New mission"</span>
      </button>
      <button class="ghost" on.click={run(:show_help)}>
        <Icon name={icons.book_open}/>
        <span class="caption">"How to play"</span>
      </button>
    </header>
    <Board/>
    if @overlay == Overlay.help { <Help on.close={@overlay = none}/> }
    if @overlay == Overlay.sites {
      <SitePicker
        on.choose={
          play.start(value)
          @overlay = none
        }
        on.expedition={
          @overlay = none
          questions.ask_for_expedition()
        }
        on.resume={
          play.resume()
          @overlay = none
        }
        on.close={@overlay = none}
      />
    }
    <dialog.ConfirmDialog/>
    <toasts.ToastList/>
    <tooltips.Tooltips/>
  </div>
}
