// The choice of tools, which comes before a site's first hand.
import icons { Icon }
import ../play
import ../rules/tools { Tool }
import ../rules/wheels { Side }
import ./card_text
import ./site_text

pub view Packing() {
  expedition = play.game.expedition else return
  (site, missing) = (play.game.site, expedition.picks() - expedition.packed.size)
  wheels = Side.all.map(side => {
    "{side.name} wheel {site_text.depth_in_soil(site.rover().wheels.on(side))}"
  })

  <section class="panel packing" aria-labelledby="packing-title">
    <header>
      <h2 id="packing-title">"Pack for {site.title}"</h2>
      <p>"{site_text.place_in_expedition(site)}: {wheels.join(", ")}, battery {site.battery}."</p>
    </header>
    <ul>
      for tool in Tool.all {
        <ToolBox tool={tool} can_pack={missing > 0} can_unpack={expedition.packed.has(tool)}/>
      }
    </ul>
    <footer>
      <p role="status">
        if missing > 0 {
          "Pack {missing} more, of any kind. What you don't spend here carries on."
        } else {
          "All packed. You can change your picks until you set out."
        }
      </p>
      <button class="primary" disabled={missing > 0} on.click={play.set_out()}>"Set out"</button>
    </footer>
  </section>
}

// The buttons are never `disabled`, since the one that was just pressed would lose the focus.
view ToolBox(tool: Tool, can_pack: Bool, can_unpack: Bool) {
  title = card_text.title(tool.card)

  <li class="tone-{card_text.tone(tool.card)}">
    <strong>{title}</strong>
    <p>{card_text.small_print(tool.card)}</p>
    <div class="stepper">
      <button
        class="icon"
        aria-label="Unpack {title}"
        aria-disabled={not can_unpack}
        on.click={play.unpack(tool)}
      >
        <Icon name={icons.minus}/>
      </button>
      <span><b class="held">"{play.game.held(tool)}"</b> " held"</span>
      <button
        class="icon"
        aria-label="Pack {title}"
        aria-disabled={not can_pack}
        on.click={play.pack(tool)}
      >
        <Icon name={icons.plus}/>
      </button>
    </div>
  </li>
}
