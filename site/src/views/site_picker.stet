// The dialog in which to choose where the next rover is stuck.
import widgets/dialog
import ../play
import ../rules/rover { fade_per_sol }
import ../rules/sites { Site }
import ../rules/wheels { Side }
import ./site_text

table blurb(site: Site) -> Str {
  :dunes   => "Firm sand forgives a rough guess. Start here."
  :shoal   => "Gravel grips only in a narrow band."
  :crater  => "A long way down, and dust spins at a touch."
  :lakebed => "Clay takes more than one die to shift."
  :pass    => "One heavy wheel, one light, and little time."
}

pub view SitePicker(on.choose: Site, on.expedition, on.resume, on.close) {
  <dialog.Dialog aria-labelledby="sites-title" class="site-picker" on.close={on.close()}>
    <h2 id="sites-title">"Choose a site"</h2>
    if play.is_mission_under_way {
      <p class="caution">"A new mission abandons the one that you're on."</p>
    }
    if play.begun_expedition is not none {
      <p class="caution">"A new expedition abandons the one that you've begun."</p>
    }
    <ul>
      if play.waiting_expedition is some(waiting) {
        <li>
          <ResumeButton
            site={waiting.site}
            is_practice={waiting.is_practice}
            on.click={on.resume()}
          />
        </li>
      }
      for site in Site.all {
        <li><SiteButton site={site} on.click={on.choose(site)}/></li>
      }
      <li><ExpeditionButton on.click={on.expedition()}/></li>
    </ul>
    <footer><button on.click={on.close()}>"Cancel"</button></footer>
  </dialog.Dialog>
}

view ResumeButton(site: Site, is_practice: Bool, ...button) {
  <button class="plain site" aria-label="Resume expedition" aria-describedby="about-resume" ...>
    <span class="postcard site-{site.name}"></span>
    <span class="about">
      <strong>"Resume expedition"</strong>
      <span id="about-resume">
        "{site_text.place_in_expedition(site)}, {site.title}"
        if is_practice { ", practice" }
      </span>
    </span>
  </button>
}

view SiteButton(site: Site, ...button) {
  wheels = Side.all.map(side => site_text.depth_in_soil(site.rover().wheels.on(side)))

  <button class="plain site" aria-label={site.title} aria-describedby="about-{site.name}" ...>
    <span class="postcard site-{site.name}"></span>
    <span class="about" id="about-{site.name}">
      <strong>{site.title}</strong>
      <span>{blurb(site)}</span>
      <small>"{wheels.join(", ")}, at most {Int(site.battery) / fade_per_sol} sols"</small>
    </span>
    if play.records.get(site) is some(sols) {
      <span class="badge success record">"Best: {sols} sols"</span>
    }
  </button>
}

view ExpeditionButton(...button) {
  <button class="plain site" aria-label="Expedition" aria-describedby="about-expedition" ...>
    <span class="postcards">
      for site in Site.all { <span class="postcard site-{site.name}"></span> }
    </span>
    <span class="about" id="about-expedition">
      <strong>"Expedition"</strong>
      <span>"All five sites, with tools to spend or save."</span>
      <small>"One silent rover ends it"</small>
    </span>
    if play.best_expedition is some(score) {
      <span class="badge success record">"Best: {score.words()}"</span>
    }
  </button>
}
