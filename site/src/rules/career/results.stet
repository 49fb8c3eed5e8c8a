// What a report changes in a career. There are four steps, and each has its rule written above it.
part of career

fn Career.note_result(edit self) {
  claim identical(@game, old @game)
  claim adds_only_a_reported_seed(@game, old @seen, @seen)
  claim turns_practice_once_scouted(@game, old @waiting_expedition, @waiting_expedition)
  claim keeps_the_quickest_escape(@game, old @records, @records)
  claim keeps_the_best_score(@game, old @best_expedition, @best_expedition)

  claim if old @waits_only_if_under_way() { @waits_only_if_under_way() }
  claim if old @has_at_most_one_expedition() { @has_at_most_one_expedition() }
  claim @has_noted_scouting()

  @note_seed()
  @note_scouting()
  @note_site_record()
  @note_best_expedition()
}

// A seed is seen from its first report and no sooner, even in practice. No other seed is added.
spec fn adds_only_a_reported_seed(game: Game, before: Set<Seed>, after: Set<Seed>) -> Bool {
  if game.mission().reports.is_empty() { return identical(after, before) }
  after.has(game.seed) and every seed in after { seed == game.seed or before.has(seed) }
}

fn Career.note_seed(edit self) {
  if not @game.mission().reports.is_empty() { @seen.add(@game.seed) }
}

// A waiting expedition is left as it is, but is practice once its dice have been shown early.
spec fn turns_practice_once_scouted(game: Game, before: Game?, after: Game?) -> Bool {
  waiting = before else return after is none
  after == if waiting.is_scouted_by(game) { waiting.as_practice() } else { waiting }
}

fn Career.note_scouting(edit self) {
  if @waiting_expedition is some(waiting) and waiting.is_scouted_by(@game) {
    @waiting_expedition = waiting.as_practice()
  }
}

// Practice and expeditions touch no site's record. Only an escape sets one, and only at its own
// site.
spec fn keeps_the_quickest_escape(
  game: Game,
  before: Map<Site, Int>,
  after: Map<Site, Int>,
) -> Bool {
  if game.is_practice or game.expedition is not none { return identical(after, before) }
  heard = game.mission()
  every site: Site {
    if site == game.site and heard.fate() == :free {
      after.get(site) == min(heard.reports.size, before.get(site) else heard.reports.size)
    } else {
      after.get(site) == before.get(site)
    }
  }
}

fn Career.note_site_record(edit self) {
  if @game.is_practice or @game.expedition is not none { return }
  mission = @game.mission()
  if mission.fate() != :free { return }
  sols = mission.reports.size
  @records[@game.site] = min(sols, @records.get(@game.site) else sols)
}

// Practice and single missions don't touch the best expedition. Each other escape leaves the better
// of the score so far and the best before it.
spec fn keeps_the_best_score(game: Game, before: Score?, after: Score?) -> Bool {
  if game.is_practice or game.expedition is none or game.mission().fate() != :free {
    return after == before
  }

  score_of(game) is some(score)
    and after == if before is some(was) and not score.beats(was) { was } else { score }
}

fn Career.note_best_expedition(edit self) {
  if @game.is_practice or @game.expedition is none or @game.mission().fate() != :free { return }
  score = score_of(@game) else panic("every expedition has a score")
  if @best_expedition.map(best => score.beats(best)) else true { @best_expedition = score }
}
