import ./playthroughs {
  Leg, all_five, begin_leg, escape_keys, first_sols, groups, losing_keys, lost_at_last, slots,
}

// These make their moves through the career, as the page does.
fn send_sols(edit career: Career, keys: Str) {
  for group in groups(keys) {
    for slot in slots(group) { career.game.toggle(slot) }
    career.send()
  }
}

fn play_mission(edit career: Career, site: Site, seed: Seed, sols: Size) {
  career.start(site, seed)
  send_sols(edit career, first_sols(escape_keys, sols))
}

fn play_on(edit career: Career, leg: Leg) {
  begin_leg(edit career.game, leg)
  send_sols(edit career, leg.keys)
  career.listen()
}

fn play_expedition(edit career: Career, seed: Seed, legs: [Leg]) {
  career.start_expedition(seed)
  for leg in legs { play_on(edit career, leg) }
}

fn record_after(keys: Str, earlier: Int?, is_practice: Bool = false) -> Int? {
  var career = Career { game: Game(:dunes, 7, is_practice: is_practice) }
  if earlier is some(sols) { career.records[:dunes] = sols }
  send_sols(edit career, keys)
  career.listen()
  career.records.get(:dunes)
}

test "only a quicker escape replaces a record" {
  expect record_after(escape_keys, none) == 5
  expect record_after(escape_keys, 6) == 5
  expect record_after(escape_keys, 4) == 4
  expect record_after("", none) is none
}

test "an escape in practice sets and improves no record" {
  expect record_after(escape_keys, none, is_practice: true) is none
  expect record_after(escape_keys, 6, is_practice: true) == 6
}

// With so few seeds, missions often share one.
type CommonSeed = Int where 7 <= it <= 9
type SolCount = Int where 0 <= it <= 6

type Step = wander(Site, CommonSeed, SolCount) | escape | reload | damage_game | damage_records

fn reread(save: Str) -> Career { Career.read(save, 0) else panic("the save wasn't read") }

test "practice and records agree with a plain list of the seeds that were reported" (
  steps: List<Step>,
) {
  var career = Career(0), reported = List<Int>(), escapes = List<(Site, Int)>()
  for step in steps + [:escape] {
    save = json.encode(career)
    (site, seed, sols) = match step {
      :wander(place, number, count) => (place, Int(number), Int(count))
      :escape => (Site.dunes, 7, 6)
      :reload => {
        career = reread(save)
        continue
      }
      :damage_game => {
        career = reread(save.replace(`"sent"`, `"lost"`))
        continue
      }
      :damage_records => {
        career = reread(save.replace(`"records":`, `"records":0,"lost":`))
        escapes.clear()
        continue
      }
    }

    play_mission(edit career, site, seed, sols)
    expect career.game.is_practice == reported.has(seed)
    heard = career.game.mission()
    if heard.fate() == :free and not reported.has(seed) { escapes.push((site, heard.reports.size)) }
    if sols >= 2 { reported.push(seed) }
    for place in Site.all {
      expect career.records.get(place) == escapes.filter(it => it.0 == place).map(it => it.1).min()
    }
  }
}

test "more sites is the better expedition, and then fewer sols" {
  (earlier, best) = each(
    (Score { sites: 1, sols: 3 }, Score { sites: 2, sols: 12 }),
    (Score { sites: 2, sols: 13 }, Score { sites: 2, sols: 12 }),
    (Score { sites: 2, sols: 11 }, Score { sites: 2, sols: 11 }),
    (Score { sites: 3, sols: 30 }, Score { sites: 3, sols: 30 }),
  )

  var career = Career { ..Career(0), best_expedition: earlier }
  play_expedition(edit career, 7, all_five[..2])
  expect career.best_expedition == best and career.records.is_empty()
}

test "a site that's lost adds nothing to the score" {
  var career = Career(0)
  play_expedition(edit career, 7, [Leg { ..all_five[0], keys: losing_keys }])
  expect career.game.mission().fate() == :silent and career.best_expedition is none
  play_expedition(edit career, 999_999, lost_at_last)
  expect score_of(career.game) == Score { sites: 4, sols: 25 }
  expect career.best_expedition == score_of(career.game)
}

test "an expedition is practice just when one of its five seeds has been seen" {
  seen = each(999_997, 999_998, 999_999, 0, 1, 2, 3)
  var career = Career { ..Career(0), seen: Set.of<Seed>([seen]) }
  career.start_expedition(999_998)
  expect career.game.is_practice == (seen != 999_997 and seen != 3)
}

test "each seed of an expedition is seen from its own first report, even in practice" {
  var career = Career { ..Career(0), seen: Set.of<Seed>([11]) }
  play_expedition(edit career, 7, all_five[..1] + [Leg { ..all_five[1], keys: "835" }])
  career = reread(json.encode(career))
  expect career.game.is_practice and career.best_expedition is none
  expect career.seen == Set.of<Seed>([7, 11])
}

// This has escaped Amber Dunes. At Pebble Shoal it has one report, sol 2 in flight and a card
// picked.
fn midway() -> Career {
  var career = Career(0)
  play_expedition(edit career, 7, all_five[..1] + [Leg { ..all_five[1], keys: "835 564" }])
  career.game.toggle(9)
  career
}

test "an expedition waits through missions and reloads, and comes back as it was" {
  var career = midway()
  before = copy career.game
  for seed in [20, 21] {
    play_mission(edit career, :pass, seed, 2)
    career = reread(json.encode(career))
    expect career.waiting_expedition == before and career.game.expedition is none
  }

  for _ in 0..2 {
    career.resume()
    expect career.game == before and career.waiting_expedition is none
  }
}

test "a single mission isn't kept, nor an expedition that's unbegun, lost or won" {
  var career = Career(0)
  match each(0..4) {
    0 => play_mission(edit career, :dunes, 7, 2)
    1 => career.start_expedition(7)
    2 => play_expedition(edit career, 999_999, lost_at_last)
    else => play_expedition(edit career, 7, all_five)
  }

  career.start(:pass, 20)
  expect career.waiting_expedition is none
}

test "another expedition abandons the one that waits" {
  var career = midway()
  career.start(:pass, 20)
  career.start_expedition(100)
  expect career.game == Game.new_expedition(100) and career.begun_expedition() is none
}

test "a waiting expedition becomes practice just when a mission reports dice that it hasn't heard" {
  (seed, sols_sent, is_scouted) = each(
    // A site that's behind it, and the seeds on either side of its five.
    (7, 6, false),
    (6, 2, false),
    (12, 2, false),
    // Its own site, where it has heard sol 1.
    (8, 2, false),
    (8, 3, true),
    // Later sites, from their first report.
    (9, 1, false),
    (9, 2, true),
    (11, 2, true),
  )

  var career = midway()
  before = copy career.game
  play_mission(edit career, :pass, seed, sols_sent)
  career.start(:pass, 20)
  career.resume()
  expect career.game == if is_scouted { before.as_practice() } else { before }
}

type NearbySeed = Int where 0 <= it <= 5
type Escapes = Int where 1 <= it <= 3

// This expedition plays seeds 999999, 0, 1, 2 and 3, and escapes from the first four.
test "after any missions between its sites, an escape counts just if no later site was scouted" (
  escapes: Escapes,
  missions: List<(Site, NearbySeed, SolCount)>,
) {
  var career = Career(0), is_scouted = false
  play_expedition(edit career, 999_999, lost_at_last[..escapes])
  for (site, seed, sols) in missions {
    play_mission(edit career, site, seed, sols)
    career = reread(json.encode(career))
    if sols >= 2 and escapes - 1 <= seed <= 3 { is_scouted = true }
  }

  career.resume()
  play_on(edit career, lost_at_last[escapes])
  expect score_of(career.game)?.sites == escapes + 1
  expect career.best_expedition?.sites == if is_scouted { Int(escapes) } else { escapes + 1 }
}
