// The helpers that play a career are in ../career.tests.
import ../playthroughs { all_five, escape_keys, play_sols }

fn escaped(is_practice: Bool = false) -> Game {
  var game = Game(:dunes, 7, is_practice: is_practice)
  play_sols(edit game, escape_keys)
  game
}

fn read_parts(game: Str, seen: Str, new_seed: Seed = 0) -> Career {
  save = "\{\"game\":{game},\"records\":[[\"pass\",8]],\"seen\":{seen}}"
  Career.read(save, new_seed) else panic("the save wasn't read")
}

test "a fault in what's been seen loses no sound seed, nor the mission or a record" {
  fault = each("null", "-1", "1000000", "2.5", `"4"`, "[[4]]", "true", `{"a":4,"a":6}`)
  (is_whole_list, is_practice) = (each(false, true), each(false, true))
  game = escaped(is_practice: is_practice)
  career = read_parts(json.encode(game), if is_whole_list { "{fault}" } else { "[3,{fault},5]" })
  expect career.game == game and career.records.get(:pass) == 8
  expect career.seen == Set.of<Seed>(if is_whole_list { [7] } else { [3, 5, 7] })
}

test "practice that hasn't begun is dealt again as practice, even if the seeds were lost" {
  var career = read_parts(json.encode(Game(:dunes, 7, is_practice: true)), "false")
  career.start(:dunes, 7)
  expect career.game.is_practice
}

test "the mission that replaces a faulty one is practice if it falls on a seen seed" {
  expect read_parts("null", "[3,5]", new_seed: 5).game == Game(:dunes, 5, is_practice: true)
  expect read_parts("null", "[3,5]", new_seed: 4).game == Game(:dunes, 4)
}

test "a fault in a mission's mark of practice doesn't make it count" {
  saved = json.encode(Game(:dunes, 7, is_practice: true))
  expect read_parts(saved.replace("true", each("null", "0", `"no"`)), "[7]").game == Game(:dunes, 0)
}

const lost_game = Losses { game: true }
const lost_expedition = Losses { waiting_expedition: true }

test "an expedition, its record, the sites' records and the seeds each outlast a fault in another" {
  var career = Career { ..Career(0), records: Map.of([Site.pass], site => (site, 8)) }
  play_expedition(edit career, 7, all_five[..2])
  save = json.encode(career)
  expect reread(save) == career
  expect reread(save.replace(`"seen":`, `"seen":0,"lost":`)) == career
  expect reread(save.replace(`"escapes"`, `"lost"`))
    == Career { ..career, game: Game(:dunes, 0), losses: lost_game }
  expect reread(save.replace(`"sites":2`, each(`"sites":6`, `"sites":"2"`, `"lost":2`)))
    == Career { ..career, best_expedition: none }
}

fn put_aside_midway() -> Career {
  var career = midway()
  play_mission(edit career, :pass, 20, 2)
  career
}

test "a waiting expedition outlasts a fault in any other part, and its seeds are still seen" {
  career = put_aside_midway()
  save = json.encode(career)
  expect reread(save.replace(`"seen":`, `"seen":0,"lost":`)) == career
  expect reread(save.replace(`"records":`, `"records":0,"lost":`)) == career
  expect reread(save.replace(`"pass"`, `"moon"`))
    == Career { ..career, game: Game(:dunes, 0), losses: lost_game }
}

test "a fault in a waiting expedition loses nothing else" {
  career = put_aside_midway()
  (sound, faulty) = each(
    (`["left_fit","spare_cell"]`, `["left_fit","spare_cell","spare_cell"]`),
    (`"draft":[9]`, `"draft":[8]`),
    (`"charge":12`, `"charge":13`),
    (`"shoal"`, `"moon"`),
    (`"expedition":`, `"expedition":null,"lost":`),
  )

  expect reread(json.encode(career).replace(sound, faulty))
    == Career { ..career, waiting_expedition: none, losses: lost_expedition }
}

test "a save can't make anything wait but the one expedition that's under way" {
  var ended = Career(0)
  play_expedition(edit ended, 7, all_five)
  (game, waiting) = each(
    (Game(:pass, 20), escaped()),
    (Game(:pass, 20), Game.new_expedition(7)),
    (Game(:pass, 20), ended.game),
    (Game.new_expedition(100), midway().game),
  )

  expect reread(json.encode(Career { game, waiting_expedition: waiting }))
    == Career { game, losses: lost_expedition }
}

test "what a save lost is said just once, and a null counts as a lost expedition" {
  save = json.encode(put_aside_midway())
  career = reread(save.replace(`"waiting_expedition":`, `"waiting_expedition":null,"lost":`))
  expect career.losses == lost_expedition
  expect reread(json.encode(career)) == Career { ..career, losses: Losses {} }
}
