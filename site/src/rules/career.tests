// With seed 7 at Amber Dunes, these orders free the rover on sol 5.
fn escaped(is_practice: Bool = false) -> Game {
  var game = Game(:dunes, 7, is_practice: is_practice)
  for slots in [[4, 2, 3], [4, 3, 5], [1, 2, 5], [2, 0, 5], [3, 5, 6], [0, 1, 2]] {
    for slot in slots { game.toggle(slot) }
    game.send()
  }

  game
}

fn record_after(game: Game, earlier: Int?) -> Int? {
  var career = Career { game }
  if earlier is some(sols) { career.records[:dunes] = sols }
  career.note_result()
  career.records.get(:dunes)
}

test "only a quicker escape replaces a record" {
  expect record_after(escaped(), none) == 5
  expect record_after(escaped(), 6) == 5
  expect record_after(escaped(), 4) == 4
  expect record_after(Game(:dunes, 7), none) is none
}

test "an escape in practice sets and improves no record" {
  expect record_after(escaped(is_practice: true), none) is none
  expect record_after(escaped(is_practice: true), 6) == 6
}

fn read_parts(game: Str, seen: Str, new_seed: Seed = 0) -> Career {
  save = "\{\"game\":{game},\"records\":[[\"pass\",8]],\"seen\":{seen}}"
  Career.read(save, new_seed) else panic("the save wasn't read")
}

test "a fault in what's been seen loses no sound seed, nor the mission or a record" {
  fault = each("null", "-1", "1000000", "2.5", `"4"`, "[[4]]", "true", `{"a":4,"a":6}`)
  (is_whole_list, is_practice) = (each(false, true), each(false, true))
  game = escaped(is_practice: is_practice)
  career = read_parts(json.encode(game), if is_whole_list { "{fault}" } else { "[3,{fault},5]" })
  expect career.game == game and career.records.get(:pass) == 8
  expect career.seen == Set.of<Seed>(if is_whole_list { [7] } else { [3, 5, 7] })
}

test "practice that hasn't begun is dealt again as practice, even if the seeds were lost" {
  var career = read_parts(json.encode(Game(:dunes, 7, is_practice: true)), "false")
  career.start(:dunes, 7)
  expect career.game.is_practice
}

test "the mission that replaces a faulty one is practice if it falls on a seen seed" {
  expect read_parts("null", "[3,5]", new_seed: 5).game == Game(:dunes, 5, is_practice: true)
  expect read_parts("null", "[3,5]", new_seed: 4).game == Game(:dunes, 4)
}

test "a fault in a mission's mark of practice doesn't make it count" {
  saved = json.encode(Game(:dunes, 7, is_practice: true))
  expect read_parts(saved.replace("true", each("null", "0", `"no"`)), "[7]").game == Game(:dunes, 0)
}
