// With seed 7 at Amber Dunes, these orders free the rover on sol 5.
fn escaped() -> Game {
  var game = Game(:dunes, 7)
  for slots in [[4, 2, 3], [4, 3, 5], [1, 2, 5], [2, 0, 5], [3, 5, 6], [0, 1, 2]] {
    for slot in slots { game.toggle(slot) }
    game.send()
  }

  game
}

fn record_after(game: Game, earlier: Int?) -> Int? {
  var career = Career { game }
  if earlier is some(sols) { career.records[:dunes] = sols }
  career.note_result()
  career.records.get(:dunes)
}

test "only a quicker escape replaces a record" {
  expect record_after(escaped(), none) == 5
  expect record_after(escaped(), 6) == 5
  expect record_after(escaped(), 4) == 4
  expect record_after(Game(:dunes, 7), none) is none
}
