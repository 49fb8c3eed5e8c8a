import ./playthroughs { first_sols, losing_keys, play_sols, sols_after }
import ./rover { fade_per_sol }
import ./seed { peek_at_roll }

fn drafted(site: Site, seed: Seed, slots: [Slot]) -> Game {
  var game = Game(site, seed)
  for slot in slots { game.toggle(slot) }
  game
}

test "a draft keeps the order of its picks, and holds no more than three" {
  expect drafted(:dunes, 1, [4, 0, 2, 6]).draft == [4, 0, 2]
  expect drafted(:dunes, 1, [4, 0, 2, 0, 6]).draft == [4, 2, 6]
}

test "a drafted card can be moved, and one that isn't drafted can't" {
  var game = drafted(:dunes, 1, [4, 0, 2])
  game.move(2, 0)
  expect game.draft == [2, 4, 0]
  game.move(2, 9)
  game.move(5, 0)
  expect game.draft == [4, 0, 2]
}

test "only a full draft can be sent, and it goes in the order drafted" {
  var game = drafted(:dunes, 1, [4, 0])
  hand = game.hand()
  game.send()
  expect game.mission().in_flight is none
  game.toggle(2)
  game.send()
  expect game.mission().in_flight == [hand[4], hand[0], hand[2]]
  expect game.draft.is_empty() and game.hand() != hand
}

test "a hand has seven different cards, with two for each wheel" (seed: Seed) {
  hand = Game(:dunes, seed).hand()
  expect Set.of(hand).size == 7
  expect hand[..2].all(card => card is :send(_, :left))
  expect hand[2..4].all(card => card is :send(_, :right))
}

test "the dice in flight make no difference to what Earth sees" {
  // Look for another seed that deals the same three cards, and check that it rolls differently.
  first = drafted(:shoal, 0, [0, 2, 6])
  var seed: Seed = 1
  while drafted(:shoal, seed, [0, 2, 6]).drafted_cards() != first.drafted_cards() { seed += 1 }
  expect peek_at_roll(0, 1) != peek_at_roll(seed, 1)

  var one = first, other = drafted(:shoal, seed, [0, 2, 6])
  one.send()
  other.send()
  expect one.mission() == other.mission()
}

test "every game ends before its battery has faded away" (site: Site, seed: Seed, shift: u8) {
  var game = Game(site, seed)
  while game.phase() == :drafting {
    for at in 0..3 {
      game.toggle((Int(shift) + game.sent.size + 2 * at) % hand_size)
    }

    game.send()
    expect game.mission().reports.size == game.sent.size - 1
  }

  game.listen()
  reports = game.mission().reports
  expect game.phase() == :over and game.mission().fate() != :stuck
  expect reports.size <= Int(site.battery) / fade_per_sol
  for index, report in reports { expect report.roll == peek_at_roll(seed, index + 1) }
  expect json.try_decode<Game>(json.encode(game)) == game
}

fn played(site: Site, seed: Seed, keys: Str) -> Game {
  var game = Game(site, seed)
  play_sols(edit game, keys)
  game
}

test "one roll in 1,296 that leaves the rover stuck is enough to need more orders" {
  game = played(:pass, 61, "756 256 721 376 736 146 157")
  expect forecast.outlook(game.mission()).chance_of(:stuck).ways == 1
  expect game.phase() == :drafting

  var impatient = copy game
  impatient.listen()
  expect impatient == game
}

test "a save that says it listened too soon is played on as if it hadn't" {
  honest = played(:dunes, 7, first_sols(losing_keys, each(0, 1, 4)))
  var game = json.decode<Game>(json.encode(honest).replace("false", "true"))
  expect game.has_listened and game.phase() == :drafting and game.mission() == honest.mission()

  // Sol 5's orders are sure to end this game, and their report still has to be asked for.
  play_sols(edit game, sols_after(losing_keys, game.sent.size))
  expect game.phase() == :listening and game.mission().reports.size == 4
}

test "a saved game with a repeated card or short orders isn't read" {
  saved = json.encode(drafted(:dunes, 1, [4, 0, 2]))
  expect json.try_decode<Game>(saved) is not none
  expect json.try_decode<Game>(saved.replace("[4,0,2]", "[4,0,4]")) is none
  expect json.try_decode<Game>(saved.replace(`"sent":[]`, `"sent":[[1,2]]`)) is none
}

type DealtSlot = Int where 0 <= it < 7
type DealtOrders = List<DealtSlot> where it.size == 3 and Set.of(it).size == 3

test "any game that was saved before there were tools is read as it was" (
  site: Site,
  seed: Seed,
  sent: List<DealtOrders>,
  draft: DealtOrders,
  has_listened: Bool,
  is_practice: Bool,
) {
  picked = draft[..each(0..=3)].list()
  saved = json.fill(
    `{"site":?,"seed":?,"sent":?,"draft":?,"has_listened":?,"is_practice":?}`,
    site,
    seed,
    sent,
    picked,
    has_listened,
    is_practice,
  )
  expect json.encode(json.decode<Game>(saved)) == saved
}
