import random
import ./dice { numbered_roll, roll_count }
import ./draft { Slot }
import ./game { Game }
import ./rover { work_sol }
import ./seed { Seed }

const slots: List<Slot> = [0, 1, 2, 3, 4, 5, 6]

fn worth(rover: Rover) -> Int {
  match rover.fate() {
    :free => 60
    :silent => -130
    :stuck => 2 * min(rover.charge, 12) - 11 * rover.wheels.total_depth()
  }
}

// Imagines a few futures, and adds up how well the draft leaves the rover in them.
fn promise(game: Game) -> Int {
  (mission, cards) = (game.mission(), game.drafted_cards())
  var rng = random.new(game.sent.size), total = 0
  for _ in 0..20 {
    var rover = mission.last_heard()
    if mission.in_flight is some(orders) {
      rover = work_sol(rover, orders, numbered_roll(rng.below(roll_count))).after
    }

    total += worth(work_sol(rover, cards, numbered_roll(rng.below(roll_count))).after)
  }

  total
}

fn at_random(game: Game, edit rng: random.Rng) -> Game {
  var drafted = game, order = copy slots
  rng.shuffle(edit order)
  for slot in order { drafted.toggle(slot) }
  drafted
}

// Plays by sending the most promising of a number of random drafts.
fn escapes(site: Site, seed: Seed, drafts_tried: Size) -> Bool {
  var game = Game(site, seed), rng = random.new(seed)
  while game.phase() == :drafting {
    var drafts = List<Game>()
    for _ in 0..drafts_tried { drafts.push(at_random(game, edit rng)) }
    game = copy drafts.max_by(promise) else panic("no draft was tried")
    game.send()
  }

  game.listen()
  game.mission().fate() == :free
}

test "at every site, thinking usually wins and guessing usually loses" {
  set_time_limit(120s)
  seeds = List.filled_by(20, seed => seed)
  for site in Site.all {
    expect seeds.count(seed => escapes(site, seed, 30)) >= 10
    expect seeds.count(seed => escapes(site, seed, 1)) < 10
  }
}
