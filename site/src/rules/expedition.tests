import ./cards { Card }
import ./career { Career }
import ./draft { Slot }
import ./game { Game }
import ./playthroughs {
  Leg, all_five, first_leg, losing_keys, lost_at_last, lost_at_last_seed, play_leg,
}

fn set_out_with(tools: [Tool]) -> Game {
  var game = Game.new_expedition(7)
  for tool in tools { game.pack(tool) }
  game.set_out()
  game
}

fn held(game: Game) -> List<Int> { Tool.all.map(tool => game.held(tool)) }

fn reread(saved: Str) -> Game? {
  career = try Career.read("\{\"game\":{saved}}", 0)
  if career.losses.game { none } else { career.game }
}

test "two tools are packed at first, and can change until setting out, which needs both" {
  var game = set_out_with([:left_fit])
  game.toggle(0)
  expect game.phase() == :packing and game.draft.is_empty()
  for tool in [Tool.spare_cell, :right_fit] { game.pack(tool) }
  expect held(game) == [1, 0, 1]
  for tool in [Tool.right_fit, :left_fit] { game.unpack(tool) }
  game.pack(:spare_cell)
  game.set_out()
  game.unpack(:spare_cell)
  expect game.phase() == :drafting and held(game) == [0, 0, 2]
}

test "an expedition is under way while it has a tool packed" {
  var game = Game.new_expedition(7)
  expect not game.is_under_way()
  game.pack(:left_fit)
  expect game.is_under_way()
  game.unpack(:left_fit)
  expect not game.is_under_way()
}

test "only a tool that's held can be picked, and sending spends it at once" {
  var game = set_out_with([:left_fit, :spare_cell])
  for slot in [8, 9, 7, 0] { game.toggle(slot) }
  expect game.drafted_cards() == [:spare_cell, :best_fit(:left), game.hand()[0]]
  expect held(game) == [1, 0, 1]
  game.send()
  for slot in [7, 8, 9] { game.toggle(slot) }
  expect held(game) == [0, 0, 0] and game.draft.is_empty()
  expect game.mission().in_flight?.first() == Card.spare_cell
}

test "a single mission has no tools, even in a save" {
  var game = Game(:dunes, 7)
  game.pack(:left_fit)
  for slot in [7, 8, 9] { game.toggle(slot) }
  expect game == Game(:dunes, 7)
  saved = json.encode(game)
  expect json.try_decode<Game>(saved.replace(`"sent":[]`, `"sent":[[0,1,6]]`)) is not none
  expect json.try_decode<Game>(saved.replace(`"sent":[]`, `"sent":[[0,1,7]]`)) is none
  expect json.try_decode<Game>(saved.replace(`"draft":[]`, `"draft":[9]`)) is none
}

test "the five sites come in order on seeds that follow, and the last ends it, won or lost" {
  (legs, seeds) = each((all_five, [7, 8, 9, 10, 11]), (lost_at_last, [999_999, 0, 1, 2, 3]))
  var game = Game.new_expedition(seeds[0])
  for at, leg in legs {
    play_leg(edit game, leg)
    heard = game.mission()
    ending = if heard.fate() == :free { "Free" } else { "Silent" }
    expect ("{ending} on sol {heard.reports.size}", Int(heard.last_heard().charge))
      == (leg.result, leg.charge)
    expect game.site == Site.all[at] and game.seed == seeds[at] and heard.start == game.site.rover()
    expect game.is_under_way() == (at < 4)
    expect reread(json.encode(game)) == game
  }

  ended = copy game
  game.go_on()
  expect game == ended
}

test "only an escape leads on" {
  var game = Game.new_expedition(7)
  play_leg(edit game, Leg { ..all_five[0], keys: each("123 123", losing_keys) })
  game.go_on()
  expect game.site == :dunes and game.is_under_way() == (game.sent.size == 2)
}

fn at_second_site() -> Game {
  var game = Game.new_expedition(7)
  play_leg(edit game, first_leg)
  game.go_on()
  game
}

test "what's unspent carries on, and can't be unpacked" {
  var game = at_second_site()
  game.unpack(:spare_cell)
  expect held(game) == [0, 0, 1] and game.is_under_way()
}

test "a save isn't read if it breaks the rules of an expedition" {
  var game = at_second_site()
  for tool in [Tool.left_fit, :left_fit] { game.pack(tool) }
  game.set_out()
  for slot in [7, 0, 1] { game.toggle(slot) }
  game.send()
  saved = json.encode(game)
  (sound, faulty) = each(
    // Tools that aren't held, or weren't yet.
    (`[[7,0,1]]`, `[[8,0,1]]`),
    (`"draft":[]`, `"draft":[8]`),
    (`[7,0,1]],"has_listened":false,"sols"`, `[8,0,1]],"has_listened":false,"sols"`),
    (`["left_fit","spare_cell"]`, `["spare_cell","spare_cell"]`),
    // Packing that's more or less than was earned.
    (`["left_fit","spare_cell"]`, `["left_fit","spare_cell","spare_cell"]`),
    (`["left_fit","left_fit"]`, `["left_fit","left_fit","left_fit"]`),
    (`["left_fit","left_fit"]`, `["left_fit"]`),
    (`"has_set_out":true`, `"has_set_out":false`),
    // A site that wasn't escaped, or not as the save says.
    (`,[7,0,1]],"has_listened":false`, `],"has_listened":true`),
    (`[[4,2,3],`, `[[0,1,2],`),
    (`[[4,2,3],`, `[[4,2],`),
    (`"sols":5`, `"sols":4`),
    (`"charge":11`, `"charge":12`),
    // Sites and seeds out of turn.
    (`"shoal"`, `"crater"`),
    (`"seed":8`, `"seed":9`),
    (`"expedition":{"seed":7`, `"expedition":{"seed":6`),
  )

  expect saved.contains(sound) and reread(saved) == game
  expect reread(saved.replace(sound, faulty)) is none
}

type Move = pack(Tool) | unpack(Tool) | set_out | toggle(Slot) | send(Slot) | listen | go_on
type Played = Int where 0 <= it <= 4

test "whatever the player does, each tool held is one that was packed and hasn't been sent" (
  played: Played,
  moves: List<Move>,
) {
  var game = Game.new_expedition(lost_at_last_seed)
  for leg in lost_at_last[..played] { play_leg(edit game, leg) }

  // Those sites spend all that they pack. `picks` are the tools that can still be unpacked.
  var bag = List<Tool>(), picks = List<Tool>()
  for move in [Move.go_on] + moves {
    (phase, sols) = (game.phase(), game.sent.size)
    match move {
      :pack(tool) => {
        game.pack(tool)
        if phase == :packing and picks.size < (if game.site == :pass { 1 } else { 2 }) {
          picks.push(tool)
        }
      }
      :unpack(tool) => {
        game.unpack(tool)
        if picks.find(tool) is some(at) { _ = picks.remove(at) }
      }
      :set_out => {
        game.set_out()
        if game.phase() != :packing { bag.append(replace(edit picks, [])) }
      }
      :toggle(slot) => game.toggle(slot)
      :send(slot) => {
        for other in [slot, 0, 1, 2, 3] {
          if not game.draft.has(other) { game.toggle(other) }
        }

        cards = game.drafted_cards()
        game.send()
        for tool in Tool.all {
          if game.sent.size > sols and cards.has(tool.card) {
            _ = bag.remove(bag.find(tool) else panic("a tool was sent that wasn't held"))
          }
        }
      }
      :listen => game.listen()
      // What a site that's been escaped by chance would earn isn't modeled.
      :go_on => if Int(game.site) < played { game.go_on() }
    }

    expect held(game) == Tool.all.map(tool => (bag + picks).count(it => it == tool))
    expect reread(json.encode(game)) == game
  }
}
