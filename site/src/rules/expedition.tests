import ./cards { Card }
import ./game { Game }

fn set_out_with(tools: [Tool]) -> Game {
  var game = Game.new_expedition(7)
  for tool in tools { game.pack(tool) }
  game.set_out()
  game
}

fn held(game: Game) -> List<Int> { Tool.all.map(tool => game.held(tool)) }

test "two tools are packed at first, and can change until setting out, which needs both" {
  var game = set_out_with([:left_fit])
  game.toggle(0)
  expect game.phase() == :packing and game.draft.is_empty()
  for tool in [Tool.spare_cell, :right_fit] { game.pack(tool) }
  expect held(game) == [1, 0, 1]
  for tool in [Tool.right_fit, :left_fit] { game.unpack(tool) }
  game.pack(:spare_cell)
  game.set_out()
  game.unpack(:spare_cell)
  expect game.phase() == :drafting and held(game) == [0, 0, 2]
}

test "an expedition is under way while it has a tool packed" {
  var game = Game.new_expedition(7)
  expect not game.is_under_way()
  game.pack(:left_fit)
  expect game.is_under_way()
  game.unpack(:left_fit)
  expect not game.is_under_way()
}

test "only a tool that's held can be picked, and sending spends it at once" {
  var game = set_out_with([:left_fit, :spare_cell])
  for slot in [8, 9, 7, 0] { game.toggle(slot) }
  expect game.drafted_cards() == [:spare_cell, :best_fit(:left), game.hand()[0]]
  expect held(game) == [1, 0, 1]
  game.send()
  for slot in [7, 8, 9] { game.toggle(slot) }
  expect held(game) == [0, 0, 0] and game.draft.is_empty()
  expect game.mission().in_flight?.first() == Card.spare_cell
}

test "a single mission has no tools, even in a save" {
  var game = Game(:dunes, 7)
  game.pack(:left_fit)
  for slot in [7, 8, 9] { game.toggle(slot) }
  expect game == Game(:dunes, 7)
  saved = json.encode(game)
  expect json.try_decode<Game>(saved.replace(`"sent":[]`, `"sent":[[0,1,6]]`)) is not none
  expect json.try_decode<Game>(saved.replace(`"sent":[]`, `"sent":[[0,1,7]]`)) is none
  expect json.try_decode<Game>(saved.replace(`"draft":[]`, `"draft":[9]`)) is none
}
