// The ticket's two whole expeditions, which the tests of the rules and of the page share.
import ./game { Game }
import ./tools { Tool }

// `packs` has L, R or C for each tool, and `keys` has the number keys for each sol's orders.
pub data Leg { packs: Text, keys: Text, result: Text, charge: Int }

// This is played on seed 7.
pub const all_five: List<Leg> = [
  Leg { packs: "LR", keys: "958 325 157 567 567 571", result: "Free on sol 5", charge: 12 },
  Leg { packs: "LC", keys: "835 564 635 465 574 350 475 576", result: "Free on sol 7", charge: 12 },
  Leg {
    packs: "RC",
    keys: "915 263 240 243 567 546 657 475 475",
    result: "Free on sol 9",
    charge: 8,
  },
  Leg { packs: "L", keys: "835 235 546 467 465 361", result: "Free on sol 5", charge: 11 },
  Leg { packs: "RC", keys: "912 135 140 564 657", result: "Free on sol 4", charge: 13 },
]

pub const lost_at_last: List<Leg> = [
  Leg { packs: "LR", keys: "928 316 563 567 567", result: "Free on sol 4", charge: 10 },
  Leg { packs: "LC", keys: "835 325 450 315 573", result: "Free on sol 4", charge: 12 },
  Leg {
    packs: "RC",
    keys: "925 425 350 315 317 467 367 376 356",
    result: "Free on sol 8",
    charge: 10,
  },
  Leg {
    packs: "LR",
    keys: "918 245 246 546 614 356 367 567 567 465",
    result: "Free on sol 9",
    charge: 6,
  },
  Leg {
    packs: "C",
    keys: "451 574 320 156 167 634 673 567 367 657 473",
    result: "Silent on sol 11",
    charge: 0,
  },
]

pub const lost_at_last_seed = 999_999

pub fn tool_named(letter: Char) -> Tool {
  Tool.all["LRC".find(u8(letter)) else panic("no such tool")]
}

pub fn send_group(edit game: Game, group: Str) {
  for key in group.bytes { game.toggle((Int(key) - 48 + 9) % 10) }
  game.send()
}

// Goes on if a site has been escaped, and then packs and plays the next.
pub fn play_leg(edit game: Game, leg: Leg) {
  game.go_on()
  for letter in leg.packs.chars { game.pack(tool_named(letter)) }
  game.set_out()
  for group in leg.keys.split(' ') { send_group(edit game, group) }
  game.listen()
}
