// Whole games that the tests of the rules and of the page share. Orders are always written as the
// number keys that pick them, with a group for each sol, as in "534 546".
import ./draft { Slot }
import ./game { Game }
import ./tools { Tool }

// With seed 7 at Amber Dunes, the first five rolls are 1 3 2 6, 5 1 3 4, 3 6 3 4, 2 6 6 4 and
// 4 3 5 4. These orders were worked through by hand, and free the rover on sol 5.
pub const escape_keys = "534 546 236 316 467 123"

// In the same game, these never charge the battery, and leave it too low to last through sol 5.
pub const losing_keys = "123 123 123 123 123"

// With seed 13 at Amber Dunes, these free the rover on sol 10, whose report is listened for.
pub const last_sol_escape_keys = "347 576 154 674 416 154 645 436 341 431"

// With seed 20 at Amber Dunes, these free the rover on sol 8, with less than 10 charge to spare.
pub const slow_escape_keys = "365 142 362 253 613 567 467 416 567"

// `packs` has L, R or C for each tool, and `keys` has the number keys for each sol's orders.
pub data Leg { packs: Text, keys: Text, result: Text, charge: Int }

// The same escape, as the start of the expedition on seed 7. It leaves the spare cell unspent, and
// the left fit sent but never run.
pub const first_leg = Leg {
  packs: "LC",
  keys: "{first_sols(escape_keys, 5)} 812",
  result: "Free on sol 5",
  charge: 11,
}

// This is played on seed 7.
pub const all_five: List<Leg> = [
  Leg { packs: "LR", keys: "958 325 157 567 567 571", result: "Free on sol 5", charge: 12 },
  Leg { packs: "LC", keys: "835 564 635 465 574 350 475 576", result: "Free on sol 7", charge: 12 },
  Leg {
    packs: "RC",
    keys: "915 263 240 243 567 546 657 475 475",
    result: "Free on sol 9",
    charge: 8,
  },
  Leg { packs: "L", keys: "835 235 546 467 465 361", result: "Free on sol 5", charge: 11 },
  Leg { packs: "RC", keys: "912 135 140 564 657", result: "Free on sol 4", charge: 13 },
]

pub const lost_at_last: List<Leg> = [
  Leg { packs: "LR", keys: "928 316 563 567 567", result: "Free on sol 4", charge: 10 },
  Leg { packs: "LC", keys: "835 325 450 315 573", result: "Free on sol 4", charge: 12 },
  Leg {
    packs: "RC",
    keys: "925 425 350 315 317 467 367 376 356",
    result: "Free on sol 8",
    charge: 10,
  },
  Leg {
    packs: "LR",
    keys: "918 245 246 546 614 356 367 567 567 465",
    result: "Free on sol 9",
    charge: 6,
  },
  Leg {
    packs: "C",
    keys: "451 574 320 156 167 634 673 567 367 657 473",
    result: "Silent on sol 11",
    charge: 0,
  },
]

pub const lost_at_last_seed = 999_999

pub fn tool_named(letter: Char) -> Tool {
  Tool.all["LRC".find(u8(letter)) else panic("no such tool")]
}

pub fn groups(keys: Str) -> List<Text> {
  keys.split(' ').list().filter(group => not group.is_empty()).map(group => "{group}")
}

pub fn first_sols(keys: Str, count: Size) -> Text { groups(keys)[..count].join(" ") }

pub fn sols_after(keys: Str, count: Size) -> Text { groups(keys)[count..].join(" ") }

// The key 1 picks the first slot, and 0 the tenth.
pub fn slots(group: Str) -> List<Slot> { group.bytes.map(key => Slot((Int(key) - 48 + 9) % 10)) }

pub fn play_sols(edit game: Game, keys: Str) {
  for group in groups(keys) {
    for slot in slots(group) { game.toggle(slot) }
    game.send()
  }
}

// Goes on if a site has been escaped, and then packs for the next and sets out.
pub fn begin_leg(edit game: Game, leg: Leg) {
  game.go_on()
  for letter in leg.packs.chars { game.pack(tool_named(letter)) }
  game.set_out()
}

pub fn play_leg(edit game: Game, leg: Leg) {
  begin_leg(edit game, leg)
  play_sols(edit game, leg.keys)
  game.listen()
}
