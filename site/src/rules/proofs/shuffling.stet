// Proves that a sol goes by the faces of its dice, and not by their places in the roll. That's what
// lets the forecast look at 126 throws in place of 1,296 rolls. Nothing here is built.
//
// Two rolls with the same faces may give a card different dice, since a tie goes to the earlier
// die. So the proof follows how many unclaimed dice show each face, which stays the same in both.
import ../cards { Card, Pick }
import ../dice { Die, Face, Roll, all_dice }
import ../fit { can_exceed }
import ../program { Outlet, Step, is_true_account, is_true_fit, pips_sent, unclaimed }
import ../rover { Report, Rover, cells_used, dice_on_wheels, work_sol }
import ../wheels { Side, Wheel, Wheels }

// How many of these dice show a face.
spec fn showing(face: Int, dice: [Die], roll: Roll) -> Int {
  opaque

  all_dice.count(die => dice.has(die) and roll[die] == face)
}

proof fn showing_means(face: Int, dice: [Die], roll: Roll) {
  claim showing(face, dice, roll) >= 0
  claim (showing(face, dice, roll) >= 1) == any die in dice { roll[die] == face }
  claim (showing(face, dice, roll) >= 2) == any die in dice {
    any other in dice { die != other and roll[die] == face and roll[other] == face }
  }
}

spec fn have_same_faces(a: [Die], roll_a: Roll, b: [Die], roll_b: Roll) -> Bool {
  every face: Face { showing(face, a, roll_a) == showing(face, b, roll_b) }
}

// Among `others`, there's a die like `x`, and if `x2` is another die, a second one like that.
spec fn has_like(x: Die, x2: Die, roll: Roll, others: [Die], other_roll: Roll) -> Bool {
  any y in others {
    any y2 in others {
      (x == x2) == (y == y2) and roll[x] == other_roll[y] and roll[x2] == other_roll[y2]
    }
  }
}

proof fn find_like(x: Die, x2: Die, a: [Die], roll_a: Roll, b: [Die], roll_b: Roll) {
  require have_same_faces(a, roll_a, b, roll_b) and a.has(x) and a.has(x2)

  claim has_like(x, x2, roll_a, b, roll_b)

  showing_means(roll_a[x], a, roll_a)
  showing_means(roll_a[x], b, roll_b)
  showing_means(roll_a[x2], a, roll_a)
  showing_means(roll_a[x2], b, roll_b)
}

spec fn is_pick(pick: Pick, chosen: [Die], roll: Roll, free: [Die], room: Int) -> Bool {
  (every die in chosen { free.has(die) })
    and chosen.size <= 2
    and (chosen.size < 2 or chosen[0] != chosen[1])
    and pick.names(chosen, roll, free, room)
}

// The faces of one or two dice, in order, with a 0 for each that's missing.
spec fn faces(dice: [Die], roll: Roll) -> (Int, Int) {
  if dice.is_empty() { return (0, 0) }
  if dice.size == 1 { return (0, roll[dice[0]]) }
  (min(roll[dice[0]], roll[dice[1]]), max(roll[dice[0]], roll[dice[1]]))
}

// Whatever a card picks from one set, it could match from the other, and so it picks nothing worse.
proof fn picks_no_worse(
  pick: Pick,
  room: Int,
  a: [Die],
  free_a: [Die],
  roll_a: Roll,
  b: [Die],
  free_b: [Die],
  roll_b: Roll,
) {
  require have_same_faces(free_a, roll_a, free_b, roll_b)
  require is_pick(pick, a, roll_a, free_a, room) and is_pick(pick, b, roll_b, free_b, room)
  require not a.is_empty()

  (mine, theirs) = (faces(a, roll_a), faces(b, roll_b))
  claim b.size == a.size
  claim if pick is :lowest | :two_lowest {
    theirs.0 <= mine.0 and theirs.1 <= mine.1
  } else {
    theirs.0 >= mine.0 and theirs.1 >= mine.1
  }

  find_like(a[0], a[a.size - 1], free_a, roll_a, free_b, roll_b)
}

// What a card takes is settled by those two faces.
proof fn showing_few(dice: [Die], roll: Roll) {
  require dice.size <= 2 and (dice.size < 2 or dice[0] != dice[1])

  (low, high) = (faces(dice, roll).0, faces(dice, roll).1)
  claim every face: Face {
    showing(face, dice, roll)
      == (if low == face { 1 } else { 0 }) + (if high == face { 1 } else { 0 })
  }
}

// Two steps do the same thing, with the same faces.
spec fn are_alike(a: Step, roll_a: Roll, b: Step, roll_b: Roll) -> Bool {
  :claimed(dice_a, outlet_a) = a else return a == b
  :claimed(dice_b, outlet_b) = b else return false
  outlet_a == outlet_b
    and dice_a.size == dice_b.size
    and 1 <= dice_a.size <= 2
    and faces(dice_a, roll_a) == faces(dice_b, roll_b)
}

// If one set of dice can lift a wheel past some merit, so can another with the same faces.
proof fn reaches_no_less(
  floor: Int,
  wheel: Wheel,
  power: Int,
  a: [Die],
  roll_a: Roll,
  b: [Die],
  roll_b: Roll,
) {
  require have_same_faces(a, roll_a, b, roll_b) and can_exceed(floor, wheel, power, roll_a, a)

  claim can_exceed(floor, wheel, power, roll_b, b)

  prove every x in a {
    every x2 in a { has_like(x, x2, roll_a, b, roll_b) }
  } by {
    find_like(x, x2, a, roll_a, b, roll_b)
  }
}

// Each set could match the other's best fit, and the rule's ties leave only one pair of faces.
proof fn fits_alike(
  side: Side,
  wheel: Wheel,
  power: Int,
  a: Step,
  free_a: [Die],
  roll_a: Roll,
  b: Step,
  free_b: [Die],
  roll_b: Roll,
) {
  require have_same_faces(free_a, roll_a, free_b, roll_b) and free_a.is_empty() == free_b.is_empty()
  require is_true_fit(a, side, wheel, power, roll_a, free_a)
  require is_true_fit(b, side, wheel, power, roll_b, free_b)

  claim are_alike(a, roll_a, b, roll_b)

  prove every floor: Int {
    can_exceed(floor, wheel, power, roll_a, free_a)
      == can_exceed(floor, wheel, power, roll_b, free_b)
  } by {
    if can_exceed(floor, wheel, power, roll_a, free_a) {
      reaches_no_less(floor, wheel, power, free_a, roll_a, free_b, roll_b)
    }

    if can_exceed(floor, wheel, power, roll_b, free_b) {
      reaches_no_less(floor, wheel, power, free_b, roll_b, free_a, roll_a)
    }
  }

  if a is :claimed(dice_a, _) and b is :claimed(dice_b, _) {
    find_like(dice_a[0], dice_a[dice_a.size - 1], free_a, roll_a, free_b, roll_b)
    find_like(dice_b[0], dice_b[dice_b.size - 1], free_b, roll_b, free_a, roll_a)
    prove dice_a.size == dice_b.size and faces(dice_a, roll_a) == faces(dice_b, roll_b)
  }
}

// Two runs have left the same faces, and have done the same with the rest.
spec fn are_level(a: [Step], roll_a: Roll, b: [Step], roll_b: Roll) -> Bool {
  have_same_faces(unclaimed(a), roll_a, unclaimed(b), roll_b)
    and a.has(:stopped) == b.has(:stopped)
    and a.has(:charged) == b.has(:charged)
    and cells_used(a) == cells_used(b)
    and a.sum(dice_on_wheels) == b.sum(dice_on_wheels)
    and every outlet: Outlet { pips_sent(outlet, a, roll_a) == pips_sent(outlet, b, roll_b) }
}

// From level runs, a card does the same in both.
proof fn steps_alike(
  card: Card,
  wheels: Wheels,
  a: Step,
  before_a: [Step],
  roll_a: Roll,
  b: Step,
  before_b: [Step],
  roll_b: Roll,
) {
  require are_level(before_a, roll_a, before_b, roll_b)
  require is_true_account(a, card, before_a, roll_a, wheels)
  require is_true_account(b, card, before_b, roll_b, wheels)

  claim are_alike(a, roll_a, b, roll_b)

  (free_a, free_b) = (unclaimed(before_a), unclaimed(before_b))
  prove every x in free_a {
    every x2 in free_a { has_like(x, x2, roll_a, free_b, roll_b) }
  } by {
    find_like(x, x2, free_a, roll_a, free_b, roll_b)
  }

  prove every x in free_b {
    every x2 in free_b { has_like(x, x2, roll_b, free_a, roll_a) }
  } by {
    find_like(x, x2, free_b, roll_b, free_a, roll_a)
  }

  if not before_a.has(:stopped) and card is :best_fit(side) {
    power = pips_sent(:wheel(side), before_a, roll_a)
    prove free_a.is_empty() == free_b.is_empty()
    fits_alike(side, wheels.on(side), power, a, free_a, roll_a, b, free_b, roll_b)
  }

  if not before_a.has(:stopped) and card is :send(pick, target) {
    room = program.safe_limit(target, before_a, roll_a, wheels)
    prove free_a.is_empty() == free_b.is_empty()
    if not free_a.is_empty() {
      (dice_a, dice_b) = (taken(a), taken(b))
      if not dice_a.is_empty() {
        picks_no_worse(pick, room, dice_a, free_a, roll_a, dice_b, free_b, roll_b)
      }

      if not dice_b.is_empty() {
        picks_no_worse(pick, room, dice_b, free_b, roll_b, dice_a, free_a, roll_a)
      }
    }
  }
}

spec fn taken(step: Step) -> [Die] {
  if step is :claimed(dice, _) { dice } else { [] }
}

// What a step does to the dice that are left, and to the totals.
proof fn one_more_step(card: Card, wheels: Wheels, steps: [Step], at: Size, roll: Roll) {
  require at < steps.size and is_true_account(steps[at], card, steps[..at], roll, wheels)

  (before, after, step) = (steps[..at], steps[..at + 1], steps[at])
  claim every face: Face {
    showing(face, unclaimed(after), roll)
      == showing(face, unclaimed(before), roll) - showing(face, taken(step), roll)
  }

  claim every outlet: Outlet {
    pips_sent(outlet, after, roll)
      == pips_sent(outlet, before, roll)
        + if step is :claimed(dice, to) and to == outlet {
          faces(dice, roll).0 + faces(dice, roll).1
        } else {
          0
        }
  }

  prove every die: Die {
    unclaimed(after).has(die) == (unclaimed(before).has(die) and not taken(step).has(die))
  }

  prove every die in taken(step) { unclaimed(before).has(die) }
}

// So by induction, the runs are level after any number of cards.
proof fn runs_alike(
  cards: [Card],
  wheels: Wheels,
  a: [Step],
  roll_a: Roll,
  b: [Step],
  roll_b: Roll,
  done: Size,
) {
  require have_same_faces(all_dice, roll_a, all_dice, roll_b)
  require done <= cards.size and a.size == cards.size and b.size == cards.size
  require every at, card in cards { is_true_account(a[at], card, a[..at], roll_a, wheels) }
  require every at, card in cards { is_true_account(b[at], card, b[..at], roll_b, wheels) }

  claim are_level(a[..done], roll_a, b[..done], roll_b)
  claim every at in 0..done { are_alike(a[at], roll_a, b[at], roll_b) }

  if done == 0 { return }
  at = done - 1
  runs_alike(cards, wheels, a, roll_a, b, roll_b, at)
  steps_alike(cards[at], wheels, a[at], a[..at], roll_a, b[at], b[..at], roll_b)
  one_more_step(cards[at], wheels, a, at, roll_a)
  one_more_step(cards[at], wheels, b, at, roll_b)
  prove have_same_faces(taken(a[at]), roll_a, taken(b[at]), roll_b) by {
    showing_few(taken(a[at]), roll_a)
    showing_few(taken(b[at]), roll_b)
  }
}

proof fn showing_all(face: Face, roll: Roll) {
  claim showing(face, all_dice, roll) == roll.count_of(face)
}

// The same cards and the same faces make the same sol.
pub proof fn order_of_dice_is_ignored(a: Report, b: Report) {
  require a.before == b.before and a.cards == b.cards
  require is_permutation(a.roll, b.roll)

  claim a.after == b.after
  claim every side: Side { a.power(side) == b.power(side) }
  claim every at in 0..a.cards.size { (a.steps[at] is :skipped(_)) == (b.steps[at] is :skipped(_)) }

  prove every face: Face {
    showing(face, all_dice, a.roll) == a.roll.count_of(face)
      and showing(face, all_dice, b.roll) == b.roll.count_of(face)
  } by {
    // The same holds of both rolls.
    showing_all(face, a.roll)
    showing_all(face, b.roll)
  }

  runs_alike(a.cards, a.before.wheels, a.steps, a.roll, b.steps, b.roll, a.cards.size)
}
