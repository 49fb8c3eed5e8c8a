import ./cards { Card }
import ./dice { Face }

// This lets other tests see a roll before it's reported.
pub fn peek_at_roll(seed: Seed, sol: Int) -> Roll { roll_on(seed, sol) }

// The forecast takes every roll to be as likely as any other, whatever the player has seen.
test "the dice are fair, and don't follow from the last roll or the next hand" {
  var rolls = Map<Roll, Int>()
  var faces_in_turn = Map<(Face, Face), Int>()
  var by_card = Map<(Card, Face), Int>()
  for seed in 0..3240 {
    for sol in 1..=12 {
      roll = roll_on(seed, sol)
      rolls.get_or_insert(roll, 0) += 1
      faces_in_turn.get_or_insert((roll[3], roll_on(seed, sol + 1)[3]), 0) += 1
      by_card.get_or_insert((hand_on(seed, sol + 1)[0], roll[3]), 0) += 1
    }
  }

  // Those 38,880 rolls should have each roll about 30 times, and each of 36 pairs about 1,080.
  expect rolls.size == 1296 and rolls.all((_, times) => 8 <= times <= 60)
  expect faces_in_turn.size == 36 and faces_in_turn.all((_, times) => 930 <= times <= 1230)
  expect by_card.size == 36 and by_card.all((_, times) => 930 <= times <= 1230)
}
