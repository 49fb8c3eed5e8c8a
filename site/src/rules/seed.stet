// A seed decides every sol's cards and dice, so a friend who has the same one gets the same.
import random
import ./deck { Hand }
import ./dice { Roll, numbered_roll, roll_count }
import ./draft { Draft }
import ./mission { orders_size }
import ./replay { Sol }
import ./tools { cards_at }

pub const seed_count = 1_000_000

pub type Seed = Int where 0 <= it < seed_count

internal fn hand_on(seed: Seed, sol: Int) -> Hand {
  var rng = random.stream(seed, 2 * sol)
  deck.deal(edit rng)
}

fn roll_on(seed: Seed, sol: Int) -> Roll {
  var rng = random.stream(seed, 2 * sol + 1)
  numbered_roll(rng.below(roll_count))
}

// Each sol for which orders have gone, with dice that may not have been reported. These are only
// for `replay`, and a claim in app.stet limits who may ask for them.
internal fn sols_of(seed: Seed, sent: [Draft]) -> List<Sol> {
  require sent.all(orders => orders.size == orders_size)

  claim result.size == sent.size
  claim every at, sol in result {
    sol.roll == roll_on(seed, at + 1) and sol.orders == cards_at(sent[at], hand_on(seed, at + 1))
  }

  List.filled_by(sent.size, at => Sol {
    orders: cards_at(sent[at], hand_on(seed, at + 1)),
    roll: roll_on(seed, at + 1),
  })
}
