// Orders as the player drafts them, and as they're saved: by each card's place in the hand.
import ./deck { hand_size }
import ./mission { orders_size }

const tool_kinds = 3

// A card's place in the hand, where the tools come after the cards that were dealt.
pub type Slot = Int where 0 <= it < hand_size + tool_kinds

// The cards that have been chosen from a hand, in the order that they'll run.
pub type Draft = List<Slot> where it.size <= orders_size and has_no_repeats(it)

fn has_no_repeats(slots: [Slot]) -> Bool { slots.all(slot => slots.count(it => it == slot) == 1) }
