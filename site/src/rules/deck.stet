// Deals the cards that a sol's orders are drafted from.
import random { Rng }
import ./cards { Card, Pick, Target }

pub const hand_size = 7

pub type Hand = List<Card> where it.size == hand_size

const wheel_picks: List<Pick> = [:highest, :lowest, :highest_odd, :highest_even, :two_lowest, :pair]
const battery_picks: List<Pick> = [:highest, :lowest, :pair, :highest_even]

// These react to what the rover knows and Earth doesn't, so a hand has only one.
const clever_cards: List<Card> = [
  :send(:highest_safe, :left),
  :send(:highest_safe, :right),
  :send(:highest_safe, :deeper),
  :send(:highest, :deeper),
  :send(:two_lowest, :deeper),
]

const stop_cards: List<Card> = [
  :stop_if(:two_match), :stop_if(:six_remains), :stop_if(:wheel_grips),
]

// Every hand has the same shape, so that there's always something to try on either wheel, and
// always a way to leave one alone.
pub fn deal(edit rng: Rng) -> Hand {
  // A tool is never dealt.
  claim every card in result { card is :send(_, _) | :stop_if(_) }

  var hand = sends(edit rng, wheel_picks, :left, 2)
  hand.append(sends(edit rng, wheel_picks, :right, 2))
  hand.append(rng.sample(clever_cards, 1))
  hand.append(sends(edit rng, battery_picks, :battery, 1))
  hand.append(rng.sample(stop_cards, 1))
  hand
}

fn sends(edit rng: Rng, picks: [Pick], target: Target, count: Size) -> List<Card> {
  rng.sample(picks, count).map(pick => Card.send(pick, target))
}
