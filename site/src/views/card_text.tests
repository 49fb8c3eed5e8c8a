// A card is proved to do what its case says, so its words have to say the same.

test title {
  :send(:highest, :left)         => "Highest die to the left wheel"
  :send(:lowest, :right)         => "Lowest die to the right wheel"
  :send(:highest_odd, :left)     => "Highest odd die to the left wheel"
  :send(:highest_even, :battery) => "Highest even die to the battery"
  :send(:highest_safe, :deeper)  => "Highest safe die to the deeper wheel"
  :send(:two_lowest, :right)     => "Two lowest dice to the right wheel"
  :send(:pair, :battery)         => "Matching pair to the battery"
  :stop_if(:two_match)           => "Stop if two match"
  :stop_if(:six_remains)         => "Stop if a 6 remains"
  :stop_if(:wheel_grips)         => "Stop if a wheel grips"
  :best_fit(:left)               => "Best fit to the left wheel"
  :best_fit(:right)              => "Best fit to the right wheel"
  :spare_cell                    => "Spare cell"
}

test "a target's rule follows the pick's after one space, if it has one" {
  expect small_print(:send(:lowest, :left)) == "Claims the lowest die that remains."
  expect small_print(:send(:lowest, :battery))
    == "Claims the lowest die that remains. Each pip adds 1 charge."
}

test "a card's small print gives its own rule" {
  (card, words) = each(
    (Card.send(:highest, :left), "highest die that remains"),
    (Card.send(:lowest, :left), "lowest die that remains"),
    (Card.send(:highest_odd, :left), "a 5, or else a 3"),
    (Card.send(:highest_even, :left), "a 6, or else a 4"),
    (Card.send(:highest_safe, :left), "won't make the wheel spin"),
    (Card.send(:two_lowest, :left), "two lowest dice"),
    (Card.send(:pair, :left), "the higher pair"),
    (Card.send(:highest, :deeper), "a tie goes to the left"),
    (Card.send(:highest, :battery), "Each pip adds 1"),
    (Card.stop_if(:two_match), "two unclaimed dice match, skips the rest and gains 3"),
    (Card.stop_if(:six_remains), "unclaimed die shows a 6"),
    (Card.stop_if(:wheel_grips), "power to climb"),
    (Card.best_fit(:left), "one or two dice that make the wheel climb furthest"),
    (Card.spare_cell, "Adds 6 charge, and the capacity doesn't fade"),
  )

  expect small_print(card).contains(words)
}
