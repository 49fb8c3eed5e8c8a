import ../rules/cards { Pick }

test "the example on each card shows what the card would really do" (pick: Pick) {
  (roll, shown) = example(:send(pick, :left)) else panic("the card has no example")
  expect pick.choose(roll, all_dice, 4) == shown
}
