// What's printed on each card.
import ../rules/cards { Card, Condition, Pick, Target }
import ../rules/rover { cell_charge, rest_bonus }

table pick_name(pick: Pick) -> Str {
  :highest      => "Highest die"
  :lowest       => "Lowest die"
  :highest_odd  => "Highest odd die"
  :highest_even => "Highest even die"
  :highest_safe => "Highest safe die"
  :two_lowest   => "Two lowest dice"
  :pair         => "Matching pair"
}

table target_name(target: Target) -> Str {
  :left    => "left wheel"
  :right   => "right wheel"
  :deeper  => "deeper wheel"
  :battery => "battery"
}

table condition_name(condition: Condition) -> Str {
  :two_match   => "two match"
  :six_remains => "a 6 remains"
  :wheel_grips => "a wheel grips"
}

// A card's title, in the two parts that go on separate lines.
pub fn lines(card: Card) -> (Text, Text) {
  match card {
    :send(pick, target) => (pick_name(pick), "to the {target_name(target)}")
    :stop_if(condition) => ("Stop", "if {condition_name(condition)}")
    :best_fit(side) => ("Best fit", "to the {side.name} wheel")
    :spare_cell => ("Spare cell", "")
  }
}

pub fn title(card: Card) -> Text {
  (first, second) = lines(card)
  if second.is_empty() { first } else { "{first} {second}" }
}

// The name of a card's color.
pub fn tone(card: Card) -> Text {
  match card {
    :send(_, target) => target.name
    :stop_if(_) => "stop"
    :best_fit(side) => side.name
    :spare_cell => "battery"
  }
}

pub fn small_print(card: Card) -> Text {
  match card {
    :send(pick, target) => match target_rule(target) {
      some(rule) => "{pick_rule(pick)} {rule}"
      none => pick_rule(pick)
    }
    :stop_if(condition) =>
      "{condition_rule(condition)}, skips the rest and gains {rest_bonus} charge."
    :best_fit(_) => "Claims the one or two dice that make the wheel climb furthest, counting the power that it has."
    :spare_cell =>
      "Needs no die. Adds {cell_charge} charge, and the capacity doesn't fade that sol."
  }
}

// The small print of all the cards that are dealt, with each part given once, under its name.
pub fn glossary() -> List<(Text, Text)> {
  var entries = List<(Text, Text)>()
  for pick in Pick.all { entries.push((pick_name(pick), pick_rule(pick))) }
  for target in Target.all {
    if target_rule(target) is some(rule) { entries.push(("To the {target_name(target)}", rule)) }
  }

  for condition in Condition.all {
    stop = Card.stop_if(condition)
    entries.push((title(stop), small_print(stop)))
  }

  entries
}

table pick_rule(pick: Pick) -> Str {
  :highest      => "Claims the highest die that remains."
  :lowest       => "Claims the lowest die that remains."
  :highest_odd  => "Claims a 5, or else a 3, or else a 1."
  :highest_even => "Claims a 6, or else a 4, or else a 2."
  :highest_safe => "Claims the highest die that won't make the wheel spin."
  :two_lowest   => "Claims the two lowest dice that remain."
  :pair         => "Claims two dice that match, the higher pair if there are two."
}

table target_rule(target: Target) -> Str? {
  :deeper  => "The rover knows which wheel is deeper, and a tie goes to the left."
  :battery => "Each pip adds 1 charge."
  else     => none
}

table condition_rule(condition: Condition) -> Str {
  :two_match   => "If two unclaimed dice match"
  :six_remains => "If an unclaimed die shows a 6"
  :wheel_grips => "If either wheel already has the power to climb"
}
