// The cards that an expedition packs. Each has a fixed place after the seven that are dealt.
import json { Json }
import ./cards { Card }
import ./deck { Hand, hand_size }
import ./draft { Draft, Slot }

pub table Tool | card: Card {
  left_fit     | :best_fit(:left)
  right_fit    | :best_fit(:right)
  spare_cell   | :spare_cell
}

pub Tool is Json

pub fn Tool.slot(self) -> Slot { hand_size + Int(self) }

pub fn tool_at(slot: Slot) -> Tool? {
  claim every tool: Tool { (result == tool) == (tool.slot() == slot) }
  claim (result is none) == (slot < hand_size)

  if slot < hand_size { none } else { Tool.all[slot - hand_size] }
}

pub fn card_at(slot: Slot, hand: Hand) -> Card {
  if tool_at(slot) is some(tool) { tool.card } else { hand[slot] }
}

internal fn cards_at(slots: [Slot], hand: Hand) -> List<Card> {
  claim result.size == slots.size and every at, slot in slots { result[at] == card_at(slot, hand) }

  slots.map(slot => card_at(slot, hand))
}

pub fn Tool.times_in(self, packed: [Tool]) -> Int { packed.count(tool => tool == self) }

pub fn Tool.times_sent(self, sent: [Draft]) -> Int { sent.count(orders => orders.has(@slot())) }
