// Picking and ordering the cards for the next sol. None of this brings a report.
part of game

pub fn Game.drafted_cards(self) -> List<Card> {
  // The forecast is given the cards that `sols_of` will give the rover, once the draft has been
  // sent.
  claim result == cards_at(@draft, hand_on(@seed, @sent.size + 1))

  // A tool's card comes only from its own slot, and only if it's held.
  claim every at, card in result {
    every tool: Tool { (card == tool.card) == (@draft[at] == tool.slot()) }
  }

  claim every tool: Tool { @held(tool) > 0 or not result.has(tool.card) }

  cards_at(@draft, @hand())
}

// A dealt card can be picked once the packing is done, and so can a tool that's held.
fn Game.offers(self, slot: Slot) -> Bool {
  claim result
    == (not is_packing(@expedition) and every tool: Tool { tool.slot() != slot or @held(tool) > 0 })

  not is_packing(@expedition) and (if tool_at(slot) is some(tool) { @held(tool) > 0 } else { true })
}

// Puts a card at the end of the draft if there's room, or takes it out if it's already there.
pub fn Game.toggle(edit self, slot: Slot) {
  claim @is_redraft_of(old self)
  claim if old @draft.has(slot) {
    @draft == old @draft.filter(other => other != slot)
  } else {
    @draft
      == if old @draft.size < orders_size and old @offers(slot) {
        old @draft + [slot]
      } else {
        old @draft
      }
  }

  if @draft.has(slot) {
    @redraft(@draft.filter(other => other != slot))
  } else if @draft.size < orders_size and @offers(slot) {
    @redraft(@draft + [slot])
  }
}

// Moves a drafted card so that `position` others come before it.
pub fn Game.move(edit self, slot: Slot, position: Size) {
  claim @is_redraft_of(old self)
  claim every other: Slot { @draft.has(other) == old @draft.has(other) }

  // The card lands where it was put, and the others keep their order.
  claim if old @draft.has(slot) { @draft[min(position, @draft.size - 1)] == slot }
  claim @draft.filter(other => other != slot) == old @draft.filter(other => other != slot)

  if not @draft.has(slot) { return }
  var slots = @draft.filter(other => other != slot)
  slots.insert(min(position, slots.size), slot)
  @redraft(slots)
}

fn Game.redraft(edit self, take slots: List<Slot>) {
  proved require every slot in slots { @offers(slot) }

  // allow(slow-guard): A draft has at most three cards to compare.
  @draft = slots
}

pub fn Game.clear_draft(edit self) {
  claim @is_redraft_of(old self) and @draft.is_empty()

  @draft = []
}

// Nothing but the draft differs, so no report has come in.
spec fn Game.is_redraft_of(self, earlier: Game) -> Bool {
  @site == earlier.site
    and @seed == earlier.seed
    and @sent == earlier.sent
    and @has_listened == earlier.has_listened
    and @expedition == earlier.expedition
}
