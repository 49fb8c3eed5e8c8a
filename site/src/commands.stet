// What the keyboard can do.
import widgets/shortcuts { Command }
import ./rules/deck { hand_size }
import ./rules/game { Slot }

pub type Action = toggle(Slot) | undo | send | choose_site | show_help

// The keys from 1 to 7 pick the cards. They're left out of `listed`, which the help shows.
const card_commands = List.filled_by(hand_size, slot => {
  Command { id: Action.toggle(Slot(slot)), label: "Pick card {slot + 1}", keys: "{slot + 1}" }
})

const drafting_commands: List<Command<Action>> = [
  Command { id: :undo, label: "Put back the last card", keys: "backspace" },
  Command { id: :send, label: "Send the orders", keys: "s" },
]

const page_commands: List<Command<Action>> = [
  Command { id: :choose_site, label: "New mission", keys: "n" },
  Command { id: :show_help, label: "How to play", keys: "?" },
]

pub const listed = drafting_commands + page_commands

pub fn available(is_drafting: Bool) -> List<Command<Action>> {
  if is_drafting { card_commands + listed } else { page_commands }
}
