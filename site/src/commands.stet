// What the keyboard can do.
import widgets/shortcuts { Command }
import ./rules/deck { hand_size }
import ./rules/draft { Slot }
import ./rules/tools { Tool }

pub type Action = toggle(Slot) | undo | send | choose_site | show_help

// The keys from 1 to 7 pick the cards. They're left out of `listed`, which the help shows.
const card_commands = List.filled_by(hand_size, slot => {
  Command { id: Action.toggle(Slot(slot)), label: "Pick card {slot + 1}", keys: "{slot + 1}" }
})

// The row of number keys goes on with 8, 9 and 0.
const tool_commands = Tool.all.map(tool => {
  number = tool.slot() + 1
  Command { id: Action.toggle(tool.slot()), label: "Pick card {number}", keys: "{number % 10}" }
})

const drafting_commands: List<Command<Action>> = [
  Command { id: :undo, label: "Put back the last card", keys: "backspace" },
  Command { id: :send, label: "Send the orders", keys: "s" },
]

const page_commands: List<Command<Action>> = [
  Command { id: :choose_site, label: "New mission", keys: "n" },
  Command { id: :show_help, label: "How to play", keys: "?" },
]

pub const listed = drafting_commands + page_commands

pub fn available(is_drafting: Bool, has_tools: Bool) -> List<Command<Action>> {
  if not is_drafting { return page_commands }
  if has_tools { card_commands + tool_commands + listed } else { card_commands + listed }
}
