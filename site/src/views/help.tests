import test_tabs { css, open_blank_tab, open_tab }
import ../rules/cards { Card }
import ../rules/game { Game }
import ./card_text

with test_tabs

test "on a touch screen, the help explains “acts” and the cards, and fits the screen" {
  tab = open_blank_tab()
  tab.add_touch_screen()
  tab.visit("/")
  tab.resize(390, 800)
  tab.tap("How to play")
  for words in [
    "“acts” is the chance that an instruction acts and isn't skipped.",
    "Claims two dice that match, the higher pair if there are two.",
    "If either wheel already has the power to climb",
  ] {
    expect tab.has_text(css("dialog"), words)
  }

  expect not tab.overflows_horizontally(css("dialog"))
  expect tab.bounding_boxes(css("dialog, dialog *"))
    .all(box => 0.0 <= box.x and box.x + box.width <= 390.0)
}

test "the help has each sentence of every dealt card's tip, and has it once" {
  tab = open_tab("/")
  tab.click("How to play")
  help = tab.texts(css("dialog"))[0]
  var cards = Set<Card>()
  for seed in 0..200 {
    for card in Game(:dunes, seed).hand() { cards.add(card) }
  }

  expect cards.size == 24
  for card in cards {
    for sentence in card_text.small_print(card).split_text(". ") {
      expect (sentence, help.split_text(sentence).list().size - 1) == (sentence, 1)
    }
  }
}
