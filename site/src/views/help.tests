import test_tabs { css, open_blank_tab, open_tab }
import ../playing { drafted, open_game }
import ../rules/cards { Card }
import ../rules/game { Game }
import ./card_text

with test_tabs

test "on a touch screen, the help explains “acts” and the cards, and fits the screen" {
  tab = open_blank_tab()
  tab.add_touch_screen()
  tab.visit("/")
  tab.resize(390, 800)
  tab.tap("How to play")
  for words in [
    "“acts” is the chance that an instruction acts and isn't skipped.",
    "Claims two dice that match, the higher pair if there are two.",
    "If either wheel already has the power to climb",
  ] {
    expect tab.has_text(css("dialog"), words)
  }

  expect not tab.overflows_horizontally(css("dialog"))
  expect tab.bounding_boxes(css("dialog, dialog *"))
    .all(box => 0.0 <= box.x and box.x + box.width <= 390.0)
}

test "the help has each sentence of every dealt card's tip, and has it once" {
  tab = open_tab("/")
  tab.click("How to play")
  help = tab.texts(css("dialog"))[0]
  var cards = Set<Card>()
  for seed in 0..200 {
    for card in Game(:dunes, seed).hand() { cards.add(card) }
  }

  expect cards.size == 24
  for card in cards {
    for sentence in card_text.small_print(card).split_text(". ") {
      expect (sentence, help.split_text(sentence).list().size - 1) == (sentence, 1)
    }
  }
}

test "the help gives the rules' own numbers, and keeps the keys from the game" {
  tab = open_game("dunes", 7)
  tab.press("?")
  expect tab.has_text(css("dialog"), "4–8 in sand, 5–7 in gravel, 4–6 in dust, 6–8 in clay")
  tab.press("1")
  tab.click("Close")
  expect tab.count(css("dialog")) == 0 and drafted(tab).is_empty()
}

test "the help explains expeditions and each tool" {
  tab = open_tab("/")
  tab.click("How to play")
  for words in [
    "More sites is better, then fewer sols.",
    "If you start a single mission meanwhile, it waits under “New mission” until you resume it",
    "You pack 2 at first. Each escape earns 1 more, or 2 with at least 10 charge to spare",
    "Ties go to fewer dice, then the lower total, then the pair with the lowest die.",
    "It adds 6 charge",
  ] {
    expect tab.has_text(css("dialog"), words)
  }

  expect tab.texts(css(".keys p"))[0]
    .contains("8 is the left fit, 9 the right fit and 0 the spare cell.")
}
