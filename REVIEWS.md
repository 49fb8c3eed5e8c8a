# Reviews

## 2027-01-09, at f68f39a

**No bug found.** I read the rules and views, and played the built page in Chromium.

What I tried:

- Ten expeditions, one across seed 999999, against a model of the rules that I wrote apart. All 491
  reports and 1,689 forecasts agreed, as did the tools, records and seen seeds. They were put aside
  59 times, while packing, drafting, waiting to listen and between sites, and came back unchanged.
  The cards and both charts took at most 784 pixels at 390 by 800.
- 205 single faults in a save with a waiting expedition, a save cut short, and full storage.
- Two tabs, a tab on the previous build, a rollback, Back and Forward, and ten odd links.
- Second clicks at ten window sizes, keys while a link is asking, and sending or resuming while a
  card is held.

### For the owner to decide

I saw each of these. None breaks a rule in README.md, but each could hurt a player.

1. **A waiting expedition turns into practice with no word at the time.** Open `?expedition=7`,
   pack a left fit and a spare cell, and send 534, 546. Open `?site=pass&seed=8`, and send 123, 123.
   Neither the page nor "Resume expedition" says that anything has changed. Resume, and send 236,
   316, 467, 812: it's "Free on sol 5!", as practice, with no best. The ticket says that its escapes
   count as usual, and README.md and How to play give this exception. Should it stand, and if so,
   should the link warn first?
2. **On a phone, the warning is out of sight when you abandon an expedition.** At 390 by 800, with
   one waiting, open "New mission" and scroll down to "Expedition". "A new expedition abandons the
   one that you've begun." has scrolled off the top, and one tap loses the expedition for good.
   Should the warning be on that button, or should it ask?
3. **A save that isn't JSON loses more than its warning says.** Cut the last three characters from
   a save with a waiting expedition and a best. Both go, with the seen seeds, but the page says only
   "Your saved mission couldn't be read, so here's a new one."
4. **A rollback drops a waiting expedition with no warning.** Put one aside, serve the build of
   e60709a, pick a card, and serve this build again: it's gone. A tab that's merely left open on the
   old build does no such harm, since it refuses to save and says so.
5. **You can see a site's cards before packing for it, and still set a record.** Open
   `?expedition=7` and pack one tool. Open `?site=dunes&seed=7`, and send sol 1 alone, which shows
   the first two hands. Resume, and finish packing: those are its hands, and it isn't practice. That
   follows from "sending sol 1 alone doesn't make it seen", but gets round "tools are packed before
   a site's first hand shows".

## 2027-01-09, a second review, at 6ba3d1f

**Two bugs found, both while a card is held in a new place.** I read the rules and views, and played
the built page in Chromium, looking where the review above didn't.

### Bugs

1. **The forecast isn't for the orders that show, and that are sent.** Open `?site=dunes&seed=20`,
   and press 1, 3, 7. Click the handle of "Stop if two match", press Up twice, and don't put it down.
   The stop now shows first, and "Send orders" or S sends it first, as README.md says it should.
   - Right: the forecast for that order, which is what picking 7, 1, 3 shows. README.md tells the
     player to check the forecast and send, and says that orders go in the order on the screen.
   - Seen: the old order's forecast, however long you wait, with nothing to say so. The cards keep
     their old numbers too, and read 3, 1, 2. So you can send orders that can't lift the right wheel,
     while the page says that they may. Dragging with a mouse or a finger shows old figures as well.

   | | Shown | Right |
   |-|-|-|
   | The left wheel climbs | 52% | 19% |
   | The right wheel climbs | 13% | 0% |
   | "Stop if two match" acts | 36% | 72% |
   | "Highest die to the left wheel" acts | 100% | 28% |
   | "Highest even die to the right wheel" acts | 83% | 26% |

2. **Backspace puts back a card that isn't the last (minor).** Open the same link in an empty
   browser, and press 1, 3, 7. Click the handle of "Highest die to the left wheel", press Down twice,
   and then Backspace.
   - Right: that card goes back, since it shows last and would be sent last. How to play calls the
     key "Put back the last card", and the card does go back if it's put down first.
   - Seen: "Stop if two match" goes back, from the middle of the list.

### For the owner to decide

The five points above are still open. There's one more:

6. **No tip opens on a touch screen.** At 390 by 800, neither a tap nor a long press on a card, its
   "acts" figure or a chart's column shows the tip that a mouse or the keyboard gets. So nothing there
   says what "acts" means, or that "Matching pair" takes the higher of two pairs, since How to play
   doesn't. Should it, or should a touch open the tips?

### What else I tried, and found sound

- About 7,000 random keys, clicks and taps, on a desktop and a phone. All 197 sets of orders went as
  they showed, and 589 times the board, apart from the open report, matched a fresh load of its save.
- Moving a card by taps and by a finger, and clearing, swapping or tabbing away while it's held.
- Storage that the browser blocks, a host on plain HTTP, a refused clipboard, and a tab that's frozen
  while another plays.
- AZERTY, the number pad, Caps Lock, Ctrl and Alt, Enter held on "New mission", and tips that are
  open as the draft changes.
- Five screens at 13 sizes, from 280 to 2,560 pixels wide. No button was covered. At 320 and below
  the cards' example dice are clipped, and at 280 a debrief is 3 pixels too wide.
- A mission of 16 sols, whose charts matched its reports. With 20,000 seen seeds and a processor
  slowed four times, a pick or a send took under a quarter of a second.
- Whether one site's dice foretell a later one's. Over 7,200 seeds, a die on sols 1 to 10 matched
  that of the next four seeds no more often than by chance.
