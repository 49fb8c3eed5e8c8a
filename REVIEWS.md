# Reviews

## 2027-01-09, at f68f39a

**No bug found.** I read the rules and views, and played the built page in Chromium.

What I tried:

- Ten expeditions, one across seed 999999, against a model of the rules that I wrote apart. All 491
  reports and 1,689 forecasts agreed, as did the tools, records and seen seeds. They were put aside
  59 times, while packing, drafting, waiting to listen and between sites, and came back unchanged.
  The cards and both charts took at most 784 pixels at 390 by 800.
- 205 single faults in a save with a waiting expedition, a save cut short, and full storage.
- Two tabs, a tab on the previous build, a rollback, Back and Forward, and ten odd links.
- Second clicks at ten window sizes, keys while a link is asking, and sending or resuming while a
  card is held.

### For the owner to decide

I saw each of these. None breaks a rule in README.md, but each could hurt a player.

1. **A waiting expedition turns into practice with no word at the time.** Open `?expedition=7`,
   pack a left fit and a spare cell, and send 534, 546. Open `?site=pass&seed=8`, and send 123, 123.
   Neither the page nor "Resume expedition" says that anything has changed. Resume, and send 236,
   316, 467, 812: it's "Free on sol 5!", as practice, with no best. The ticket says that its escapes
   count as usual, and README.md and How to play give this exception. Should it stand, and if so,
   should the link warn first?
2. **On a phone, the warning is out of sight when you abandon an expedition.** At 390 by 800, with
   one waiting, open "New mission" and scroll down to "Expedition". "A new expedition abandons the
   one that you've begun." has scrolled off the top, and one tap loses the expedition for good.
   Should the warning be on that button, or should it ask?
3. **A save that isn't JSON loses more than its warning says.** Cut the last three characters from
   a save with a waiting expedition and a best. Both go, with the seen seeds, but the page says only
   "Your saved mission couldn't be read, so here's a new one."
4. **A rollback drops a waiting expedition with no warning.** Put one aside, serve the build of
   e60709a, pick a card, and serve this build again: it's gone. A tab that's merely left open on the
   old build does no such harm, since it refuses to save and says so.
5. **You can see a site's cards before packing for it, and still set a record.** Open
   `?expedition=7` and pack one tool. Open `?site=dunes&seed=7`, and send sol 1 alone, which shows
   the first two hands. Resume, and finish packing: those are its hands, and it isn't practice. That
   follows from "sending sol 1 alone doesn't make it seen", but gets round "tools are packed before
   a site's first hand shows".
