# Orders Before the Roll

This is a dice placement game for one player, in a browser. A rover is bogged in sand on a distant
planet, and you have to tell it how to use its dice before anyone knows what they'll show. The fun
is in writing orders that work for most rolls, while your news of the rover is always a turn old.

Each sol (a day there) you're dealt seven instruction cards, such as *Highest die to the left wheel*
or *Stop if two match*. You pick three, put them in order, check the forecast and send them. The
rover then rolls four dice, and you hear how it went only after you've sent the next sol's orders.
You win by getting both wheels clear before the battery runs out.

A *mission* is one try at one of five sites, each of which has a record to beat. An *expedition*
plays all five in turn, with tools to spend or save. A finished game of either kind gives you a link
that deals a friend the same cards and dice. Your game is kept in your browser.

## Run it and play it

The game is written in Stet, whose pages are experimental, and it has been tried only in Chromium.
Run these commands in this folder.

    stet run --watch    # serves the game at http://127.0.0.1:8080
    stet test           # runs the tests, some of which need Chromium
    stet prove          # proves the claims
    stet release        # writes the site to site/dist

Click a card, or press its number, to pick it or put it back. Backspace puts back the last card, S
sends the orders, N lists the sites and the expedition, and `?` explains the game. To change the
order of your cards, drag one, or lift it by its handle and use the arrow keys.

Here's a first game to try. It goes the same way for everyone, since the link names its dice.

1. Start the server, and open <http://127.0.0.1:8080/?site=dunes&seed=7>. The left wheel is at
   depth 5, and the right is at depth 4.
2. Press 5, 3 and 4. Your orders begin with "Highest safe die to the deeper wheel", and the forecast
   gives the left wheel a 52% chance to climb.
3. Press S to send them. The page says "Sol 1: sent, no report yet".
4. Press 5, 4, 6 and S. Now sol 1's report arrives. It begins "Claimed 6 for the left wheel.", and
   both wheels have climbed by 1.
5. Send 2 3 6, then 3 1 6, then 4 6 7, then 1 2 3, pressing S after each. The page says "Free on
   sol 5!", with 11 charge to spare.

## The rules

These grew from [the owner's brief](SPEC.md), and the owner accepts them all.

### A sol

- Instructions run in the order sent, and each die is used at most once. Each card, including a
  stop, looks only at the dice that earlier cards left.
- A wheel grips in a band of power that depends on its soil and rises with its depth. It climbs 1
  in the band, or 2 in the exact middle. Too little power wastes the sol. With too much the wheel
  sinks 1, even if it was clear, down to bedrock at 8.
- When the wheels are level, the left counts as the deeper. A wheel that's already clear doesn't
  count as gripping.
- A sol costs 2 charge, and 1 more for each die sent to a wheel. A die sent to the battery adds its
  pips, and a stop that's set off adds 3. The battery's capacity fades by 2 every sol, unless a
  spare cell is used.
- The battery is settled at the end of the sol, so a rover that gets clear as it runs out has
  escaped. One that's still stuck when it runs out falls *silent*. Orders that reach a free or
  silent rover are never run.

### Reports and the forecast

- Results arrive a turn late. Every report shows which instruction claimed each die, and why the
  others were skipped.
- When the orders in flight are sure to end the mission, you *listen* for their report and send no
  more. That's the only time that you can get a report without sending orders.
- The forecast uses only reports that have reached you. Its chances of each ending count the sol in
  flight too. Its other figures suppose that the rover is still stuck when the draft arrives, and a
  footnote says so whenever it may not be.

### Drafting

- The order on the screen is the one that counts, even while a card is lifted to a new place by
  keys, mouse or finger. The forecast, each "acts" figure and the cards' numbers, in the hand too,
  follow it, and orders are sent in it. Canceling the move brings the old order back.
- Backspace puts back the card that shows last, and the others stay as they showed. That makes a
  lifted card's move final, so Escape won't undo it afterward.
- One press of a number key picks or puts back its card once, however long the key is down. It
  doesn't make a move final, and the lifted card keeps its place in the list.
- While you draft at 390 by 800 pixels, every card, each wheel's chances and "Send orders" fit on
  one screen, once you've scrolled to the cards. Each turn brings the picture and its report into
  view first.
- "How to play" explains "acts". It also gives, once each and in the tips' own words, each way that
  a dealt card chooses dice, each stop, and the small print on the deeper wheel and the battery.

### Expeditions

- An expedition is the five sites in order, each with its usual depths and battery. The first plays
  its seed, and each later one the next seed, with 0 after 999999.
- A silent rover or the fifth escape ends it. Any other escape offers only the next site.
- Its score is the sites escaped and the sols that those took. More sites is better, and then fewer
  sols. Losing the first site scores "0 sites in 0 sols", which is no record.

### Tools

- Only expeditions have tools. They're packed before a site's first hand shows. You pack two at
  first, and then one for each escape, or two if it had at least 10 charge to spare.
- This site's picks can change until "Set out", which needs them all. Unspent tools carry on to the
  next site, where they can't be unpacked.
- For each kind, the tools held are exactly those packed less those sent, and never fewer than none.
  Sending spends a tool, even if it's skipped or never run.
- A tool is a card like any other, and orders have at most one of each kind.
- A *best fit* claims the one or two remaining dice that make its wheel climb furthest, counting the
  power that's there. The band's middle always beats the rest of it. Ties go to fewer dice, then the
  lower total, then the pair with the lowest die.
- A best fit is skipped if there was an earlier stop, no dice are left, its wheel is clear, no
  choice lands in the band, or none betters the power that's there. The report gives the first of
  those reasons that's true.
- A *spare cell* needs no die. Unless it's skipped, it adds 6 charge, and the capacity doesn't fade
  that sol.

### Records and practice

- Each site's record is its quickest escape in a single mission. The best expedition is updated at
  each escape, and touches no site's record. Starting a game, in any way, loses no record.
- Cards and dice come from a *seed*. A seed is *seen* once any report from it has arrived in this
  browser, at any site, whether or not that game was finished. Picking cards, or sending sol 1
  alone, doesn't make it seen. Each of an expedition's seeds is seen only by its own first report.
- Only a first try sets a record. A mission that starts on a seen seed is *practice*, even if it
  drew that seed by chance, and that's settled at its start. An expedition is practice throughout if
  any of its five seeds is seen when it starts.
- Practice plays as usual, but sets and improves no record. It says so from its first screen through
  its debrief, in the same words for a mission and an expedition. The challenge for a practice
  escape begins "In practice".

### Starting a game, and links

- A mission is *under way* from its first pick until its end. An expedition is under way from its
  first packed tool until its end, even between sites. Taking back all of those first picks leaves
  the game not under way.
- A mission's link is `?site=SITE&seed=SEED`, and an expedition's is `?expedition=SEED`. A link is
  damaged if a part is bad or missing, or if it has parts of both kinds. It then says that it
  couldn't be opened, and changes nothing.
- A game's own link carries on with it while it's under way. Any other link asks before it abandons
  a game that's under way, with the same buttons for either kind of link. A link replaces a finished
  game without asking.
- The list under "New mission" warns of each game that a choice there could abandon.
- There's at most one expedition, so starting another abandons the first, in hand or waiting. If
  that's under way, both a link and the list's "Expedition" ask once, naming all that would be lost.
  With no expedition under way, the list asks nothing.
- Declining a question changes nothing. The list closes as it asks, so "Keep my expedition" goes
  back to the game. If another tab puts something else at stake while a question is open, it's asked
  again.

### A waiting expedition

- Starting a single mission, from the list or a link, puts an expedition that's under way aside
  without asking. So does a link to the very site and seed that the expedition is on. The expedition
  then *waits* through any missions and reloads, and the page says so for just as long. No other
  game is kept.
- "Resume expedition", which is first under "New mission", or its own link brings it back with the
  same cards, dice, tools and progress. That replaces the single mission, with the usual warning or
  question if that's under way.
- A mission *scouts* for it by reporting dice that it has yet to hear. Those are any from a later
  site's seed, or from a sol that it hasn't had reported at a site where it's still stuck. That
  makes it practice, though the best that it had already set stays.
- No choice makes it practice without a warning beforehand. The page says that a mission shares dice
  with it just while it isn't practice, the mission isn't over, and the mission's seed is that of a
  later site, or of the site where it's still stuck.
- Whenever it's practice, for any reason, the reminder and "Resume expedition" say so.

### Saves

- If part of a save can't be read, the rest is kept. The game in hand (a mission or a whole
  expedition), a waiting expedition, each record and each seen seed stand or fall alone.
- As it opens, the page warns if the game in hand was lost, and starts a new mission. It also warns
  if a waiting expedition was lost.
- These make a saved game unreadable, and the page checks them each time that it reads one:
  - Its seed is out of range, a card isn't in the hand or is repeated, or a set of orders doesn't
    have three cards.
  - It spends or drafts a tool that it didn't hold, packs more than it earned, set out with picks
    unmade, or drafted before setting out.
  - It has a site or a seed out of turn, or has passed a site without the escape that it records.
    Each site that it has passed is played again to check that.
  - It's waiting, and either it isn't an expedition that's under way, or the game in hand is an
    expedition too.
- A save that says you listened when you couldn't have is played on as if you hadn't, and keeps its
  records.
- A save from before there was practice keeps its records. Its mission isn't practice, and its seed
  is seen if it has a report.

### Limits that the owner accepts

- Another browser, cleared storage or reading the seed in a save or a link gets round practice.
- A single mission can show an expedition's cards early, even before packing. Only dice make it
  practice.
- A save that isn't JSON at all gives a fresh start. Everything in it is lost, and the warning
  speaks only of the saved mission.
- An older version of the page may drop a waiting expedition.
- A record that's been edited into the save is believed.
- Tips needn't open on a touch.

## What's proved

A proof covers every input, where a test tries only some. The proofs cover the game's rules, in
site/src/rules. The page's part is only tested: what it shows and hides, its warnings and links, and
that each move and its result are passed to the rules. So is saving: no proof says that a game, a
record or a waiting expedition is still there after a reload.

Apart from working out a sol, a move isn't proved to finish without an error. The proofs say what
holds when it does, and take for granted that dealing and rolling from a seed always finish. That a
hand has seven cards, and a draft at most three with none twice, is checked as the game runs.

**A sol,** for every roll, every list of cards, tools among them, and every state of the rover:

- There's one step in a report for each instruction, in the order sent, and it depends only on the
  roll, the wheels and the steps before it.
- No die is claimed twice. A card's dice go where the card says, and a stop card takes none.
- A card is offered all the dice that remain, and picks the ones that it names. A "safe" die allows
  for the power that its wheel already has. Which of two equal dice it takes is only tested.
- A best fit takes the one or two remaining dice that no other choice beats, by the rule and ties
  above. They bring the wheel's power into its band, and never to where it would climb less.
- A card acts unless there's a reason to skip it, and the report gives the first that's true: an
  earlier card stopped, every die is claimed, no die fits, a stop's condition isn't met, or one of a
  best fit's three reasons above. Only a stop skips a spare cell.
- A wheel's power is the sum of its dice, and it climbs, stays or sinks as above, in its soil's
  band. A report says that it gripped just when it climbed, and that it spun whenever it sank.
- The battery's charge follows the costs and gains above, and its capacity falls by 2 until it's gone,
  except on a sol when a spare cell is used.
- Working out a sol never crashes, and nor does putting one of its steps into words.

**The delay,** for every game, including any save that can be read:

- Each report has the cards that were sent for its sol, and that sol's dice. Each sol begins where
  the last one ended, and none is run after the mission's end.
- While the rover is stuck, the reports are exactly one sol behind the orders. The latest orders are
  reported only if you listened, and every roll would have ended the mission.
- Dice that haven't been reported make no difference to the reports, or to what's known of the
  rover. The compiler also checks that no other code rolls those dice, except to check a saved
  escape, or plays ahead in a copy of the game. The seed is no secret, so this doesn't stop a player
  who reads the save, or new code that forges one.
- A game is over just when a report has said that the rover is free or silent. You have to listen just
  when no roll leaves it stuck, and listening then ends the game.
- Only a full draft is sent, as it was drafted, and sending leaves earlier orders alone. Picking,
  moving and clearing cards change nothing but the draft. A moved card lands where it was put, and
  the others keep their order.
- A game counts as under way just when it's unfinished, and has a pick, an order, a packed
  tool or an escape to lose.
- No single mission lasts more sols than half its battery, rounded up. On an expedition, each spare
  cell that's used allows one more.

**Expeditions,** for every game, including any save that can be read:

- For each kind, the tools held are those packed less those sent, and never fewer than none. Packing
  adds one, unpacking takes back one of this site's picks, sending spends one of each kind in the
  orders, and setting out or going on changes none.
- A tool can be picked just when it's held and there's room. None is ever dealt, so a single mission
  holds and runs none.
- No more is packed than was earned, and setting out needs it all. Until then no card can be picked,
  and afterward the packing can't change.
- Going on needs a reported escape from one of the first four sites. It leads to the next site and
  seed, with one pick, or two for at least 10 charge.
- The score counts the sites escaped and their sols, and the site in hand only once its escape has
  been reported.

**The forecast,** for every mission and every draft:

- It's worked out from the mission and the draft alone. Its counts are exactly what trying all 1,296
  rolls for the orders in flight, and all 1,296 for the draft, would give. That covers where the
  rover may be now and the chance of each ending. For the rolls on which the draft is run, it covers
  the chance that each instruction acts, and how often each wheel gets each power.
- The figures that are added up from those counts are only tested: each wheel's chance to stay put,
  climb or dig in, its chart and its likely depths. So is the range of charge left.
- A chance is rounded to within one point, and is 0% or 100% only if it's exactly that.

**Records and practice:**

- A mission starts at the site and seed that were asked for, and is practice just when that seed has
  been seen. An expedition starts as practice just when any of its five seeds has been. The compiler
  checks that there's no other way to start a game, apart from a fresh start.
- A game's own moves never change whether it's practice, not even going on to the next site. But a
  mission can turn a waiting expedition into practice, as below.
- Only an escape that isn't practice sets a record. A single mission keeps the fewer sols at its own
  site. An expedition keeps the better score, and touches no site's record.
- A new seed becomes seen with its first report, and no sooner. Playing marks no seed but the one
  that's being played.
- Once a save has been read, every seed that its game or its waiting expedition has had a report
  from is seen.
- Starting, resuming or playing a game never loses a record, worsens one, or forgets a seen seed.

**A waiting expedition:**

- Starting a mission puts aside an expedition that's under way, exactly as it is, and leaves one
  that's already waiting alone. No other game is kept.
- While it waits, playing a mission can change just one thing in it. It becomes practice just when
  that mission scouts for it.
- Sending or listening makes it practice only if the rules said beforehand that it was at risk. That
  the page then shows the warning, and shows it at no other time, is only tested.
- Resuming brings it back as it then is, in place of the mission, and touches no record or seen seed.
- Starting another expedition leaves none waiting.
- There's at most one expedition, and it waits only if it's under way. That holds for any save that
  can be read, and after any start, resumption or move.

## What's only tested

**Cards, dice and odds.** Tests check that:

- The forecast's charts and its range of charge agree with sums done by hand, and with playing out
  every roll for generated rovers, orders and drafts.
- Hands are dealt in the right shape, and the dice from a seed are fair, which the forecast takes
  for granted.
- Each card's words say what it does, and generated reports agree with the dice that each
  instruction saw.
- A simple player that weighs 30 drafts wins at least half of its games at each site, and one that
  guesses wins fewer than half. That's with no tools.

**The page.** Tests play it in a browser, real or simulated, and check that:

- The first game above goes as it says.
- The dice in flight don't show. Four pairs of games that differ in those dice, on sols 1 to 4, show
  the same text, odds and numbers of marks, apart from the cards left in the hand.
- Each report comes a turn late, with every die accounted for, through a whole game at each site.
- Orders go as they show, for a card that's lifted, put down or canceled. While a card is lifted by
  keys, mouse or finger, and afterward, every figure and bar is what picking that order gives.
- A number key acts once however long it's down, and every tip on the drafting screen can be opened
  from the keyboard. "How to play" has each sentence of every dealt card's tip just once.
- The cards, the orders and both wheels' charts fit in 800 pixels at a width of 390, through several
  sols of three games, with a mouse or a touch screen.
- Tools can be packed, picked and spent. Whole expeditions, won, lost and in practice, give the
  right debriefs, links and records.
- Practice is shown, and the record withheld, just when they should be, after seven kinds of earlier
  mission that are each left in four ways. Each way of starting a mission keeps the records.
- A new mission is at the site asked for, on a newly drawn seed, and a link from each site gives a
  friend the same site, cards and dice. Each kind of damaged link says so and leaves the save alone,
  whatever game is in hand.
- An expedition comes back as it was, after waiting while packing, mid-site or between sites.
- No entry in the list, and no kind of link, loses an expedition unless a question is accepted, at
  three stages, in hand or waiting. A question is asked again if a second tab puts more at stake.
  The compiler checks that only the two functions which ask can start an expedition.
- The warning of shared dice and the word of practice show just when they should, at every move of
  missions on four seeds, with the expedition at three stages.

All else that the page draws and does is only tested too, such as dragging, the keys, the charts,
two tabs at once and a phone's width.

**Saves.** Tests check that:

- A fault in one part of a save loses no other part, for generated records and faults, and for a
  list of faults in the seen seeds. The warning of a lost game comes just when it's due.
- Saves from older versions of the page still open.
- An expedition outlasts saving and reading after any generated moves.
- After generated missions on and around its seeds, a resumed expedition's escape counts just when
  none of them reported from a later site's seed.

## The code

The rules have no page in them, and are best read in this order.

| In site/src/rules | What's there |
|-|-|
| dice, wheels, cards, fit, program, rover | One sol: which dice each card claims, and what that does to the rover |
| mission, replay, forecast, luck | What Earth has heard, a turn late, and the odds that follow from it |
| sites, deck, draft, tools, seed | The sites, the cards in a hand, and what a seed deals and rolls |
| game, game/drafting | One mission, from its hand to its end |
| expedition, game/on_expedition, score | Packing, going from site to site, and the score |
| game/scouting | Whether a mission has shown an expedition's dice early |
| career, career/results | All that's kept between visits, and what each report changes in it |
| career/save | Reading a save that may be damaged or old |
| proofs/ | The lemmas which show that the forecast's shortcuts lose nothing |

| In site/src | What's there |
|-|-|
| play.stet | The saved career, the moves that the page makes, and the values that the views show |
| app.stet, commands.stet | The frame, the claims that cover the whole page, and the keys |
| challenge.stet | Copying a link, and opening one |
| questions.stet | Asking before a game is abandoned |
| views/ | The picture, the packing, the hand, the charts and the reports, with their words and style sheets |

A file's tests are beside it, under the same name. Page tests that span several files are in
site/src, by subject: expedition, practice, saving, scouting and waiting. The steps that page tests
share are in playing.tests, and the games that all tests share are in rules/playthroughs.tests.
Tests write orders as the number keys that pick them, so "534 546" is two sols.

The page uses Stet's look, icons, dialog, tabs, toasts, tooltips, shortcuts, list_keys and
extra/sortable. It leaves extra/data_table, since reports are read one at a time, an expedition's
results are a list of at most five in a fixed order, and neither has anything to sort or filter.
The notice of a waiting expedition isn't a toast, which would stay up after it had been resumed.
