# Orders Before the Roll

A dice placement game with a signal delay. A rover is bogged in sand on a distant planet, and you
tell it how to use its dice before anyone knows what they'll show.

Each sol (a day there) you're dealt seven instruction cards, such as *Highest die to the left wheel*
or *Stop if two match*. Pick three, put them in order, check the forecast and send them. The rover
then rolls four dice, and you hear how it went only after you've sent the next sol's orders. Get
both wheels clear before the battery runs out.

There are five sites, each with a record to beat, and a finished game gives you a link that deals a
friend the same cards and dice. An expedition plays all five in turn, with tools to spend or save.
It can wait while you play a single mission. The game is kept in your browser. Press `?` for the
rules and keys.

    stet run --watch    # serves it at http://127.0.0.1:8080
    stet test           # some of the tests need Chromium
    stet prove
    stet release        # writes the site to site/dist

It's written in Stet, whose pages are experimental, and it has been tried only in Chromium.

## The rules that it keeps

From [the brief](SPEC.md):

- Instructions run in the order sent, and each die is used at most once.
- Too much power digs a wheel deeper, and too little wastes the sol.
- Results arrive a turn late, and the forecast uses only reports that have reached you.
- Every report shows which instruction claimed each die, and why the others were skipped.

Decided here, where the brief is silent:

- A wheel grips in a band of power that depends on its soil and rises with its depth. It climbs 1
  in the band, or 2 in the exact middle. Above the band it sinks 1, even if it was clear, down to
  bedrock at 8.
- Each card, including a stop, looks only at the dice that earlier cards left. When the wheels are
  level, the left counts as the deeper. A wheel that's already clear doesn't count as gripping.
- A sol costs 2 charge, and 1 more for each die sent to a wheel. A die sent to the battery adds its
  pips, and a stop that's set off adds 3. The battery's capacity fades by 2 every sol,
  unless a spare cell is used.
- The battery is settled at the end of the sol, so a rover that gets clear as it runs out has
  escaped. Orders that reach a free or silent rover are never run.
- When the orders in flight are sure to end the mission, you listen for their report and send no
  more. That's the only time that you can get a report without sending orders. A save that says
  you listened at any other time is played on as if you hadn't, and keeps its records.
- The forecast's chances of each ending count the sol in flight too. Its other figures suppose that
  the rover is still stuck when the draft arrives, and a footnote says so whenever it may not be.
- If part of a save can't be read, the rest is kept: the game in hand (a mission or a whole
  expedition), a waiting expedition, each record and each seen seed stand or fall alone. A save that
  isn't JSON at all gives a fresh start, with none of them.
- Orders go in the order on the screen, even if a card is still being held in its new place.
- Backspace also makes a held card's move final, so Escape won't undo it afterward. A number key
  doesn't, and the held card keeps its place in the list.
- Cards and dice come from a seed, which is in the save and in a challenge link.
- A mission is under way from its first pick until its end. Its own link carries on with it, and any
  other link asks first.

Decided by the owner:

- Only a first try sets a record. A seed is *seen* once any report from it has arrived in this
  browser, at any site, whether or not that mission was finished. Picking cards, or sending sol 1
  alone, doesn't make it seen.
- A mission that starts on a seen seed is *practice*, even if it drew that seed by chance. That's
  settled at its start. It plays as usual, but sets and improves no record, and says so from its
  first screen through its debrief. The challenge for a practice escape begins "In practice".
- Another browser, cleared storage or reading the seed gets round practice. The owner accepts that.
- A save from before there was practice keeps its records. Its mission isn't practice, and its seed
  is seen if it has a report.
- Starting a mission, in any way, loses no record.
- A link replaces a finished game without asking. A damaged link says that it couldn't be opened,
  and changes nothing.
- The forecast is always for the orders that you'd send at that moment. While a card is held by keys,
  mouse or finger, the forecast, each "acts" figure and the cards' numbers, in the hand too, follow
  the order on the screen. Canceling the move brings the old ones back.
- Backspace puts back the card that shows last, and the others stay as they showed.
- One press of a number key picks or puts back its card once, however long it's held.
- "How to play" explains "acts", and gives in the tips' own words each way that a dealt card chooses
  dice, each stop, and the small print on the deeper wheel and the battery, once each. Tips needn't
  open on a touch.
- The page warns when it opens on a saved mission that can't be read, or on a save that isn't JSON.

Expeditions, as the owner decided them:

- An expedition is the five sites in order, each with its usual depths and battery. The first plays
  its seed, and each later one the next seed, with 0 after 999999. A silent rover or the fifth escape
  ends it. Any other escape offers only the next site.
- Tools are packed before a site's first hand shows: two at first, and then one for each escape, or
  two if it had at least 10 charge to spare. The picks can change until "Set out", which needs them
  all. Unspent tools carry on.
- For each kind, the tools held are exactly those packed less those sent, and never fewer than none.
  Sending spends a tool, even if it's skipped or never run. Single missions have no tools.
- A tool is a card like any other, and orders have at most one of each kind.
- A *best fit* claims the one or two remaining dice that make its wheel climb furthest, counting the
  power that's there. The band's middle always beats the rest of it. Ties go to fewer dice, then the
  lower total, then the pair with the lowest die. It's skipped if the wheel is clear, no choice lands
  in the band, or none betters the power that's there.
- A *spare cell* needs no die. It adds 6 charge, and the capacity doesn't fade that sol.
- The score is the sites escaped and the sols that those took. More sites is better, then fewer sols.
  The best is updated at each escape, and no single site's record is touched.
- An expedition is practice throughout if any of its five seeds is seen when it starts. Each seed
  becomes seen only by its own first report.
- Its link is `?expedition=SEED`. A bad seed, or a `site` or `seed` beside it, is a damaged link.
- It's under way from its first packed tool until its end, even between sites.
- A saved expedition that spends a tool it didn't hold, packs more than it earned or passes an
  unescaped site can't be read.
- While drafting at 390 by 800, every card, each wheel's chances and "Send orders" are in view
  together.

Decided here, where the owner is silent on expeditions:

- "In view together" means on one screen once you've scrolled to the cards. Each turn still brings
  the picture and its report into view first.
- If a best fit has several reasons to be skipped, the report gives the first of these: an earlier
  stop, no dice left, a clear wheel, no choice in the band, and none better.
- A spare cell that's skipped doesn't hold off the fade.
- Only the picks for this site can be unpacked, and not tools that were carried here. Unpacking the
  first site's picks leaves the expedition not under way, as putting back a first card does.
- An expedition's practice notice has a mission's words, and its link's question has the same buttons.
- Losing the first site scores "0 sites in 0 sols", which is no record.
- A link to the site and seed that an expedition is on is a single mission's link, so it puts the
  expedition aside.
- A saved expedition also can't be read if it set out with picks unmade, drafted before setting out
  or with a tool it doesn't hold, or has a site or seed out of turn.

A waiting expedition, as the owner decided it:

- There's at most one expedition, and no choice loses one that's under way without a question.
- Starting a single mission, from the list or a link, puts an expedition that's under way aside
  without asking, and the page says that it's waiting. It waits through any missions and reloads.
  No other game is kept.
- "Resume expedition", which is first under "New mission", or its own link brings it back with the
  same cards, dice, tools and progress. That replaces the single mission, with the usual warning or
  question if that's under way.
- Starting another expedition abandons the first, in hand or waiting. The list says so. Both a link
  and the list's "Expedition" ask once, naming all that would be lost. Declining changes nothing.
  With no expedition under way, the list asks nothing.
- If a waiting expedition can't be read, only it is lost, and the page warns. It outlasts a mission
  that can't be read.
- It becomes practice if a single mission reports dice that it has yet to hear. Those are any from a
  later site's seed, or from a sol that it hasn't had reported at a site where it's still stuck. The
  best that it had already set stays.
- No choice makes it practice without a warning beforehand. The page says that a mission shares dice
  with it just while it isn't practice, the mission isn't over, and the mission's seed is that of a
  later site, or of the site where it's still stuck.
- Whenever it's practice, for any reason, the reminder and "Resume expedition" say so.

Decided here, where the owner is silent on waiting:

- The page says that an expedition is waiting for as long as it waits, and no longer.
- If another tab puts something else at stake while a question is open, it's asked again.
- The list closes as it asks about a new expedition, so "Keep my expedition" goes back to the game.
- A saved waiting expedition also can't be read if it isn't an expedition that's under way, or if
  the game in hand is an expedition too.

Limits that the owner accepts:

- A single mission can show an expedition's cards early, even before packing. Only dice make it
  practice.
- A save that isn't JSON loses everything, and the warning speaks only of the saved mission.
- An older version of the page may drop a waiting expedition.
- A record that's been edited into the save is believed.

## What's proved

The proofs cover the game's rules, in site/src/rules. The page's part is only tested: what it shows
and hides, its warnings and links, and that it passes each move and result to the rules. So is
saving: no proof says that a game, a record or a waiting expedition is still there after a reload.

Apart from working out a sol, a move isn't proved to finish without an error. The proofs say what
holds when it does, and take for granted that dealing and rolling from a seed always finish.

**A sol,** for every roll, every list of cards, tools among them, and every state of the rover:

- There's one step in a report for each instruction, in the order sent, and it depends only on the
  roll, the wheels and the steps before it.
- No die is claimed twice. A card's dice go where the card says, and a stop card takes none.
- A card is offered all the dice that remain, and picks the ones that it names. A "safe" die allows
  for the power that its wheel already has. Which of two equal dice it takes is only tested.
- A best fit takes the one or two remaining dice that no other choice beats, by the rule and ties
  above. They bring the wheel's power into its band, and never to where it would climb less.
- A card acts unless there's a reason to skip it, and the report gives the first that's true: an
  earlier card stopped, every die is claimed, no die fits, a stop's condition isn't met, or one of a
  best fit's three reasons above. Only a stop skips a spare cell.
- A wheel's power is the sum of its dice, and it climbs, stays or sinks as above, in its soil's
  band. A report says that it gripped just when it climbed, and that it spun whenever it sank.
- The battery's charge follows the costs and gains above, and its capacity falls by 2 until it's gone,
  except on a sol when a spare cell is used.
- Working out a sol never crashes, and nor does putting one of its steps into words.

**The delay,** for every game, including any save that can be read:

- Each report has the cards that were sent for its sol, and that sol's dice. Each sol begins where
  the last one ended, and none is run after the mission's end.
- While the rover is stuck, the reports are exactly one sol behind the orders. The latest orders are
  reported only if you listened, and every roll would have ended the mission.
- Dice that haven't been reported make no difference to the reports, or to what's known of the
  rover. The compiler also checks that no other code rolls those dice, except to check a saved
  escape, or plays ahead in a copy of the game. The seed is no secret, so this doesn't stop a player
  who reads the save, or new code that forges one.
- A game is over just when a report has said that the rover is free or silent. You wait just when no
  roll leaves it stuck, and listening then ends the game.
- Only a full draft is sent, as it was drafted, and sending leaves earlier orders alone. Picking,
  moving and clearing cards change nothing but the draft. A moved card lands where it was put, and
  the others keep their order.
- A game counts as under way just when it's unfinished, and has a pick, an order, a packed
  tool or an escape to lose.
- No single mission lasts more sols than half its battery, rounded up. On an expedition, each spare
  cell that's used allows one more.

**Expeditions,** for every game, including any save that can be read:

- For each kind, the tools held are those packed less those sent, and never fewer than none. Packing
  adds one, unpacking takes back one of this site's picks, sending spends one of each kind in the
  orders, and setting out or going on changes none.
- A tool can be picked just when it's held and there's room. None is ever dealt, so a single mission
  holds and runs none.
- No more is packed than was earned, and setting out needs it all. Until then no card can be picked,
  and afterward the packing can't change.
- Going on needs a reported escape from one of the first four sites. It leads to the next site and
  seed, with one pick, or two for at least 10 charge.
- The score counts the sites escaped and their sols, and the site in hand only once its escape has
  been reported.

**The forecast,** for every mission and every draft:

- It's worked out from the mission and the draft alone. Its counts are exactly what trying all 1,296
  rolls for the orders in flight, and all 1,296 for the draft, would give. That covers where the
  rover may be now and the chance of each ending. For the rolls on which the draft is run, it covers
  the chance that each instruction acts, and how often each wheel gets each power.
- The figures that are added up from those counts are only tested: each wheel's chance to stay put,
  climb or dig in, its chart and its likely depths. So is the range of charge left.
- A chance is rounded to within one point, and is 0% or 100% only if it's exactly that.

**Records and practice:**

- A mission starts at the site and seed that were asked for, and is practice just when that seed has
  been seen. An expedition starts as practice just when any of its five seeds has been. The compiler
  checks that there's no other way to start a game, apart from a fresh start.
- A game's own moves never change whether it's practice, not even going on to the next site. But a
  mission can turn a waiting expedition into practice, as below.
- Only an escape that isn't practice sets a record. A single mission keeps the fewer sols at its own
  site. An expedition keeps the better score, and touches no site's record.
- A new seed becomes seen with its first report, and no sooner. Playing marks no seed but the one
  that's being played.
- Once a save has been read, every seed that its game or its waiting expedition has had a report
  from is seen.
- Starting, resuming or playing a game never loses a record, worsens one, or forgets a seen seed.

**A waiting expedition:**

- Starting a mission puts aside an expedition that's under way, exactly as it is, and leaves one
  that's already waiting alone. No other game is kept.
- While it waits, playing a mission can change just one thing in it. It becomes practice just when
  that mission reports dice that it has yet to hear.
- Sending or listening makes it practice only if the rules said beforehand that it was at risk. That
  the page then shows the warning, and shows it at no other time, is only tested.
- Resuming brings it back as it then is, in place of the mission, and touches no record or seen seed.
- Starting another expedition leaves none waiting.
- There's at most one expedition, and it waits only if it's under way. That holds for any save that
  can be read, and after any start, resumption or move.

## What's checked as it runs

- A saved game is read only if its seed is in range, its cards are in the hand and aren't repeated,
  and each set of orders has three. Otherwise the page starts a new game.
- A saved expedition also has to keep the rules above for its sites, seeds, packing and tools. Each
  site that it has passed is played again, and has to give the escape that the save says it did.
- A hand has seven cards, and a draft has at most three, with none twice.

## What's only tested

- The forecast's charts and its range of charge, against sums done by hand, and against playing out
  every roll for generated rovers, orders and drafts.
- Dealing, and that the dice from a seed are fair, which the forecast takes for granted.
- The words on each card, and the wording of each report. Generated reports are read against the
  dice that each instruction saw.
- That the dice in flight don't show on the page. Four pairs of games that differ in those dice, on
  sols 1 to 4, show the same text, odds and numbers of marks, apart from the cards left in the hand.
- That the page shows each report, a turn late and with every die accounted for, through a whole
  game at each site.
- That orders go as they show, for a card that's held, put down or canceled.
- That while a card is held by keys, mouse or finger, and after it's let go or canceled or a card is
  put back, every figure and bar is what picking the cards in that order gives.
- That every tip on the drafting screen can be opened from the keyboard, and that "How to play" has
  each sentence of every dealt card's tip just once.
- That a fault in one part of a save loses no other part, for generated records and faults, and for
  a list of faults in the seen seeds.
- That the page shows practice, and withholds the record, just when it should, after seven kinds of
  earlier mission that are each left in four ways.
- The eight cases for expeditions, on the page, with their debriefs, links and records, and
  that an expedition outlasts saving and reading after any generated moves.
- The seven cases for a waiting expedition, on the page, with the list's warnings and each question,
  and a second tab that acts while one is open.
- That no entry in the list, and no kind of link, loses an expedition unless a question is accepted,
  at three stages, in hand or waiting. The compiler checks that only the two functions which ask
  can start an expedition.
- That after generated missions on and around its seeds, a resumed expedition's escape counts just
  when none of them reported from a later site's seed.
- That the warning of shared dice and the word of practice show just when they should, at every move
  of missions on four seeds, with the expedition at three stages.
- That the cards, the orders and both wheels' charts fit in 800 pixels at a width of 390, through
  several sols of three games, with a mouse or a touch screen.
- That a held number key acts once, and that the warning of a lost mission comes just when it's due.
- That each kind of damaged link says so and leaves the save alone, whatever game is in hand.
- That each way of starting a mission on the page keeps the records.
- That a new mission is at the site asked for, on a newly drawn seed, and that a challenge link from
  each site gives a friend the same site, cards and dice.
- All else that the page draws and does: drafting, dragging, the keys, charts, links, saving, two
  tabs at once and a phone's width.
- The sites' difficulty. A simple player that weighs 30 drafts wins at least half of its games at
  each site, and one that guesses wins fewer than half. That's with no tools.

## The code

| In site/src | What's there |
|-|-|
| rules/ | The game, with no page in it. Read wheels, cards, fit, program, rover, mission, forecast, replay, game, tools, expedition, score and career, in that order |
| rules/proofs/ | The lemmas which show that the forecast's shortcuts lose nothing |
| play.stet | The saved game, the card that's being held, and the values that are worked out from them |
| app.stet, commands.stet, challenge.stet | The frame, the keys, and the links and questions |
| views/ | The picture, the packing, the hand, the charts and the reports, each with its own style sheet |

The page uses Stet's look, icons, dialog, tabs, toasts, tooltips, shortcuts, list_keys and
extra/sortable. It leaves extra/data_table, since reports are read one at a time, an expedition's
results are a list of at most five in a fixed order, and neither has anything to sort or filter.
The notice of a waiting expedition isn't a toast, which would stay up after it had been resumed.
