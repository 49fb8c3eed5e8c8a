# Orders Before the Roll

A dice placement game with a signal delay. A rover is bogged in sand on a distant planet, and you
tell it how to use its dice before anyone knows what they'll show.

Each sol (a day there) you're dealt seven instruction cards, such as *Highest die to the left wheel*
or *Stop if two match*. Pick three, put them in order, check the forecast and send them. The rover
then rolls four dice, and you hear how it went only after you've sent the next sol's orders. Get
both wheels clear before the battery runs out.

There are five sites, each with a record to beat, and a finished game gives you a link that deals a
friend the same cards and dice. The game is kept in your browser. Press `?` for the rules and keys.

    stet run --watch    # serves it at http://127.0.0.1:8080
    stet test           # some of the tests need Chromium
    stet prove
    stet release        # writes the site to site/dist

It's written in Stet, whose pages are experimental, and it has been tried only in Chromium.

## The rules that it keeps

From [the brief](SPEC.md):

- Instructions run in the order sent, and each die is used at most once.
- Too much power digs a wheel deeper, and too little wastes the sol.
- Results arrive a turn late, and the forecast uses only reports that have reached you.
- Every report shows which instruction claimed each die, and why the others were skipped.

Decided here, where the brief is silent:

- A wheel grips in a band of power that depends on its soil and rises with its depth. It climbs 1
  in the band, or 2 in the exact middle. Above the band it sinks 1, even if it was clear, down to
  bedrock at 8.
- Each card, including a stop, looks only at the dice that earlier cards left. When the wheels are
  level, the left counts as the deeper.
- A sol costs 2 charge, and 1 more for each die sent to a wheel. A die sent to the battery adds its
  pips, and a stop that's set off adds 3. The battery's capacity fades by 2 every sol.
- The battery is settled at the end of the sol, so a rover that gets clear as it runs out has
  escaped. Orders that reach a free or silent rover are never run.
- When the orders in flight are sure to end the mission, you listen for their report and send no
  more. That's the only time that you can get a report without sending orders.
- Cards and dice come from a seed, which is in the save and in a challenge link. Someone who replays
  a link knows its dice, and their result still counts as a record.

## What's proved

For every roll, every list of cards and every state of the rover:

- There's one step in a report for each instruction, in the order sent, and it depends only on the
  roll, the wheels and the steps before it.
- No die is claimed twice. A card's dice go where the card says, and a stop card takes none.
- An instruction is skipped for a stop exactly when an earlier one stopped, and for lack of dice
  only when all four are claimed.
- From the dice that it's offered, each kind of card picks the ones that it names, and picks nothing
  only if none fit. That it's offered all that remain, and the limit for a "safe" die, are only
  tested.
- A wheel climbs, stays or sinks as above, by the power that its report gives it. Adding up that
  power from the dice, and the bands' own numbers, are only tested.
- Sending orders brings in just one report, for the orders before them, and the first orders bring
  none. Each sol begins where the last one ended, and none is run after the mission's end.
- The battery's capacity falls by 2 every sol until it's gone.
- Only a full draft is sent, as it was drafted, and sending leaves earlier orders alone.
- A chance is rounded to within one point, and is 0% or 100% only if it's exactly that.
- Noting a result never loses a record or makes one worse.

The forecast can't peek because of what it's given, and not by a claim. It's worked out from a
`Mission`, which holds neither the seed nor any roll that hasn't been reported.

## What's only tested

- The forecast's odds, against sums done by hand and against playing out all 1,296 rolls for each of
  two sols.
- When a stop is set off, and the battery's charge.
- Dealing, and rebuilding a mission from its seed and its saved orders.
- When the game lets you listen without sending.
- The wording of each report, and all that the page draws and does: drafting, dragging, the keys,
  charts, links, saving, two tabs at once and a phone's width.
- The sites' difficulty. A simple player that weighs 30 drafts wins at least half of its games at
  each site, and one that guesses wins fewer than half.

## The code

| In site/src | What's there |
|-|-|
| rules/ | The game, with no page in it. Read wheels, cards, program, rover, mission, forecast and game, in that order |
| play.stet | The saved game, and the values that are worked out from it |
| app.stet, commands.stet, challenge.stet | The frame, the keys and the links |
| views/ | The picture, the hand, the charts and the reports, each with its own style sheet |

The page uses Stet's look, icons, dialog, tabs, toasts, tooltips, shortcuts and extra/sortable. It
leaves extra/data_table, since reports are read one at a time, and have nothing to sort or filter.
