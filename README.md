# The Rain and the Dry

A game for one, in HTML and SVG. You are the monsoon, raining your way north across a map that the Dry draws ahead of you in black felt-tip. Some of its lakes, forests and towns are mirages, and wet ink gives them away.

It's written in Stet, whose pages are experimental. It has only been tried in Chromium.

    stet run --watch    # serves it at http://127.0.0.1:8080, with Node 22.15 or later
    stet prove
    stet test
    stet release        # writes the site to site/dist

## How to play

Pick a card, and click a tile on the coast, or on or beside land that you've watered. On a touch screen, tap once to look and again to rain. The keys are the arrows, C for the next card, and Enter.

- **Rain on the mountains within 16 days.** Each card takes a day. A game is five years, and three of them win it. The Dry learns a trick each year.
- **Real land gives rain back.** A lake keeps one drop, a forest a third and a town half, rounded up. The rest rises as a weaker card, so a 1 is used up anywhere. A mirage takes everything.
- **Read the ink.** Each of the six kinds of tile has its own pair of dyes. A downpour wets one more edge of each neighbor, up to two, and each wet edge shows one dye. The lens checks them against the chart. To wet a second edge, you can rain on the same land again.
- **Towns remember.** A real town that gets any rain is there next year, under a green flag. One that gets none returns for a year as a mirage, with the same name. The page lists those names, but the lens won't remind you.
- **Winds are free to play.** You start each year with a fog, and filling a town's three pots earns a fog, a gale or a sea breeze for that year.

The game is saved in the browser after every move.

## The rules that it keeps

These are proved, for the rules in site/src/rules and for calls that return:

- **Ink never lies.** A wet edge shows a dye that's in the tile's true mixture, and what you can see never rules out the truth. One wet edge rules something out, and two leave only the truth. Two dry tiles with the same drawing look the same.
- **The Dry always leaves a real route north.** A chain of real, touching tiles runs from the coast to the last row laid, whatever the Dry proposes and however many towns you skipped.
- **The Dry can't change a laid tile.** No move within a year changes a tile's drawing, truth or mixture of dyes.
- **The Dry can't see your hand.** Playing the same card on the same tile leads to the same map, whatever else you hold. That claim doesn't cover a year's first three rows, which are laid by the same function. It's given only the map.
- **Rain on real land rises as a weaker card,** unless it was a 1, and rain on a mirage never does. Your other cards stay as they were. A card above 1 is never lost to a tile that two wet edges show to be real.
- **A real town that you skip is a mirage next year,** drawn as a town in the same place, once the map gets that far. One that you water is still real.
- A move that's refused changes nothing.

These are only tested:

- Which tiles are in reach, which edges a downpour wets, how much each kind of land keeps, what the winds do, how a year ends, and the score.
- That the Dry keeps drawing ahead of you, and plays each year's trick.
- That someone who knew the route would have enough rain and days to follow it. Someone who doesn't may have to guess. A simple player that reads the ink wins over 65 of 100 sample years, and one that ignores it wins under 40.
- Saving, and the page's figures, lists, stains and controls, by mouse, keys and touch.

The animations were checked by eye. The sounds are run by a test, but nobody has listened to them.

## The code

| In site/src | |
|-|-|
| rules/ | The game, with its claims. It has no vars or views |
| play.stet, keys.stet, sound.stet | The game in progress, its keys and its sounds |
| words.stet, story.stet, names.stet | What the page says |
| art/ | The felt-tip drawings, stains and lettering |
| views/ | The map and the panels beside it |

A saved game is a seed and a list of moves, so changing the rules or the Dry's odds also changes games that are under way.

The page uses Stet's look, icons, dialog and shortcuts. It leaves out data_table, since the ink chart is a fixed legend of six entries and not rows of data. It leaves out tooltips and zoomable, since the whole map is in view and the lens shows a tile large without covering its neighbors. It leaves out toasts, since the last move's news should stay until the next.
