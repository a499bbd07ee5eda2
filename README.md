# The Rain and the Dry

This is a game for one player, in a web page. You are the monsoon, and you play cards of rain to cross a continent from its southern coast to its northern mountains. Your opponent, the Dry, draws the land ahead of you in black felt-tip, as tiles of lake, forest and town. Some of those tiles are mirages, which swallow your rain. Wet ink creeps apart into colors, and the colors give the mirages away.

## Run it

The game is written in Stet, whose pages are experimental. You need `stet` and Node 22.15 or later. Run this in the project's folder, and open http://127.0.0.1:8080.

    stet run --watch

Each game deals a new continent, and this first move works on all of them.

1. Move the mouse along the bottom row of tiles, which is the coast. A blue **ring** follows it, and the **lens**, a sheet beside the map, shows that tile large and says what its ink means.
2. Stop where the lens says "This lake is real", or says that of a forest or a town. The coast always has such a tile.
3. Click it. Your first card is already picked, so it rains there and comes back weaker. "16 days left" becomes "15 days left", and the Dry draws another row.

These commands check the game and publish it.

    stet prove          # proves the rules
    stet test --scripts # runs the tests, and needs Chromium
    stet release        # writes the site to site/dist

## The rules

### A year

A game lasts five years, and you win it by winning three. You win a year by raining on the mountains, and you lose it if your days or your cards run out first. Each card takes a day, and the mountains need a card too.

Rain can fall on the coast, or on or beside real land that you've watered. The mountains are in reach once you've watered real land in the last row. A move that the rules refuse costs nothing.

A card's number is its drops of rain. A real lake keeps one drop, a forest a third and a town half, rounded up. The rest rises again as a weaker card, so a 1 is used up anywhere. A mirage takes the whole card and dissolves, and you can't rain there again.

The drought deepens as the game goes on. The five years have 16, 14, 13, 12 and 12 days, and their cards are dealt weaker by 0, 1, 2, 3 and 4 drops, but never below 2.

### The ink

There are three kinds of real land and three kinds of mirage, and each is drawn in its own pair of dyes. A wet edge shows one of the tile's true dyes, so one wet edge rules out some kinds, and two leave only the truth. Unless it was a town last year, nothing else gives a tile away until rain on it or the year's end reveals it.

The coast begins with two wet edges on each tile, and all other tiles are drawn dry. Each rain wets one more edge of every neighboring tile, up to two, so you can rain on the same land twice to read what's beside it. No edge dries within a year.

### The Dry

The Dry keeps the map drawn three rows ahead of you, as far as the mountains, and it moves on to a new trick each year. It can't change a tile that it has drawn, and it can't see your cards or winds.

It always leaves a route of real tiles from the coast to the north, and shows it when the year ends. Someone who knew that route would have enough rain and days to win any year. You may not have enough to find it by ink alone, so a year can come down to a guess.

### Towns

A real town has three pots, and each drop that it keeps fills one. Full pots are your score.

A real town that gets any rain is there next year, under a green flag. One that gets none is skipped, and returns for a year as a mirage, in the same place and under a torn flag. A town of last year's that the map never reaches counts as skipped, whichever flag it had.

A win sends a **river** down from the mountains, with every drop that's left in your hand. It fills the empty pots of the real towns that had rain this year, a drop to a pot, from north to south and then from west to east. What's left goes to the sea. The river wets no ink, earns no wind and saves no skipped town.

A town that ends a year with full pots, won or lost, has a **well** for the next. Your first rain there takes no day, even on your last. The card plays as usual, and then a 4 joins the right end of your hand, unless it would be a seventh card. The pots begin each year empty, so you must fill them again to keep the well. The Dry draws the same map with wells or without.

### Winds

You begin each year with a fog, and rain that fills a town's third pot earns another wind for that year. A wind is played once, and uses no day, card or well.

- A **fog** wets one more edge of every tile in reach that hasn't had rain.
- A **gale** lets your next rain reach one step further, to a tile or to the mountains.
- A **sea breeze** adds a drop to every card in your hand, up to 9.

A wind that would change nothing is refused, and you keep it.

### The sign

Until the mountains are in reach or the year ends, a sign on them says something like "At least 7 rains away". It counts a rain for each tile, drawn or not, on the shortest way north from where you can rain now, and one for the mountains. That way avoids only the mirages that you can already tell, so the figure gives nothing away, and it may be too low or go up. You can't arrive in fewer rains unless you play another gale.

## Using the page

Pick a card and click a tile, or the mountains. On a touch screen, tap a tile once to look and again to rain. A double click counts as one, a tile ignores more rain until its downpour has stopped, and a press on a dissolving mirage only dismisses it.

On a keyboard, the arrows move the ring and C picks the next card. Enter rains where the ring is, once an arrow, Tab or a click has given the map the focus. From the mountains, Up stays there and Down returns to the tile in the lens.

The lens forecasts what your card would do where the ring is. If your only card is a 1, or else if it's your last day, it warns that rain on a tile would lose the year, unless the tile has an unused well. **Before the last day, a last card above 1 gets no warning over a known mirage,** beyond "gone for good", though playing it there loses the year. The sign turns red when its figure is more than your days, but the year goes on.

The whole map fits in the window, and holds still through a year, though an arrow brings it back if you've scrolled it away. A phone shows it together with the lens, your days, your hand and your winds, from 360 by 640 upright, and from 640 by 360 to 932 by 430 on its side. A screen reader is told each tile's ink, pots, flag and well, and whether rain can fall there.

### Saved games

The game is saved in the browser after every move, so a reload before your very first move deals a new continent. A tab that has missed another's moves catches up when you next play in it, and that play isn't made. **A save that can't be read gives way to a new continent without a word.** A saved move that the rules refuse is left out, which is checked each time that the game is loaded.

A game that was saved before the drought was added keeps its old rules to its end. It has 16 days and unweakened cards each year, and no river or wells. Every new game has today's rules.

## What is proved, and what is only tested

**Everything under "The rules" is proved** for every continent and every way of playing, and so is an old game's keeping its old rules. The exceptions are these details, which are only tested:

- The proofs say that real land gives back a weaker card and that no drop is lost, but not how much each kind of land keeps.
- They say how many edges get wet and that one edge rules something out, but not which edge gets wet or which kinds it rules out.
- They say what each wind does, but not how far a gale's extra step reaches, which wind a town sends, or that a year begins with a fog. Nor do they say in full that a wind is refused just when it would change nothing.
- They say that the Dry moves on to its next trick, but not what each trick does, or that it keeps the earlier ones.
- They cover each year's score, but not adding up the years or naming the winner.
- They cover the pots that the river reports for each town, but not that it lists just the towns it filled, in order.
- They cover the deal in later years, but not a new game's very first hand.

The proofs say nothing of a move that panics or never finishes, and only the sign's count is proved never to panic. Your deal and the Dry's luck both come from the game's seed, and it isn't proved that they're unrelated.

**All that the page draws, says and saves is only tested,** and so are its controls. That takes in the flags, the lens, the sign's lettering and telling an old save from a new one. The compiler does stop the views from reading what a tile really is, or trying moves on a copy of the game. The tests have these limits:

- The page has only been tried in Chromium, with emulated touch and no real screen reader.
- A mirage is compared with real land by a fixed list of attributes, on six pairs of first-year tiles. The colors that the browser paints are checked only on the opening map.
- The map is seen to hold still in 240 windows, with moves played in 24 of them. Phones are tried in some thirty sizes, in one font.
- Saves are held to the recorded maps, hands and scores of a hundred games under each set of rules, and two real old saves are opened.
- The game's balance rests on one simple player. It wins over 65 of 100 sample years if it reads the ink, and under 40 if it doesn't.
- The animations were checked by eye. A test runs the sounds, but nobody has listened to them.

## The code

| In site/ | What it holds |
|-|-|
| src/rules/ | The game and its claims, with no vars or views. season.stet has a year's moves, and season/ has their longer claims and proofs |
| src/play.stet | The game in progress |
| src/ring.stet, keys.stet, pointer.stet, sound.stet | The controls and the sounds |
| src/words/ | What the page says, by subject |
| src/views/, src/art/ | The map and the notes beside it, and their felt-tip drawings |
| layout.css | Where each part goes, in every size of window |
| src/games.tests, helpers.tests | The games that tests start from, and how they open and play the page |
| test/ | Scripts for what only a real browser shows |

A saved game is an edition of the rules, a seed and a list of moves, so changing the rules, the deal or the Dry's odds would change games that are under way. rules/diary.tests then fails. Don't record new answers there. Add an edition in rules/drought.stet, and keep the old rules for old saves. A build from before the drought drops the edition when it saves, so a new game that's played in one goes back to the old rules.

The page uses Stet's look, icons, dialog and shortcuts. It leaves out data_table, since the ink chart is a fixed legend of six entries and not rows of data. It leaves out tooltips and zoomable, since the whole map is in view and the lens shows a tile large without covering its neighbors. It leaves out toasts, since the last move's news should stay until the next.
