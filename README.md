# The Rain and the Dry

A game for one, in HTML and SVG. You are the monsoon, raining your way north across a map that the Dry draws ahead of you in black felt-tip. Some of its lakes, forests and towns are mirages, and wet ink gives them away.

It's written in Stet, whose pages are experimental. It has only been tried in Chromium.

    stet run --watch    # serves it at http://127.0.0.1:8080, with Node 22.15 or later
    stet prove
    stet test --scripts # needs Chromium
    stet release        # writes the site to site/dist

## How to play

Pick a card, and click a tile on the coast, or on or beside land that you've watered. On a touch screen, tap once to look and again to rain. A tile ignores more rain until its downpour has stopped. A click or tap on a looming mirage only dismisses it, and a double click counts as one.

The keys are the arrows, C for the next card, and Enter, which rains once an arrow, Tab or a click has given the map the focus. It rains where the blue ring is, which the mouse and the arrows lead to a tile or to the mountains. While the mountains have the ring, the forecast is theirs, Up stays there, and Down goes back to the tile in the lens.

The whole map fits in any window, and holds still through a year. Notes beside it scroll past it. A phone, upright or on its side, shows the map, the lens, your days, your hand and your winds together, and says further down what each wind does.

A screen reader hears each tile's ink, how many of a watered town's pots are full, and "in reach" or "out of reach". A dissolved mirage is out of reach, as is every tile once the year is over.

- **Rain on the mountains before the days run out.** Each card takes a day. The mountains need a card too, so you lose the year if your hand runs out, even with them in reach. On your last day, the lens warns that rain on a tile would lose the year, unless it has a full well. A game is five years, and three of them win it. The Dry learns a trick each year.
- **Real land gives rain back.** A lake keeps one drop, a forest a third and a town half, rounded up. The rest rises as a weaker card, so a 1 is used up anywhere. A mirage takes everything. When your only card is a 1, the lens warns that it would lose the year, and that's its only warning even on the last day. Before the last day, a last card above 1 gets no warning over a known mirage, beyond "gone for good", though playing it there loses the year.
- **Read the ink.** Each of the six kinds of tile has its own pair of dyes. A downpour wets one more edge of each neighbor, up to two, and each wet edge shows one dye. The lens checks them against the chart. To wet a second edge, you can rain on the same land again.
- **A sign on the mountains counts the rains to go,** as in "At least 7 rains away". It counts one for each tile that you'd still have to water on the shortest way north, one for each row that isn't drawn, and one for the mountains. The way starts wherever you can rain now, so a gale that's blowing counts, though your cards, unplayed winds and wells don't. It goes round the mirages that the lens would call mirages, and through any tile that may still be real, so the sign gives nothing away. The figure may therefore be too low, and may go up. Unless you play another gale, you never arrive in fewer rains. When it's more than your days, the sign is red and says so, and the year goes on. It gives way to "Rain here to win", and is gone once the year is over. Old games have it too.
- **A year may come down to a guess.** There's always a real route, but not always the days or the water to find it by ink alone.
- **Towns remember.** A real town that gets any rain is there next year, under a green flag. One that gets none returns for a year as a mirage, with the same name, under a torn flag. A town that the map never reaches counts as skipped, even if it was under a green flag or already a mirage. The page lists those names, and the lens calls each a mirage, though you may still rain on it.
- **The drought deepens.** The five years have 16, 14, 13, 12 and 12 days. Every card that's dealt is weaker by 0, 1, 2, 3 and 4 drops in turn, but never below 2.
- **A win sends a river.** When you rain on the mountains, every drop in your hand runs down to the empty pots of the real towns that had rain this year, a drop to a pot. It fills each town before the next, from north to south and from west to east within a row, and what's left goes to the sea. Those pots score. The river sends no wind and saves no skipped town, and a lost year has none.
- **Full towns dig wells.** A real town that ends a year with three full pots, won or lost, has a well for the next. Your first rain there takes no day, even on your last. The card plays as usual, and then a new 4 joins the right end of your hand, unless it would be a seventh card. So a last 1 is safe there. Winds use no wells. The pots start empty, and must be filled again to keep the well.
- **Winds are free to play.** You start each year with a fog, and filling a town's three pots earns a fog, a gale or a sea breeze for that year.

The game is saved in the browser after every move, so a reload before your very first move deals a new continent. A tab that has missed another's moves catches up when you next play in it, and that play isn't made. A save that can't be read gives way to a new continent without a word.

A game that was saved before the drought came plays on to its end as it began: 16 days and a full hand each year, with no river and no wells. Every game begun since has all three, even by "New game" or "Play again" from an old one.

## The rules that it keeps

These are proved of the rules in site/src/rules, apart from the gaps that they name. The proofs don't cover a move that panics or never finishes, or anything that the page draws or says.

### The ink

- **Ink never lies.** A wet edge shows one of the tile's true dyes, and what you can see never rules out the truth. One wet edge rules out some kind of tile, and two leave only the truth. Which kinds one edge rules out is only tested.
- **Water wets the ink, and it stays wet.** A year opens with two wet edges on each coast tile, and every other tile is laid dry. A downpour wets one more edge of each neighbor, up to two, and of no other tile. No edge dries within a year.
- **Nothing else on a tile gives it away.** Only rain or the year's end reveals a tile. Until then, a mirage and real land look the same if they have the same drawing, wet edges, flag and well. Whether rain is refused depends only on what you can see. The route and the list of real towns are held back until the year ends.

### The Dry

- **It always leaves a real route north.** A chain of real, touching tiles runs from the coast to the last row laid, however many towns you skipped. The map is always drawn three rows ahead of you, or up to the mountains.
- **It can't change a laid tile.** No move within a year changes a tile's drawing, its dyes or what it really is.
- **It can't see your hand.** It lays a year's first rows the same against any hand. The same card on the same tile, or the same wind, leads to the same map whatever else you hold. Your deal and the Dry's luck both come from the game's seed, and it isn't proved that they're unrelated.
- **It takes no notice of wells.** It lays the same map with them or without.
- **It moves on to its next trick each year.** What each trick does is only tested.

### Rain and winds

- **Rain on real land rises as a weaker card,** unless it was a 1, and rain on a mirage never does. What doesn't rise stays on the tile, and your other cards stay as they were, though a well may add one. A card above 1 is never lost to a tile that two wet edges show to be real.
- **Only real land leads north.** Rain can fall only on the coast, or on or beside real land that you've watered, and never on a mirage that has dissolved. The mountains are in reach just when you've watered real land in the last row. A gale adds one step to your reach, for tiles and mountains alike.
- **Only rain on the mountains wins a year.** Otherwise the year goes on until you run out of cards or days.
- **Each wind does what its card says,** uses up that one wind, and takes no day. Fog leaves alone the tiles that have had rain.
- **Rain that these rules allow is never refused,** and a move that's refused changes nothing. That you can play any wind that you hold, unless it would change nothing, is only tested.

### The sign

- **Its figure is never too high.** Unless you play another gale, you can't win the year in fewer rains, counting the one on the mountains.
- **It counts the shortest way north:** a rain for each tile, and one for the mountains. The way starts where you can rain now, and goes round the mirages that you can tell.
- **It gives nothing away.** Two maps that look the same have the same figure, wherever their mirages really are.
- **There's a figure just while the year is on and the mountains are out of reach.** Working it out never panics.

### Towns

- **A real town that you skip is a mirage next year,** drawn as a town in the same place, once the map gets that far. One that you water is still real. A town of last year's that the map never reaches counts as skipped. A false town that was drawn this year is forgotten.
- **Last year's towns are never in doubt.** You can always tell that one you watered is real, and that one you skipped is a mirage.
- **Only real towns score,** with up to three pots each. Only they send a wind, as your rain fills the third pot. A finished year's score never changes. Adding up the years is only tested.
- **The river fills no more pots than you had drops.** It runs just when you win a year, and each drop fills one pot or goes to the sea. It fills only real towns that had rain, from north to south and then west to east, and passes none of their empty pots. It sends no wind, wets no ink and saves no skipped town. The pots that it reports for each town are right, but that it names just the towns it filled, in order, is only tested.
- **A well stands just where a real town ended last year full, and gives once a year at most.** The first rain there takes no day, and adds a 4 unless that would be a seventh card. All other rain takes a day and adds no card. No wind uses a well.

### The years

That a new game's very first hand is dealt by these rules is only tested.

- **Every year can be won** by someone who knows the route. They'd have enough rain and days, even in the worst drought, with no wells, and whatever became of last year's towns. Someone who doesn't know it may have to guess.
- **The drought takes just the days and drops that "How to play" above gives,** however the earlier years went.
- **A game keeps the rules that it began with.** An old one has 16 days each year, and never a weakened deal, a river or a well. Telling an old save from a new one is only tested.

### What isn't proved

The compiler keeps the map's tiles and route private to site/src/rules, so a view can't read what a tile really is. Nor can it find out by making moves on a copy of the game, which package.stet allows only in the rules and play.stet.

These are only tested:

- That the page draws a mirage just as it draws real land with the same ink, on the map and in the lens. The test compares a fixed list of attributes, on six pairs of first-year tiles.
- That each wet edge has its true dye's stain, line and mark, that the chart is right, and that each dye has the color that it's named for. A script checks in Chromium that the opening map is painted in the chart's colors.
- That the lens calls a tile real, or a mirage, just when its ink, rain or last year has shown that, and that its chart agrees. That its forecasts come true, including the warnings about a last 1 and a last day, and what a well would give, and that it heads a revealed lake or forest by what it is.
- That last year's towns fly the right flags, clear of the dyes' marks, and that a screen reader is told of them.
- That each tile's label gives a screen reader the full pots, flag and well that are drawn, and says that it's in reach just when rain can fall there. A mirage's label is among the attributes that are compared with real land's.
- That a well is drawn full or empty as it is, clear of the flag, pots and marks, and that a screen reader is told which.
- That the river is drawn between the tiles and round the towns that it filled, and what the year's end says of it, of the wells and of next year's days.
- That the sign's felt-tip spells its figure, that a screen reader hears the same, and that it's red just when the figure is more than your days. That the figure matches a slow count in which watered tiles are free, after every move of 120 games. That a click on it is a click on the mountains. That at 360 by 640 it can be read and covers no tile, and no wave crosses the words on the sea.
- What each of the Dry's tricks does, and that it keeps the earlier ones.
- Which edge faces the rain, how far two steps is, how much each kind of land keeps, which wind a town sends, and who wins the game.
- That a simple player that reads the ink wins over 65 of 100 sample years, and one that ignores it wins under 40, with the drought or without.
- That a press on a looming mirage only dismisses it, even if the mirage grows over it or goes while it's held, and that tiles it doesn't cover still take rain. A script checks in Chromium that a double press counts once, by mouse, finger and stylus.
- That pointing, the arrows, picking a card and playing a move never move or resize the map within a year. A script tries 240 windows in Chromium, and moves in 24 of them. An arrow does bring back a map that you've scrolled away.
- That on upright phones from 360 by 640 up, and sideways ones from 640 by 360 to 932 by 430, a first tap leaves the tile where it was, and the whole map in view with the lens, the days, the hand, each wind that's held and a gale that's blowing. Some thirty sizes are tried, in one font. That six cards fit, that a win leaves the river in view, and that a new year opens at the top.
- That Enter rains where the arrows and the mouse have led, and only once if it's held. That the ring shows whether that's a tile or the mountains, and that a visit to another tab doesn't change the aim.
- That a saved game opens as it was left. A hundred recorded games from before the drought, and a hundred with it, must keep their maps, hands and scores in all five years. The page must open two old saves on their scores, and play on from one by the old rules.
- That no control saves over a game that its tab hasn't shown.
- Saving, and the page's figures, lists and controls, by mouse, keys, touch and stylus.

Checked at run time: a saved move is played by the rules as it's loaded, and is left out if they refuse it. It isn't proved that the game never panics.

The animations were checked by eye. The sounds are run by a test, but nobody has listened to them.

## The code

| In site/src | |
|-|-|
| rules/ | The game, with its claims. It has no vars or views |
| play.stet, keys.stet, pointer.stet, sound.stet | The game in progress, its controls and its sounds |
| words.stet, story.stet, names.stet | What the page says |
| art/ | The felt-tip drawings, stains and lettering |
| views/ | The map and the panels beside it |

A saved game is an edition of the rules, a seed and a list of moves, so changing the rules, the deal or the Dry's odds would change games that are under way. rules/diary.tests then fails. Don't record new answers there: add an edition in rules/drought.stet, and keep the old rules for old saves. A build from before the drought drops the edition when it saves, so a new game that's played in one goes back to the old rules.

The page uses Stet's look, icons, dialog and shortcuts. It leaves out data_table, since the ink chart is a fixed legend of six entries and not rows of data. It leaves out tooltips and zoomable, since the whole map is in view and the lens shows a tile large without covering its neighbors. It leaves out toasts, since the last move's news should stay until the next.
