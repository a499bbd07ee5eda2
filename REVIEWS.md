# Reviews

## 2027-01-08, at 07cae25

No bug found.

### What I tried

All of it was on the built page, in Chromium. Touch was emulated, and I had no screen reader or sound.

- **Whole games against a separate model of the README's rules:** continents 1 to 90, 18 of them as old saves, for some 6,600 moves. Before each move it compared the hand, days, winds, reach, wet edges, flags, wells and the sign, and then the lens's forecast. At each year's end it checked the ink against the truth, the route, the score and the count of skipped towns and wells. Each game was then reloaded. Nothing differed.
- **Saving:** two tabs on one game, "New game" over one under way, storage that's full or blocked (the page warns, and plays on), a save cut short, moves that the rules refuse, and the largest seed.
- **Controls:** mouse, keys and touch, Enter twice and held, keys behind the help, and rain on the mountains from too far.
- **Screens:** 320 by 568 up to 1280 by 800, upright and sideways, dark mode and forced colors.
- **The proofs:** four slips planted in a scratch copy all passed `stet prove`. They refused every fog and gale, dealt year 1 a single 2, never let one wet edge rule out real land, and had the river list towns where it filled nothing. The program does none of these. README.md now says where each of those proofs stops.

### For the owner to decide

None of these is counted as a bug, but each can cost a player something. "The way north" is 3A1 2B1 1B2 5C3 3B3 1C2 6D3 3D4 1E5 8D5 7C6 4D7 3C8 2C9 7D9 on continent 1, where 3A1 is the 3 on A1.

1. **Enter ignores a mouse that's on the mountains.** Click through the way north, rest the mouse on "Rain here to win", and press Enter. It rains on D9, which still has the ring, and the year is lost on its last day. The lens said only "Your 4 would rise as a 2." README.md said that Enter rains "where the arrows and the mouse have led", and now says that the mouse leads it only to tiles. Should the mouse aim at the mountains too, or the lens warn of a last day as it does of a last 1?
2. **One move in a build from before the drought rewrites a new game,** as README.md warns. Win year 1 by the way north, play 7B1 5B2 in year 2, and then play a fog in a tab that runs 207f683. In today's build, 18 pots have become 14, the hand 2 4 2 6 3 4 is 3 5 3 7 4, and the drought is gone for good. The player isn't told. It matters only after a rollback, or in a tab that's been open since then.
3. **A year that's lost early costs towns that the player never saw.** On continent 2, fill the towns at F8 and F9 in year 1, and stay on the coast in year 2. Both are listed as skipped, and lose their wells, though the Dry drew only four rows. README.md gives this rule, but "How to play" doesn't.
4. **A save that can't be read gives way to a new continent without a word.** Its text is kept under "game.unread", which the page never offers back. Moves that the rules refuse are also left out silently. I saw both only with saves that I had damaged by hand.
5. **A small phone on its side hides the lens.** At 667 by 375, a first tap on D1 shows no verdict or forecast, since the lens is below the map and behind the hand. README.md promises this view only for upright phones.

## 2027-01-08, at 982d6ff

One bug found.

### The bug

**The map jumps under the pointer, so a click can rain on a mirage while the lens shows a real town.**

- **Input:** in a window of 1024 by 700, on continent 1, play the way north that's given above, rain on the mountains, and begin year 2. Play 5D1 7C2, and pick a 6. Move the mouse onto D3, 10 pixels right of its middle and 17 below, which is (509, 425) here. Click without moving it.
- **The right answer:** the 6 falls on D3. That's the tile that the player pointed at, it has the ring, and the lens says "You watered this town last year, so it's real." The hand becomes 2 4 4 3 6 4, with 12 days and a second fog, as it does at 1280 by 720.
- **What it did:** the whole map moved up 10 pixels as the mouse arrived, and the ring and the lens stayed on D3. The click rained on D2, a skipped town: "Maranad waited for you, and you never came. Your 6 is gone for good." That left 2 4 4 6 and 11 days.
- **By touch,** README.md says "tap once to look and again to rain". Four taps on that same point looked at D3, D2, D3 and D2, with the map jumping each time, and none rained.
- **How far it goes:** about a fifth of D3 ends up as another tile, and a mouse that moves there shakes the map with every pixel. B2 makes the map jump too, after 7B1 with the 5 chosen. Both have wells. In the game above, the map moved in windows from 1021 to 1120 wide and 640 to 760 high, which takes in a small tablet on its side. It didn't at 1020 wide or less, 1140 or more, or 768 high or more. The font was Liberation Serif, and another may shift those sizes.

### What I tried

I looked where the last review didn't, on the built page and the released one, in Chromium. Touch was emulated, and I had no screen reader or sound. Apart from the bug and the cases below, all of it held.

- **Layout through whole games,** at 23 sizes from 360 by 640 to 2560 by 1300, pointing at every tile in reach before each move, to see whether the map moved. At 11 of them I also checked that the lens's words weren't cut off or covered, and at two phone sizes with wider fonts. A phone of 844 by 390 on its side has its hand below the screen, much as in case 5 above.
- **Saves made by older builds:** 232 from 333bea1 and fb4eaeb, taken all through 20 games, opened with the same tiles, hand, winds, days and score. So did 114 of the released site's own.
- **Fingers:** 468 first taps on tiles and the gaps between them, with four sizes of fingertip, and none rained. Also a long press, two fingers and a swipe.
- **Keys and mouse:** the focus after a wind and a new year, the order of Tab, keys behind "Leave this continent?", and the other mouse buttons.
- **The browser:** Back to a cached page after another tab had played, storage that fills up and is then freed with two tabs open, and reduced motion. On a processor slowed six times, a move in year 5 took a third of a second.

### For the owner to decide

The five cases above are still open, and these two are new. Neither is counted as a bug.

6. **An upright phone shows no winds on its first screen.** At 360 by 640, 390 by 750 and 412 by 800, "Your winds" starts just below the screen's edge, and nothing hints that it's there. A new player may never find the fog. After a reload, "a gale is blowing" is said only down there too. Should winds show beside the hand?
7. **A screen reader isn't told a town's pots, or which tiles are in reach.** After the way north, B2 has one full pot and D3 has three, and each is just "town, watered". After 8D1, D2 is in reach and E2 isn't, and neither label says so. The lens's forecast helps, but isn't announced as the arrows move. Should the labels say more?
