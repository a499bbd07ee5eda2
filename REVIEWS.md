# Reviews

## 2027-01-08, at 07cae25

No bug found.

### What I tried

All of it was on the built page, in Chromium. Touch was emulated, and I had no screen reader or sound.

- **Whole games against a separate model of the README's rules:** continents 1 to 90, 18 of them as old saves, for some 6,600 moves. Before each move it compared the hand, days, winds, reach, wet edges, flags, wells and the sign, and then the lens's forecast. At each year's end it checked the ink against the truth, the route, the score and the count of skipped towns and wells. Each game was then reloaded. Nothing differed.
- **Saving:** two tabs on one game, "New game" over one under way, storage that's full or blocked (the page warns, and plays on), a save cut short, moves that the rules refuse, and the largest seed.
- **Controls:** mouse, keys and touch, Enter twice and held, keys behind the help, and rain on the mountains from too far.
- **Screens:** 320 by 568 up to 1280 by 800, upright and sideways, dark mode and forced colors.
- **The proofs:** four slips planted in a scratch copy all passed `stet prove`. They refused every fog and gale, dealt year 1 a single 2, never let one wet edge rule out real land, and had the river list towns where it filled nothing. The program does none of these. README.md now says where each of those proofs stops.

### For the owner to decide

None of these is counted as a bug, but each can cost a player something. "The way north" is 3A1 2B1 1B2 5C3 3B3 1C2 6D3 3D4 1E5 8D5 7C6 4D7 3C8 2C9 7D9 on continent 1, where 3A1 is the 3 on A1.

1. **Enter ignores a mouse that's on the mountains.** Click through the way north, rest the mouse on "Rain here to win", and press Enter. It rains on D9, which still has the ring, and the year is lost on its last day. The lens said only "Your 4 would rise as a 2." README.md said that Enter rains "where the arrows and the mouse have led", and now says that the mouse leads it only to tiles. Should the mouse aim at the mountains too, or the lens warn of a last day as it does of a last 1?
2. **One move in a build from before the drought rewrites a new game,** as README.md warns. Win year 1 by the way north, play 7B1 5B2 in year 2, and then play a fog in a tab that runs 207f683. In today's build, 18 pots have become 14, the hand 2 4 2 6 3 4 is 3 5 3 7 4, and the drought is gone for good. The player isn't told. It matters only after a rollback, or in a tab that's been open since then.
3. **A year that's lost early costs towns that the player never saw.** On continent 2, fill the towns at F8 and F9 in year 1, and stay on the coast in year 2. Both are listed as skipped, and lose their wells, though the Dry drew only four rows. README.md gives this rule, but "How to play" doesn't.
4. **A save that can't be read gives way to a new continent without a word.** Its text is kept under "game.unread", which the page never offers back. Moves that the rules refuse are also left out silently. I saw both only with saves that I had damaged by hand.
5. **A small phone on its side hides the lens.** At 667 by 375, a first tap on D1 shows no verdict or forecast, since the lens is below the map and behind the hand. README.md promises this view only for upright phones.
