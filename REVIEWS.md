# Reviews

## 2027-01-09, at fad0b56: no bug found

I played the release build in Chromium by mouse, keyboard and emulated touch. No other browser or real phone was tried, and I didn't listen to the chimes.

### What I tried

- **The rules, proved ones included.** Some 1,800 random moves, hints, steps, reloads and restarts, with 282 strikes and 106 wins, on village, daily and surprise streets. After each, the ornaments, hedges, green households, tally, scene number, number of rings in the gossip and saved result matched a separate model of the rules.
- **Striking out:** the only move while its trades ran, two moves in a row, a hedge's move that later ones depend on, and move 1 of 1,000 (0.2 s). Put it back in the middle of a drag, and after dialogs and steps.
- **Double clicks and taps.** On a phone a strike can scroll Start over, or another Strike out, under the finger. The second tap was ignored both times.
- **Storage:** full, blocked, a game that's cut short or has an impossible move, a bad result among good ones, the 30th and 31st games, and a worse win in a tab that was frozen while another won. No best result got worse.
- **Links:** the years 0000 and 9999, leap days, lots 0, 999999 and 1000000, escapes, and the browser's Back. `#lot-042` and `#lot-+42` open lot 42. The slowest of 248 surprise streets opened in 0.16 s.
- **Phones.** All fifteen streets fit at 390 by 664 and 844 by 390, with icons of at least 14.8 pixels and no number over one.

### For the owner to decide

README.md allows each of these, but each could cost a player something.

1. **Striking out a hedge's move can take the rest of the game with it.** On street 4, move the hedge four times, to win with bronze, and strike out move 1. The other three moves go too, since each began where the last ended, and the game is forgotten. The page says so, and Put it back restores them until the next move or reload. Should a later move take the hedge from wherever it stands by then?
2. **A step in an old tab replaces a longer game.** Make a move on street 14, and four more in a second tab. Close that tab, and press Back in the first. Only the one-move game is kept, with no warning.
3. **Only the last strike can be put back.** After the ticket's three moves on street 13, strike out move 3 and then move 2. Put it back restores move 2, and move 3 is gone. That's as the ticket asks, but a player who's looking for the wasted move has to put each one back before trying the next.
4. **With storage full, Put it back doesn't outlast a reload.** Strike out move 2 of that game, let storage fill, and put it back. The page shows the silver win and no warning, but a reload opens the shorter game. The best result is safe.
5. **Icons are under 14 pixels on some other screens.** On street 14 the smallest is 13.6 at 360 by 640, 11.4 at 375 by 553, 12.8 at 667 by 375 and 13.0 at 1024 by 768. At 568 by 320 the buttons are below the first screen.
