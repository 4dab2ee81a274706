# Reviews

## 2027-01-09, at fad0b56: no bug found

I played the release build in Chromium by mouse, keyboard and emulated touch. No other browser or real phone was tried, and I didn't listen to the chimes.

### What I tried

- **The rules, proved ones included.** Some 1,800 random moves, hints, steps, reloads and restarts, with 282 strikes and 106 wins, on village, daily and surprise streets. After each, the ornaments, hedges, green households, tally, scene number, number of rings in the gossip and saved result matched a separate model of the rules.
- **Striking out:** the only move while its trades ran, two moves in a row, a hedge's move that later ones depend on, and move 1 of 1,000 (0.2 s). Put it back in the middle of a drag, and after dialogs and steps.
- **Double clicks and taps.** On a phone a strike can scroll Start over, or another Strike out, under the finger. The second tap was ignored both times.
- **Storage:** full, blocked, a game that's cut short or has an impossible move, a bad result among good ones, the 30th and 31st games, and a worse win in a tab that was frozen while another won. No best result got worse.
- **Links:** the years 0000 and 9999, leap days, lots 0, 999999 and 1000000, escapes, and the browser's Back. `#lot-042` and `#lot-+42` open lot 42. The slowest of 248 surprise streets opened in 0.16 s.
- **Phones.** All fifteen streets fit at 390 by 664 and 844 by 390, with icons of at least 14.8 pixels and no number over one.

### For the owner to decide

README.md allows each of these, but each could cost a player something.

1. **Striking out a hedge's move can take the rest of the game with it.** On street 4, move the hedge four times, to win with bronze, and strike out move 1. The other three moves go too, since each began where the last ended, and the game is forgotten. The page says so, and Put it back restores them until the next move or reload. Should a later move take the hedge from wherever it stands by then?
2. **A step in an old tab replaces a longer game.** Make a move on street 14, and four more in a second tab. Close that tab, and press Back in the first. Only the one-move game is kept, with no warning.
3. **Only the last strike can be put back.** After the ticket's three moves on street 13, strike out move 3 and then move 2. Put it back restores move 2, and move 3 is gone. That's as the ticket asks, but a player who's looking for the wasted move has to put each one back before trying the next.
4. **With storage full, Put it back doesn't outlast a reload.** Strike out move 2 of that game, let storage fill, and put it back. The page shows the silver win and no warning, but a reload opens the shorter game. The best result is safe.
5. **Icons are under 14 pixels on some other screens.** On street 14 the smallest is 13.6 at 360 by 640, 11.4 at 375 by 553, 12.8 at 667 by 375 and 13.0 at 1024 by 768. At 568 by 320 the buttons are below the first screen.

## 2027-01-09, at b0f7893: one small bug

This review looked where the one above didn't. I played the release build in Chromium, by mouse, keyboard, and emulated touch and pen. No other browser, real phone or screen reader was tried.

### The bug

**A double click on a street in the map makes a move there if its second press slips, and that wipes the kept game's later moves.**

1. With nothing saved, open street 14 at 1280 by 800. Swap the gazing ball and the flamingo, and then the windmill and the stone cat, letting the trades end. Press Undo twice. It's scene 1 of 4.
2. Go to street 1, and open Streets.
3. Double-click street 14's sign at (634, 498), with 100 ms between the clicks. Let the pointer slide 10 pixels to the right while the button is down the second time.

**The right answer** is street 14 at scene 1 of 4, with both moves there to redo. The player only chose a street, and README.md says that one "opens at the scene where it was left, with its later scenes". That's what the same double click gives if it slides 7 pixels or less, and README.md counts a press that slides as a tap like any other.

**What it did:** the street opened and a move was made: "You raised a hedge between Mr. Chen and Mr. Jones." That one move replaced the kept game, with no warning. Undo, Redo and a reload didn't bring the two swaps back.

It happened with slides of 9, 12 and 20 pixels, and with 80 and 200 ms between the clicks. A double tap did it too, at 390 by 664 with the sign scrolled to (195, 334) and a slide of 9 or 12 pixels. It takes a spare hedge, and a bare fence under the pointer. At 1280 by 800, part of the sign lies over one for each of streets 3, 5, 9, 12, 14 and 15. Moves are lost only if the game was left before its last move, and otherwise it gains one that nobody meant.

### What else I tried

- **Hints and words.** I made 911 moves on village, daily and surprise streets, with a hint before each. A separate model agreed with every hint's move and count, including 30 that said to undo. It also agreed with the arrows, the marks in the rankings, each garden's description for a screen reader, and the gossip's trades and new envy. A hint that searched street 15 in vain, with three hedges up, took 0.2 s.
- **Phones, away from the solutions.** In the 3,000 or so scenes of those games, the buttons stayed on the first screen, at 390 by 664 or 844 by 390. Only street 11's name is cut short.
- **Made-up streets.** Every day from 2027 to October 2033 opened, and so did 5,000 lots. The slowest took 1.3 s on a busy machine.
- **Pointers:** a second finger during a drag, a resting thumb, a long press, dragging while zoomed in, turning the phone in a drag, both mouse buttons at once, and a release that never comes. Double taps that don't slip were ignored, even over Start over.
- **Keys:** shortcuts with Ctrl, Alt, Meta and Shift, or with a dialog open, and where the focus goes when a button is disabled or a win comes behind a dialog.
- **The browser:** leaving during the trades and coming back after another tab has won, dark mode, forced colors, and a window of 320 by 200. I logged the chimes' notes, and steps, Put it back and Sound off play none.

### For the owner to decide

None of these breaks a rule in README.md, but each could cost a player something. The five above still stand.

1. **Start over can't be taken back.** Make three moves on street 14, strike out the last, and press R. That one key forgets the game and takes away Put it back, and it asks nothing first.
2. **One Enter too many on Forward leaves the street.** In the ticket's case 3, strike out move 1 of the silver win, press Undo, and go Forward by Enter. The fourth press reaches the win, which moves the focus to Next street, and the fifth opens street 9. Back on street 8, Put it back is gone.
3. **On a phone, a swipe down to the gossip is a swap if it starts on an ornament.** After step 1 above, at 390 by 664, swipe 200 pixels up from Ms. Abara's duck. That's a move, so the later scenes are gone for good.
4. **Won surprises push out an unfinished game.** Make a move on street 14, and win lots 1 to 30. Street 14 starts afresh, to keep 30 finished games that the map never shows. Should a won game go first?
5. **An unfinished street of the day leaves the map at midnight.** Its game is still kept, but only its link leads back to it.
