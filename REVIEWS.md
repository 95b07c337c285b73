# Reviews

## 2027-01-08, of 5e08dc0

One small bug, and five things for the owner to decide. No figure was wrong, and nothing panicked.

### What I tried

All of it was on the built page, in Chromium.

- 36 random games and 16 whole migrations, with about 1,700 holds, taps, interruptions, skips and presses of B, and reloads between days. The census, forecasts, tallies, costs and best scores all matched a separate model, which tests each line of the trail against the gaps' walls.
- Two windows, storage that's denied, odd links, Enter held down, double clicks, keys while the help is open, and ten screen sizes from 320 by 570 up.
- All 300 ants of The Long Night in one bridge, and then one sent back. The page's longest pause, there or on opening a finished migration, was under half a second.
- The model found no second peak in the forecast after well-sized bridges, on the six branches and 25 wild ones. That agrees with README.md.

I didn't listen to the sound, or try a real phone or another browser.

### Bug

1. **After the last gap, Space presses a button that was only clicked.**
   - Input: on First Crack, click Start over, press S, and press Space while the colony forages.
   - Right answer: nothing happens, and the results come at dusk. README.md says that Space presses such a button "if you reached that button by Tab", and that after a click it acts "as it does from anywhere else". That's so while there's a gap left.
   - What it did: it started over, and the results were never shown. On day 1 of migration 7 it jumped to day 2, without the dusk report. Nothing that's saved is lost.
   - Likewise, click Mute during the foraging or at the results, and Space turns the sound back on. Or build 19, press the mouse on "Send one back" and slide off it, and Space then leaves 18.

### For the owner to decide

I saw each of these. The rules allow them, but they could hurt a player. The worst is first.

1. **A window that was left open wipes out another migration.** Leave migration 7 open at day 2. In a second window, play four days of migration 3, and close it. Finish day 2 in the first. Migration 3's four days are gone without a word, and its link opens at day 1. Only one migration is kept, but "no day is lost" is proved only where both have the same number. Should it ask first?
2. **One stray touch can throw a migration away.** At 390 by 844, "New migration" appears at dusk just where "Skip this gap" was. On day 4 of migration 7, I touched Skip four times, and the same spot once more at dusk. All four days were replaced, and can't be got back. Should that button and "Back to day 1" ask first, before the last dusk?
3. **A double click on "Finish it here" also skips the next gap,** since the button turns into "Skip this gap". That ends the offer to send one back too. On day 1 of migration 7, I skipped two gaps, interrupted a hold at 5 ants and double-clicked. The day was saved as 0, 0, 5, 0, and can't be replayed without going back to day 1. Should the second click count?
4. **A day can be played and then thrown away, with an untrue reason.** End day 1 of migration 7 with a bridge, open a second window at day 2, and press B in the first. Play all of day 2 in the second. It goes back to that dawn, and says "That day had already counted in another window", though day 2 hadn't. And if the other window has gone back to day 1 and played it differently, finishing day 5 gets the same words, day 2 and no results. Should it say so sooner, and say what happened?
5. **Sending one back can leave a star that the results don't show.** This is README.md's open question. On First Crack, build 17 and press B: the results have two stars, and the tab has three.
