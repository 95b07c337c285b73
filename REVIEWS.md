# Reviews

## 2027-01-08, of 5e08dc0

One small bug, and five things for the owner to decide. No figure was wrong, and nothing panicked.

### What I tried

All of it was on the built page, in Chromium.

- 36 random games and 16 whole migrations, with about 1,700 holds, taps, interruptions, skips and presses of B, and reloads between days. The census, forecasts, tallies, costs and best scores all matched a separate model, which tests each line of the trail against the gaps' walls.
- Two windows, storage that's denied, odd links, Enter held down, double clicks, keys while the help is open, and ten screen sizes from 320 by 570 up.
- All 300 ants of The Long Night in one bridge, and then one sent back. The page's longest pause, there or on opening a finished migration, was under half a second.
- The model found no second peak in the forecast after well-sized bridges, on the six branches and 25 wild ones. That agrees with README.md.

I didn't listen to the sound, or try a real phone or another browser.

### Bug

1. **After the last gap, Space presses a button that was only clicked.**
   - Input: on First Crack, click Start over, press S, and press Space while the colony forages.
   - Right answer: nothing happens, and the results come at dusk. README.md says that Space presses such a button "if you reached that button by Tab", and that after a click it acts "as it does from anywhere else". That's so while there's a gap left.
   - What it did: it started over, and the results were never shown. On day 1 of migration 7 it jumped to day 2, without the dusk report. Nothing that's saved is lost.
   - Likewise, click Mute during the foraging or at the results, and Space turns the sound back on. Or build 19, press the mouse on "Send one back" and slide off it, and Space then leaves 18.

### For the owner to decide

I saw each of these. The rules allow them, but they could hurt a player. The worst is first.

1. **A window that was left open wipes out another migration.** Leave migration 7 open at day 2. In a second window, play four days of migration 3, and close it. Finish day 2 in the first. Migration 3's four days are gone without a word, and its link opens at day 1. Only one migration is kept, but "no day is lost" is proved only where both have the same number. Should it ask first?
2. **One stray touch can throw a migration away.** At 390 by 844, "New migration" appears at dusk just where "Skip this gap" was. On day 4 of migration 7, I touched Skip four times, and the same spot once more at dusk. All four days were replaced, and can't be got back. Should that button and "Back to day 1" ask first, before the last dusk?
3. **A double click on "Finish it here" also skips the next gap,** since the button turns into "Skip this gap". That ends the offer to send one back too. On day 1 of migration 7, I skipped two gaps, interrupted a hold at 5 ants and double-clicked. The day was saved as 0, 0, 5, 0, and can't be replayed without going back to day 1. Should the second click count?
4. **A day can be played and then thrown away, with an untrue reason.** End day 1 of migration 7 with a bridge, open a second window at day 2, and press B in the first. Play all of day 2 in the second. It goes back to that dawn, and says "That day had already counted in another window", though day 2 hadn't. And if the other window has gone back to day 1 and played it differently, finishing day 5 gets the same words, day 2 and no results. Should it say so sooner, and say what happened?
5. **Sending one back can leave a star that the results don't show.** This is README.md's open question. On First Crack, build 17 and press B: the results have two stars, and the tab has three.

## 2027-01-08, again, of dada3c2

Three bugs, in the sound, the picture and how stars are shown, and four more things for the owner to decide. Nothing panicked, and no saved day or star was lost. The code hasn't changed since the review above, so what that found still stands.

### What I tried

I looked where that review didn't. It was on the built page, in Chromium, apart from the search for a second peak, which called the rules directly.

- The sound, by measuring what the page sends to the speakers, with a finger and with a mouse.
- A reset of the browser's graphics, high contrast, reduced motion, a Russian and a German keyboard, and 17 window sizes, most of them short.
- Turning a phone during a hold, a second finger, a second mouse button, and opening the help during a hold or over dusk.
- Going offline, a worker that won't load, and storage that's full, damaged, or cleared during a migration. Play went on each time, and a full store brought a warning.
- A migration with every ant in a bridge every day, and 240 changes of tab in a row.
- Two gaps that README.md names. In about 2,800 arrivals, at 20 to 144 frames a second, no more than two ants came together, which sending one back can put right. And its example of a second peak is right, but I found none after milder mistakes. Those were skipped gaps, and bridges 1, 3 or 6 ants off on Switchback, False Economy and Lightning Scar, or 2 off on day 1 of twelve migrations.

The phone, the keyboards and high contrast were emulated. I didn't try a screen reader or another browser.

### Bugs

1. **On a touch screen, the first hold ends in a loud burst of all its notes at once.**
   - Input: open the page afresh on a phone, and touch nothing but "Hold to build", as the advice says to. Hold for 19 ants, and let go.
   - Right answer: the two notes of a release, at their usual volume. The browser allows no sound until the finger lifts, so the hold may be silent, but its notes shouldn't be saved up.
   - What it did: it was silent, and then played the 20 notes of the hold together with the release. The peak was 0.59 of full scale, against 0.14 for the same bridge after one earlier tap, and 0.13 with a mouse. With 30 ants it was 1.22, which is more than the output can carry.
2. **After the browser resets its graphics, no ant is drawn until the page is reloaded.**
   - Input: open First Crack in a Chromium that draws canvases on the GPU, and have it lose its GPU process, as it may when a driver resets or a phone is short of memory. I used the DevTools command `Browser.crashGpuProcess`, on SwiftShader. The canvas got `contextlost`, and then `contextrestored`.
   - Right answer: the picture comes back, at the latest on starting over. The game is about watching the ants.
   - What it did: the ants, the branch, the fig and the forest vanished, and whatever moved left a smear. Start over, or another tab, brought back a plain brown branch, but no ants and no bridges. The figures went on working, and nothing said to reload, which would lose the game in progress.
3. **In high contrast, every result shows three stars.**
   - Input: turn on forced colors, as Windows' contrast themes do. On First Crack, press S and wait for dusk.
   - Right answer: no stars, for 0%, since README.md gives the first at 50%.
   - What it did: it showed "A lean day" beside three solid stars, and three on each tab that had never been played. With 10 ants, for one star, earned and unearned stars were the same color too. The label for a screen reader is right.

### For the owner to decide

I saw each of these. The worst is first.

1. **Another window's results can be shown as yours, without a word.** Open day 5 of migration 7 in two windows, and skip the whole day in one. In the other, build 10 and 10, and skip the rest. It goes straight to final results whose day 5 left no ants behind, which are the first window's. README.md says that those days stand, but the advice that explains it on days 1 to 4 isn't shown. Should it say so here too?
2. **In a short window, the hold button is out of sight.** At 800 by 560 the page opens with none of it showing, below a large empty chart, and at 800 by 600 with just its top third. Start over, Mute and the help have scrolled off the top as well. Scrolling or Space reaches it, and at 801 by 600 everything fits. Should the chart give way?
3. **A linked migration is forgotten if you look at another tab on day 1.** With migration 3 saved, follow a link to 7, choose First Crack, and choose Migration again. It's migration 3, and the browser's Back doesn't lead to 7. With none saved, it's a new number. So friends who meant to race on one migration may play different ones. Should the tab return to the link's?
4. **The letter shortcuts depend on the keyboard's layout.** With a Russian one, the keys for S and B do nothing. Their buttons are still there. Should they go by the key's place?
