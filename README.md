# The Living Shortcut

This is a one-button game in a web page, about knowing when to stop. A column of ants detours round the gaps in a branch, and you turn some of them into bridges. A longer bridge makes a shorter trail, but its ants carry no food. You gather most by letting go just as another recruit would stop paying off.

## Run it

The game is written in Stet, whose pages are experimental, and it has only been tried in Chromium. Run this from the project's top:

    stet run

Then play a first game:

1. Open http://127.0.0.1:8080. The page shows First Crack, with 90 ants walking.
2. Hold Space until the button says "19 ants so far", and let go. If you get 20, press B to send one back.
3. Wait a few seconds for dusk. The results say "Perfect!" and 2,236 mg, which is 378 mg more than with no bridges.

## How to play

- **Hold** the button or Space, and each ant that reaches the glowing gap joins its bridge. If holding is awkward, Enter on the button starts and stops.
- **Let go** to finish the bridge and move on to the next gap.
- **Send one back**, or press B, if that bridge got one ant too many.
- S skips a gap, R starts over, M mutes and ? opens the help.

After the last gap, the colony forages for a day. You then get the tally, up to three stars, and a chart for each gap that shows where you should have stopped. There are six fixed branches, two of them at night with no forecast, and a wild one that's new each time you choose it.

The **Migration** tab is a longer game, in which one colony crosses five wild branches in five days. Some of each day's bridge ants stay behind, so the bridges that gather most today can cost you tomorrow. Each dusk says what the day cost, and the stars come after the fifth.

## The rules

The first three come from the brief, SPEC.md.

1. Walking ants and bridge ants always add up to the whole colony.
2. Walkers take the shortest route that the finished bridges allow.
3. A bridge carries traffic only when it has enough ants to span its gap.

### Food and stars

- Each ant adds 7 paces to a bridge. A bridge that's finished too short keeps its ants, and one that has reached the gap's mouth only gets thicker.
- Each walker marches 4,000 paces in a day and brings 10 mg for each round trip, with part of a trip counted in proportion. So the tally depends only on the sizes of the bridges, and taking your time costs nothing.
- The forecast is the day's tally if you let go now and judge the later gaps perfectly. It always counts an empty gap as skipped.
- Stars are for 50%, 85% and 97% of the food that the best bridges would add, on a branch or over a whole migration.
- The browser keeps each tab's best stars, and never takes one away, even if sending one back leaves fewer in the results. They're saved as soon as the last gap of a branch or of a migration's fifth day is finished or skipped, without waiting for any question, and again if an ant is sent back. The tab shows them at dusk, or once you leave that game.

### The controls

- Letting go finishes a bridge only if it has ants. Only "Skip this gap" and S pass a gap that has none.
- A press of mouse, finger or Space that lasts under a quarter of a second is a tap, which adds no ant and finishes no bridge. The column stands still until it's clear that a press isn't a tap.
- A hold that Enter began has no least time, and Enter, a click or a touch on the button ends it. A tap of Space only interrupts it.
- After a hold is interrupted, as by leaving the window, you can carry on with that bridge or finish it.
- Space presses Start over, Mute, How to play, Skip this gap, Finish it here or Send one back if you reached that button by Tab. Otherwise it builds.
- With Ctrl, Alt or Meta down, Space starts nothing, but letting go of it still ends its hold.

### Sending one back

- The latest ant leaves the bridge that was finished last, and rejoins the column at that gap. The figures, the advice and the results are then as if you'd let go one ant sooner, so a bridge of one becomes a skipped gap. You stay at the gap that you'd reached, and any foraging starts afresh.
- It's offered once for each bridge, until an ant joins the next, a gap is skipped or dusk comes. It's never offered during a hold.
- Its button lies over the picture, so nothing moves as it comes and goes. Pressing it with Space or Enter gives the hold button the focus, if there's a gap left.

### The migration

- A migration has a number N, from 1 to 99,999. Day d crosses the wild branch of seed 10 × N + d, and days 3 and 5 are by night.
- The colony starts with 240 ants. At each dusk, a third of the day's bridge ants stay behind, rounded down over all its bridges together, whether or not they span. One ant hatches for each whole 100 mg of the day's food.
- The score is the five days' food, and the best possible score is exact. A day's cost is the best score that was still possible at dawn, less the best at dusk, so the five costs add up to the shortfall.
- A day counts, and is saved, when its last gap is finished or skipped. Sending one back after that corrects it at once. Starting over, reloading or coming back replays a day that hasn't counted, and otherwise leads to the next dawn or the final results. No day is lost or counted twice.
- The final results give neither of their buttons the focus, so that Space can't throw them away.
- While a migration is shown, and only then, the address ends "#migration=7", with its number. Such a link resumes the saved migration if it has that number. Otherwise it begins day 1, and saves nothing until that day counts. A bad number opens First Crack and says so, and taking the number off the address opens First Crack too.

### The saved migration

- One migration is saved. The tab resumes it, or else draws a number and saves that. A saved migration that makes no sense is ignored, and costs no stars.
- If another window has saved a later day of the same migration, or played or corrected a day differently, the saved days stand. This window takes them up when it starts over, or in place of its own day when that counts or is corrected.
- "Back to day 1" and "New migration" replace the saved migration, and so does a day of another number that counts or is corrected. If the saved one is under way, with one to four days, the page asks first. It names that migration, and says how many days would go.
- "Replace" saves this window's migration, and play goes on. "Keep" leaves you where you were if a button asked. If a day asked, it drops this window's days, and shows the saved migration as it is by then.
- "Replace" agrees to lose only the days that were named. If what's saved has changed meanwhile, these rules apply to it afresh, so the page may ask again.
- Neither answer appears where a button that brings up the question was. "Keep" has the focus. Escape keeps too, and leaving the page or following a link changes nothing that's saved. While the page asks, the column stands still, and S, B, R and a touch outside the question do nothing.

### The advice, the picture and the sound

- After a tap or a hold that leaves the gap with no ants, the advice says to keep the button down or skip, until an ant joins.
- By day, if a bridge spans and its latest ant lost no food, but skipping the gap would have gathered more, the advice says how far behind the bridge is.
- The dotted trail crosses a gap only where the bridge is drawn, so it doesn't appear until enough ants have latched on to span.
- The latest recruit's label stays inside the picture and clear of the advice, and no focus mark crosses the top bar.
- An ant that's sent back glows for two seconds. Unless a hold begins, the camera keeps its bridge in view for that long.
- If the browser resets its graphics, the whole picture comes back by itself, and the game is as it was.
- With forced colors, as in a high contrast theme, an earned star is solid and an unearned one is hollow. A chart's line, dot and ring have the color of the text.
- No note is played late. A sound that the browser won't begin within a tenth of a second is dropped, and so is the rest of one that it interrupts. So on a touch screen, the very first hold may be silent until you let go.

## Known limits

- The advice doesn't look ahead, and after badly sized bridges the forecast can have a second peak. On Lightning Scar after 13, 11 and 44 ants, the sixth recruit "cost more than it saved", yet 20 would gather 85 mg more than 5.
- Once the last gap is settled, Space presses a button that was only clicked. So if you click Start over on First Crack, skip the gap and press Space before dusk, the game starts over without its results.
- "Finish it here" turns into "Skip this gap", so a double click on it also skips the next gap, and ends the offer to send one back.
- If another window has corrected or replayed an earlier day of your migration, you only find out when your own day ends and is dropped. The advice then wrongly says that your day "had already counted".
- If another window has already finished your migration, ending day 5 shows that window's results with no explanation.
- A window that's left open on a migration undoes another window's "Back to day 1" on it. When its own day counts, it saves all its earlier days again, without asking.
- If you follow a link to a migration and visit another tab before its first day counts, the Migration tab forgets that number.
- In a short window, such as 800 by 560, the page opens with the hold button out of sight, and you have to scroll to it or use Space.
- The shortcuts go by the letter that's typed, so on a Russian keyboard the keys for S and B do nothing. Their buttons still work.

## What's proved, and what's only tested

The proofs are about the game's rules, and they leave out three things.

- **The page is only tested.** That covers what it shows and plays, how it times a press, which game it hands to the rules, its address, and when it reads and writes the browser's storage.
- **The shape of the wood is mostly only tested.** That covers whether a straight line clears a gap, and that the trail stays on the wood. "Shortest" and "best" depend on it.
- **"Best" means the best choice of bridge sizes.** It isn't proved that you can stop a hold at each size, since ants can arrive together.

### Proved

**The ants.** Rule 1 always holds. No move changes the branch or the size of its colony, and no ant is counted as two walkers. During a hold, every ant that reaches the current gap joins its bridge, and no ant joins otherwise. Where it joins is only tested if the trail goes straight past the gap. Finishing a bridge keeps every walker and the bridge's size, and moves on one gap. After that, only sending one back changes the bridge.

**Sending one back.** It gives the same bridges, number of walkers, length of trail and tally as letting go one ant sooner. It's offered exactly when the rules above say, and no bridge gives back more than one ant. That a hold suspends the offer, and where the ant rejoins the column, are only tested.

**The trail.** No route from the nest to the food is shorter than the trail, which is rule 2. A route here goes in straight lines between the gaps' tips and the ends of finished bridges that span, each rounded down to a hundredth of a pace. Every bridge that the trail uses is finished, and is no longer than its ants can reach, which is rule 3. Every walker is on the trail, and marches forward at between half and one and a half times the column's speed. That the column evens out, and where a walker goes when the trail changes, are only tested.

**The food.** The tally follows its formula, and counts only the walkers. It's nothing until the last gap is settled, never falls as the ants march, and stops at dusk. Sending one back starts it again from nothing. Fewer walkers or a longer trail never give more. The forecast and the best possible tally are exact, so some bridges gather that much and none gather more.

**The results.** They have the right tally for your bridges, for no bridges and for the best ones. Each gap's chart has the true forecasts, and rings the best size given your earlier bridges, or the nearest to yours in a tie. The gap's loss is the food between the ring and your bridge. A game scores 100% exactly when it has the best tally, the stars follow their marks, and recording a result never lowers any tab's stars.

**The migration.** Each dawn's colony follows the rule above, and never dies out. Each day's food is the tally of its bridges, but which branch a day has, and whether it's night, are only tested. The score, the score with no bridges and the best that's still possible at each dawn and dusk are exact. No day's cost is below zero, the five add up to the shortfall, and the bridges that are shown as costing nothing would have cost nothing.

**Saving.** Counting or correcting a day changes no earlier one. What's saved leads back to exactly the same migration, and one that breaks the rules is never accepted. When a day counts or is corrected, every other saved day of that same migration is kept, and a correction always stands if the saved migration is as this window left it. Nothing replaces a migration that's under way, or takes a day from it, without your agreement to lose exactly those days. A save is held back only when it would, and then nothing changes. That the page asks, and passes on your answer, is only tested.

**The controls and the advice.** Letting go never finishes a bridge that has no ants. It finishes any other unless the press was a tap, and the only tap that does is a click or a touch that ends Enter's hold. That no ant joins during a tap is only tested. A bridge is found to be behind skipping, by the right amount, exactly when it would otherwise be praised though skipping would gather more. Working out what the latest ant gained is only tested.

**Panics.** There can be none in growing a branch, starting a game, marching, finishing a bridge or sending one back. The same goes for the tally, the forecast, a branch's results, the stars, and counting, correcting or reading back a migration's days. It isn't proved of a migration's best score and costs, the latest ant's gain, the picture or the rest of the page.

### Checked as it runs

The proofs assume four things that are checked on every call. A forecast or a branch's results are only asked for bridges that the branch has gaps and ants for. A migration's costs are only worked out from the tables for its own number. An ant is only sent back from a game that allows it, and a day is only corrected in a migration that has one.

### Only tested

Every other rule is only tested, in these ways.

- The geometry, the forecast and a migration's best score are compared with separate slow models, on fixed and generated branches.
- Generated games on every branch check that marching and releasing never make the trail longer, and that the gaps' losses add up to the shortfall.
- The picture's tests check that no ant jumps when it joins a bridge or leaves one, or when the trail changes. Walkers always have wood or a finished bridge under them, though for 0.9 s after one is sent back they may be anywhere between the bridge's two places. The dotted trail is never over a gap more than 20 paces from a bridge ant.
- The page's tests play it in Chromium, and read back its figures, advice, stars and saved days. They start over, reload, follow links, play in two windows and try phones' screens. After each event, claims in play.stet compare the picture's bridge ants, the forecasts, the results and the migration with the game.
- Scripts check the built site's focus marks, its forced colors, and its picture after a graphics reset. They also check that no note is late and that muting is silent, but not which notes are played.

## The code

    stet run --watch    # serves the page, and follows your edits
    stet test           # most of the page's tests need Chromium
    stet test --scripts # also runs the scripts in test/, which need Python
    stet prove
    stet release        # writes the site to site/dist

**site/src/rules** has the game, with no state or views. Start at game.stet, and then read forecast.stet and review.stet. For the longer game, read migration.stet, and log.stet for how it's saved. Its best score comes from outlook.stet, which works back from day 5 through the choices that shortcut.stet finds. The longer lemmas are in proofs/.

**site/src/picture** draws the game on the canvas. Start at scene.stet. The rules change at once, and motion.stet remembers when, so that the picture can catch up.

**site/src** has the page, whose views start at app.stet. These files run it:

- moves.stet has what the player can do, and saves the outcome. Start there.
- play.stet keeps the game that's on show, holding.stet keeps the hold on the button, and frames.stet keeps time.
- course.stet lists the tabs, and progress.stet saves their stars.
- migrating.stet takes the player through a migration. logbook.stet saves it or asks first, address.stet links to it, and lookahead.stet works out its outlook in a worker.

Tests sit beside the code. The page's share the helpers in player.tests, and the rest share rules/samples.tests and rules/playing.tests. The scripts in **test/** drive Chromium through driver.py. Spec functions, slow models such as rules/counting.tests, and the tests' own geometry, as in picture/footing.tests, repeat the code on purpose. Keep them apart from it, or one slip would change both.

The page uses Stet's look, icons, tabs, dialog, tooltips and shortcuts. Space is handled by hand, in space_bar.stet, because the shortcuts widget doesn't report a key's release. A migration's five days are in an extra/data_table. A branch's results are a row of charts, so they don't use it.
