# The Living Shortcut

A one-button game in a web page. A column of ants detours round the gaps in a branch, and you turn some of them into bridges. A longer bridge makes a shorter trail, but its ants carry nothing.

- **Hold** the button or Space, and each ant that reaches the glowing gap joins its bridge. If holding is awkward, Enter on the button starts and stops.
- **Let go** when another recruit would stop paying off. That finishes the bridge and moves on to the next gap. A quick tap does nothing.
- **Send one back**, or B, takes one ant out of the bridge that you've just finished, if you got one too many.
- After the last gap the colony forages for a day. You get the tally, up to three stars, and a chart for each gap that shows where you should have stopped.

There are six branches, two of them at night with no forecast, and a wild one that's new each time you choose it. S skips a gap, R starts over, M mutes and ? opens the help. The browser keeps your stars.

The **Migration** tab is a longer game, in which one colony crosses five wild branches in five days. A third of each day's bridge ants stay behind, and its food hatches more, so the bridges that gather most today can cost you tomorrow. Each dusk says what the day cost, and the stars come after the fifth. The browser keeps your place in one migration, and asks before replacing one that's under way. The address is a link to the same migration.

It's written in Stet, whose pages are experimental. It has only been tried in Chromium.

    stet run --watch    # serves the page
    stet test           # most of the page's tests need Chromium
    stet test --scripts # also checks the focus marks, sound, graphics and contrast, with Python
    stet prove
    stet release        # writes the site to site/dist

## The rules

From the brief:

1. Walking ants and bridge ants always add up to the whole colony.
2. Walkers take the shortest route that the finished bridges allow.
3. A bridge carries traffic only when it has enough ants to span its gap.

Where the brief is silent:

- Each ant adds 7 paces to a bridge. One that's released too short keeps its ants, and one that has reached the mouth only gets thicker.
- The tally is worked out, and not counted from the animation. Each walker marches 4,000 paces in a day and brings 10 mg for each round trip, with part of a trip counted in proportion. So it depends only on the sizes of the bridges, and taking your time costs nothing.
- The forecast is the final tally if you let go now and judge the later gaps perfectly. It counts an empty gap as skipped, even at a migration's dawn.
- Stars are for 50%, 85% and 97% of the food that the best bridges would add. They're saved when the last gap is finished or skipped, and the branch's tab shows them at dusk, or once you leave that game.
- The dotted trail crosses a gap only where the bridge is drawn. So it follows a growing bridge, and doesn't appear until enough ants have latched on to span.

Sending one back:

- It takes the latest ant out of the bridge that was finished last, and that ant rejoins the column at its gap. The figures, the forecast, the advice, the tally and the results are then as if you'd let go one ant sooner, so a bridge of one becomes a skipped gap. You stay at the gap that you'd reached.
- It's offered from when a bridge is finished until an ant joins the next or a gap is skipped, and never during a hold. No bridge gives back more than one ant.
- After the last gap's bridge it's offered until dusk, and starts the day's foraging afresh. The new stars are saved at once, and still aren't shown until dusk.
- It never takes a saved star away. If the smaller bridge earns fewer, the results show those fewer, and the tab keeps the stars that the larger one had won.
- In a migration, that day has already counted, so it's corrected and saved again at once. If another window has meanwhile saved a later day of that migration, or played this one differently, its days stand, and this window takes them up. A window that had gone on to the next day, but not finished it, takes up the correction as it would any saved day.
- The button lies over the foot of the picture, so nothing moves as it comes and goes. Pressing it with Space or Enter gives the hold button the focus, if there's a gap left.
- The ant glows for two seconds as it leaves. Unless a hold begins, the camera keeps its bridge in view for that long.

The migration:

- It has a number N, from 1 to 99,999. Day d crosses the wild branch of seed 10 × N + d with the migration's own colony, which starts at 240 ants. Days 3 and 5 are by night.
- At dusk, a third of the day's bridge ants stay behind, rounded down over all its bridges together, whether or not they span. One ant hatches for each whole 100 mg of the day's food. Each dawn's colony is yesterday's, less those left behind, plus those hatched, and rule 1 holds of it all day.
- The score is the five days' food. No migration beats its best possible, and some play reaches it. Stars are for the usual marks, out of what the best migration adds over one with no bridges.
- A day's cost is the best score that was still possible at dawn, less the best still possible at dusk. The five costs add up to the shortfall.
- A day counts, and is saved, when its last gap is finished or skipped. Until then, starting over, reloading or coming back replays it from dawn. After that, they lead to the next dawn or the final results. No day is lost or counted twice.
- One migration is saved. The tab resumes it, or else draws a number and saves that. "Back to day 1" and "New migration" replace it. One that makes no sense is ignored, and costs no stars.
- If another window has saved days of the same migration that this one lacks, those stand. This window takes them up when it starts over, or in place of its own day when that ends.
- The final results give neither of their buttons the focus, so that Space can't throw them away.
- While a migration is shown, and only then, the address ends "#migration=7", with its number. Such a link resumes the saved migration if it has that number. Otherwise it begins day 1, and nothing is saved until that day counts. A bad number opens First Crack and says so, and taking the number off the address opens First Crack too.

Replacing a migration:

- The saved migration is under way while it has one to four days. It's then never replaced, by another or by its own day 1, unless you've just agreed to that. One that's finished, or has no days, is replaced with no question.
- The page asks when a day of another number counts or is corrected. It names the saved migration and how many days would go. "Replace" saves this window's migration, with the day just played, and play goes on. "Keep" drops this window's days, and shows the saved migration as it is by then. A fifth day's stars are saved before you answer.
- "Back to day 1" and "New migration" ask the same question. There, "Keep" leaves you where you were.
- "Keep" has the focus. Escape keeps too, and leaving the page or following a link changes nothing that's saved. While it asks, the column stands still, and S, B, R and a touch outside the question do nothing.
- If what's saved has changed when you choose "Replace", and is under way, it asks again. But if it now has the number of the day that's waiting, the two windows settle their days as above.

The controls:

- Letting go finishes a bridge only if it has ants. Only "Skip this gap" and S pass a gap that has none.
- A press of mouse, finger or Space that lasts under a quarter of a second is a tap. No ant joins, and no bridge is finished. The column stands still until it's clear that a press isn't a tap.
- A hold that Enter began has no least time, and Enter, a click or a touch on the button ends it. A tap of Space only interrupts it.
- A hold that's interrupted, as by leaving the window, doesn't move on a gap: you can carry on with that bridge or finish it.
- Space presses Start over, Mute, How to play, Skip this gap, Finish it here or Send one back if you reached that button by Tab. After a click or touch on one, it builds, as it does from anywhere else.
- With Ctrl, Alt or Meta down, Space starts nothing, but letting go of it still ends its hold.

The advice:

- After a tap or a hold that leaves the gap with no ants, it says to keep the button down or skip, until an ant joins.
- By day, if a bridge spans and its latest ant lost no food, but skipping the gap would have gathered more, it says how far behind the bridge is.
- It doesn't look ahead, or warn of a second peak. After badly sized bridges, the forecast can fall and then climb higher: on Lightning Scar after 13, 11 and 44 ants, the sixth recruit "cost more than it saved", yet 20 would gather 85 mg more than 5.

The sound and the picture:

- No note is saved up to be played late. A sound that the browser won't begin within a tenth of a second is dropped, and so is the rest of one that it interrupts. So on a touch screen, the very first hold may be silent until you let go.
- If the browser resets its graphics, the whole picture comes back by itself, and the game is as it was.
- With forced colors, as in a high contrast theme, an earned star is solid and an unearned one is hollow. A chart's line, dot and ring have the color of the text.

## Known limits

REVIEWS.md has the steps for each.

- After the last gap, Space presses a button that was only clicked, such as Start over or Mute.
- A double click on "Finish it here" also skips the next gap, which ends the offer to send one back.
- If another window has corrected or replayed an earlier day, you only find out when your own day ends and is dropped, and the advice wrongly says that it "had already counted".
- If another window has already finished the migration, ending day 5 shows that window's results with no explanation.
- In a short window, such as 800 by 560, the page opens with the hold button out of sight.
- A linked migration is forgotten if you visit another tab before its first day counts.
- The shortcuts go by the letter that's typed, so S and B do nothing on a Russian keyboard.

## What's proved, and what's only tested

### Proved

The proofs are about the game's rules. Three gaps apply to all of them:

- **The page is only tested.** That covers what it shows, how it times a press, which game it hands to the rules, and when and how it reads and writes the browser's storage.
- **The shape of the wood is mostly only tested.** That covers whether a straight line clears a gap, and that the trail stays on the wood. "Shortest" and "best" below depend on it.
- **"Best" means the best choice of bridge sizes.** It isn't proved that you can stop a hold at each size, since ants can arrive together.

The ants:

- Walking ants and bridge ants always add up to the colony (rule 1). No move changes the branch or the size of its colony, and no ant is counted as two walkers.
- Ants only join a bridge during a hold. Then every ant that reaches the current gap joins and stops walking, and no other does. If the trail bends at that gap, they join at its tip. If it goes straight past, where they join is only tested.
- Finishing a bridge keeps every walker, keeps the bridge at the size that it had, and moves on one gap. Neither marching nor finishing a later bridge changes it.
- Sending one back gives the same bridges, number of walkers, length of trail and tally as letting go one ant sooner, however late in the offer it's done. The ant that comes back wasn't already walking, and every other walker stays. Where it rejoins the column is only tested.
- No bridge gives back more than one ant.
- One can be sent back exactly when the last gap that you left has a bridge that has given none, no ant has joined the next, and it isn't dusk. That it's never offered during a hold is only tested.

The trail:

- No route from the nest to the food is shorter than the trail (rule 2). A route here goes in straight lines between the gaps' tips and the ends of finished bridges that span. Each line is rounded down to a hundredth of a pace.
- Every bridge that the trail uses is finished, and is no longer than its ants can reach (rule 3). No gap is spanned without ants, and each gap's mouth has its full width.
- Every walker is somewhere on the trail, and marches forward at between half and one and a half times the column's speed. That the column evens out, and where each walker goes when the trail changes, are only tested.

The food:

- The tally follows the formula above, counting just the ants that aren't in a bridge. It's nothing until the last gap is finished or skipped, never falls as the ants march, and stops at dusk. Sending one back starts it again from nothing.
- Fewer walkers or a longer trail never give more food, and no walkers give none.
- The forecast and the best possible tally are exact: some choice of sizes for the remaining bridges gathers that much, and none gathers more.
- A branch's results have the right tally for your bridges, for no bridges, and for the best ones.
- Each gap's chart has the true forecasts. Its ring marks the best size, given your earlier bridges, and in a tie the one nearest to yours. The gap's loss is the food between the ring and your bridge.
- A game scores 100% exactly when it has the best tally. The stars follow the marks above, and a new result never lowers any branch's stars.

The migration:

- The first dawn has 240 ants. Each later one has yesterday's colony, less a third of its bridge ants, plus one for each whole 100 mg. The colony never dies out.
- Each day's food is the tally of its bridges. Which branch a day has, and whether it's night, are only tested.
- The best possible score is exact: some choice of bridges reaches it, and none beats it. So is the best that's still possible at each dawn and dusk.
- A day's cost is the best at dawn less the best at dusk, and is never below zero. The five costs add up to how far the score is below the best. The bridges that are shown as costing nothing would have cost nothing.
- The final results have the right score, best score and score with no bridges. The percentage and the stars come from those as they do on a branch.
- Counting a day adds just that day. Correcting the latest one gives it the new bridges. Neither changes an earlier day.
- The number and bridge sizes that are saved lead back to exactly the same migration. A saved migration that breaks the rules above is never accepted.
- When a day counts or is corrected, every other saved day **of that same migration** is kept. If those conflict with this window's days, it's this window's that are dropped.
- Nothing replaces a saved migration that's under way, or takes a day from it, without your agreement to lose exactly those days. A day, a correction or a fresh start is held back only when it would, and then nothing that's saved changes. That the page shows the question, and passes on your answer, is only tested.
- A correction always stands if the saved migration is still as this window left it.

The controls and the advice:

- Letting go never finishes a bridge that has no ants.
- A tap never finishes a bridge, unless it's a click or a touch that ends Enter's hold. That no ant joins during a tap is only tested.
- Letting go of Enter's hold, or of any that's longer than a tap, finishes a bridge that has ants.
- The advice finds a bridge to be behind skipping, and by how much, exactly when the bridge would otherwise be praised though skipping would gather more. Working out what the latest ant gained, and so whether it would be praised, is only tested.

None of these can panic: growing a branch from any seed, starting a game, marching, finishing a bridge, sending one back when it's offered, the tally, the forecast, a branch's results, the stars, counting or correcting a migration's day, and working out a saved migration from its bridges. That isn't proved of a migration's best score and costs, the latest ant's gain, the picture or the rest of the page.

### Checked as it runs

A forecast or a branch's results are only asked for bridges that the branch has gaps and ants for. A migration's costs are only worked out from the tables for its own number. An ant is only sent back from a game that allows it, and a day is only corrected in a migration that has one. Their proofs assume that.

### Only tested

- The geometry and the forecast, against separate slow models, on the fixed branches and on wild ones.
- A migration's best score against a slow model too, from generated numbers and days.
- That no day is lost or counted twice on starting over, reloading, changing tab, closing the page, following a link or playing the same migration in two windows. The address is only tested too.
- That neither "Keep" nor "Replace" appears where the hold button, Skip, Send one back or a day's dusk buttons were, on eight sizes of screen.
- That the dotted trail is never over a gap more than 20 paces from the middle of a bridge ant.
- That marching and releasing never make the trail longer, and that the gaps' losses add up to the shortfall, in generated games on every branch. Those run through to the review, and include holds that use up the colony.
- That walkers are drawn going round a bridge that's too short or unfinished, and always have wood or a finished bridge under them, even as they run to a new trail.
- That no walker jumps when a gap is finished or skipped, however quickly they follow each other, and that a recruit sets off from where it was drawn.
- That no ant jumps when one is sent back, however soon after the release. For the next 0.9 s, a walker may be anywhere between where the bridge was and where it's going.
- That the forecast, the advice, the results and what's saved follow when one is sent back, and that the hold button stays put on a phone.
- That stars are saved however the last gap is settled, and kept however the game is left, or when one is sent back.
- That the latest recruit's label is inside the picture and clear of the advice, and that no focus mark crosses the top bar.
- That the page hands the rules the right game. After each event in a page test, claims in play.stet compare the picture's bridge ants, the forecasts, the review and the migration with it.
- That no note is played late, on a phone's first hold or when the browser suspends the sound. No test checks which notes are played.
- That the same picture comes back after Chromium's GPU process is restarted, by day and by night, or after any one of its canvases is wiped.
- That with forced colors, light or dark, stars show by their shape, and a chart's marks stand out.
- Everything else: the figures on the page, the controls, saving, the camera, and where bridges are drawn.

## The code

- site/src/rules has the game, with no state or views. Start at game.stet, and then migration.stet. A migration's best score comes from outlook.stet, which works back from day 5 for every size of colony. The longer lemmas are in its proofs/.
- site/src/picture draws it on the canvas. Start at scene.stet.
- site/src/play.stet has the game in progress, and most of the files beside it are views. logbook.stet saves the migration, by the rules in rules/log.stet. question.stet asks before it's replaced, address.stet links to it, and lookahead.stet works out its outlook in a worker.
- test/ has the scripts that look at and listen to the built site, through driver.py.

The page uses Stet's look, icons, tabs, dialog, tooltips and shortcuts. Space is handled by hand, in space_bar.stet, because the shortcuts widget doesn't report a key's release. A migration's five days are in an extra/data_table. A branch's results are a row of charts, so they don't use it.
