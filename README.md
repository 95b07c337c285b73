# The Living Shortcut

A one-button game in a web page. A column of ants detours round the gaps in a branch, and you turn some of them into bridges. A longer bridge makes a shorter trail, but its ants carry nothing.

- **Hold** the button or Space, and each ant that reaches the glowing gap joins its bridge. If holding is awkward, Enter on the button starts and stops.
- **Let go** when another recruit would stop paying off. That finishes the bridge and moves on to the next gap.
- After the last gap the colony forages for a day. You get the tally, up to three stars, and a chart for each gap that shows where you should have stopped.

There are six branches, two of them at night with no forecast, and a wild one that's new each time you choose it. S skips a gap, R starts over, M mutes and ? opens the help. The browser keeps your stars.

It's written in Stet, whose pages are experimental. It has only been tried in Chromium.

    stet run --watch    # serves the page
    stet test           # most of the page's tests need Chromium
    stet prove
    stet release        # writes the site to site/dist

## The rules

From the brief:

1. Walking ants and bridge ants always add up to the whole colony.
2. Walkers take the shortest route that the finished bridges allow.
3. A bridge carries traffic only when it has enough ants to span its gap.

Where the brief is silent:

- Each ant adds 7 paces to a bridge. One that's released too short keeps its ants, and one that has reached the mouth only gets thicker.
- The tally is worked out, and not counted from the animation. Each walker marches 4,000 paces in a day and brings 10 mg for each round trip, with part of a trip counted in proportion. So it depends only on the sizes of the bridges, and taking your time costs nothing.
- The forecast is the final tally if you let go now and judge the later gaps perfectly.
- Stars are for 50%, 85% and 97% of the food that the best bridges would add.
- Any release moves on a gap, even with no recruits. A hold that's interrupted, as by leaving the window, doesn't: you can carry on with that bridge or finish it.

## What's proved, and what's only tested

These are proved of the code in site/src/rules, for every call that returns. Nothing is proved never to panic.

- Rule 1, in every state of a game.
- No route from the nest to the food is shorter than the trail, among those that go in straight lines between the gaps' tips and the ends of finished bridges that span. Measuring a line, and deciding whether it clears a gap, are only tested. So is that such a route stays on the wood. Those tests use a separate slow model, with generated bridges on the fixed branches and on wild ones.
- Every bridge that the trail uses is finished, and is no longer than its ants can reach.
- Ants only join during a hold, and then exactly those that reach the current gap do. Deciding which ones reach it is only tested.
- A release keeps the bridge at the size that it had and moves on one gap. Neither marching nor a later release changes a finished bridge.
- In the tally's formula, fewer walkers or a longer trail never give more food, and no walkers give none.
- A game only scores 100% if it matches the best tally that the forecast found. That this really is the best is only tested, against a search of every plan on a small branch.

Everything else is only tested: the figures on the page, the review of each gap, the controls, saving, the camera, and where ants and bridges are drawn. No test listens to the sound.

## The code

- site/src/rules has the game, with no state or views. Start at game.stet.
- site/src/picture draws it on the canvas. Start at scene.stet.
- site/src/play.stet has the game in progress, and most of the files beside it are views.

The page uses Stet's look, icons, tabs, dialog, tooltips and shortcuts. Space is handled by hand, because the shortcuts widget doesn't report a key's release. The results are a row of charts with nothing to sort or filter, so they don't use extra/data_table.
