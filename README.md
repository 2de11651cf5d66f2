# The Council's Secret Weights

A deduction game about committee politics. Seven councilors hold different numbers of votes, and the clerk announces only "passed" or "failed". You have until midnight to find out who is essential, who is interchangeable and who has never mattered.

1. **Put silly motions.** Pick supporters and call the vote, which takes ten minutes of the evening. The rose window has a pane for each of the 128 coalitions, which lights up once its result is settled.
2. **Swear to your weights.** Try numbers in the notebook, which adds up the minutes and marks any clash. You can swear once.
3. **Pass the real bill.** Each councilor now has a price, and you get one try at the cheapest coalition that wins. The morning paper then prints the secret.

The keys A to G pick councilors, X clears them and V calls the vote. There are three levels of 999 numbered charters each, and the paper has a link for a friend to play the same one. The browser keeps your sitting.

The page is HTML and SVG, written in Stet. Stet's pages are experimental, and this one has been tried only in Chromium.

    stet run --watch         # serves the page, and needs Node 22.15 or later
    stet prove               # proves the claims
    stet test                # runs the tests, some of which need Chromium
    slow/every_charter.sh    # draws up all 2,997 puzzles, in about a minute
    stet release             # writes site/dist, to be served at the top of a site

## The rules

- A motion passes exactly when its supporters' votes reach the threshold.
- Any proposed weights that decide all 128 coalitions as the true ones do are correct. They may be any whole numbers from 0 to 999, with repeats.
- The clerk warns, for free, when a motion is already settled.

Where the brief is silent, the page decides as follows.

- The threshold is public, and so is the list of weights. The secret is who holds which. At the hardest level the list has an eighth weight, which nobody holds.
- A motion is *settled* if it has the same result for every way of handing out those weights that fits the minutes. So some are settled from the start. The clerk gives a settled motion's result, and it can't be put.
- The clock moves only when a vote is taken. Midnight ends the motions, but not the oath or the bill.

## What's proved

These are claims in site/src/rules, and hold for every call that returns.

- A group's tally is the sum of its members' votes, and every result in the minutes is the true one.
- The clerk considers exactly the arrangements that fit the charter and the minutes, and calls a motion open just when it could still go either way. Adding supporters to a winner, or dropping some from a loser, is always settled.
- His rulings are never false of the real weights, and nor is a finding that someone is essential, irrelevant or interchangeable, or outweighs someone else.
- A settled motion changes nothing. An open one, before midnight and the oath, uses exactly one of the evening's motions. The minutes never outrun the level's limit.
- Sworn weights are judged correct exactly when they agree with the true ones on all 128 coalitions. The notebook calls weights certain only if they match a settled ruling on all 128.
- There's one oath and then one bill, and the report with the secret is given out only after both.
- The true weights decide the bill. It's a bargain exactly when it passes and no cheaper coalition would have, so ties count.

That the councilors hold seven different weights from the charter's list is checked each time a puzzle is made or loaded.

## What's only tested

- All that the page draws and says, and its handlers, saving, links and keys. Page tests read the figures back, and compare them with answers that were worked out separately.
- That findings appear once they're known, the count of arrangements, the power figures, and the reasons that the clerk gives.
- Drawing up puzzles. One is kept only if a methodical player, who sees just the results, settles every coalition with a motion to spare. slow/every_charter.sh shows that each number yields one.

The secret is in the browser's storage, so anyone who wants to cheat can.

## The code

site/src/rules has the rules, with no vars or views. site/src/game.stet has the state, and site/src/views draws it. The other files in site/src are mostly the game's words.

It uses Stet's look, icons, data table, dialogs, tabs, tooltips and shortcuts. It leaves out extra/sortable, since a weight is swapped, left blank or typed over, and sorting would shift everyone else's. It leaves out toasts, since the clerk gives the news, and the shortcuts' help sheet, since one sentence covers the keys.
