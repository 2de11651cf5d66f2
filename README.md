# The Council's Secret Weights

A deduction game about committee politics. Seven councilors hold different numbers of votes, and the clerk announces only "passed" or "failed". You have until midnight to find out who is essential, who is interchangeable and who has never mattered.

1. **Put silly motions.** Pick supporters and call the vote, which takes ten minutes of the evening. The rose window has a pane for each of the 128 coalitions, which lights up once its result is settled.
2. **Swear to your weights.** Try numbers in the notebook, which adds up the minutes and marks any clash. You can swear once.
3. **Pass the real bill.** Each councilor now has a price, and you get one try at the cheapest coalition that wins. The morning paper then prints the secret, and reviews your motions.

If you're stuck, cross out weights in the notebook's grid, or ask the clerk a favor: he'll suggest a motion, or look into a councilor. Favors count against the star for pace, and he tells you once that's out of reach.

The keys A to G pick councilors, X clears them, N gathers the next group that's still in doubt and V calls the vote. In the grid, the arrows move and Space crosses out. No single key asks a favor, since a slip would cost one. For the same reason, a vote in any tab takes the focus off the buttons that ask a favor or call a vote. There are three levels of 999 numbered charters each, and the paper has a link for a friend to play the same one. The browser keeps your sitting.

The page is HTML and SVG, written in Stet. Stet's pages are experimental, and this one has been tried only in Chromium.

    stet run --watch         # serves the page, and needs Node 22.15 or later
    stet prove               # proves the claims
    stet test --scripts      # runs the tests, some of which need Chromium
    slow/every_charter.sh    # checks all 2,997 puzzles, in under a minute
    stet release             # writes site/dist, to be served at the top of a site

## The rules

- A motion passes exactly when its supporters' votes reach the threshold.
- Any proposed weights that decide all 128 coalitions as the true ones do are correct. They may be any whole numbers from 0 to 999, with repeats.
- The clerk warns, for free, when a motion is already settled.

Where the brief is silent, the page decides as follows.

- The threshold is public, and so is the list of weights. The secret is who holds which. At the hardest level the list has an eighth weight, which nobody holds.
- A motion is *settled* if it has the same result for every way of handing out those weights that fits the minutes. So some are settled from the start. The clerk gives a settled motion's result, and it can't be put.
- The clerk knows only the charter and the minutes. So he may call a unanimous motion open at the start, as in Chief Whip 29, though it always passes.
- There's time for 18 motions at Newcomer, 14 at Old Hand and 15 at Chief Whip. The clock moves only when a vote is taken. Midnight ends the motions, but not the oath or the bill. From the oath on, the clock says that the motions are over.
- The notebook names each councilor whose entry can't be read as a weight, and gives the range. It still lists any motions that the other entries contradict. An entry that's empty, or only spaces, is merely unfinished.
- An entry is kept and judged whole, however long it is. Spaces around a number and zeros before it don't matter, and anything above 999 is unreadable.
- Where the names don't fit above the notebook's weights, initials stand for them. The minutes may scroll sideways at a large font, but the page doesn't.
- From the oath on, each councilor's place shows their price as well as any label that the minutes have earned them. The bill can't be put with a group that the minutes show would fail.
- The paper awards three stars. *The weights* is for a correct oath. *The bill* is for passing it at the lowest possible price, whatever was sworn. *The pace* is for a correct oath with motions plus favors at most the charter's par, which is how many motions the clerk would have needed.
- The paper's link is for the charter that it's showing, even if that changes while it's open, as after Back. Where the browser won't copy it, it's offered as text.
- A link to another charter asks before it replaces a sitting that's under way, and replaces a finished one without asking.
- If an address has a level or a charter and names no real puzzle, a message says that the link couldn't be read, and which charter the page opened at. Nothing is guessed, the sitting and the notebook are left alone, and the address is cleared.
- If the save can't be read when the page opens, a message says so, and that this sitting is new. It's given however the player arrives, until a new sitting has been saved. This message and a link's stay until they're dismissed.
- Tabs share one sitting. A move or a new council lapses if another tab has changed the sitting and this one hasn't shown that yet. An oath lapses if the sitting or the weights change while it's being read, and a link's question is asked again if the sitting does. Penciling in another tab lowers the paddles, but only an oath lapses for it. A favor is a move like a vote. A cross is like penciling, except that no oath lapses for it.
- When an oath lapses, a message says that none was taken here, because the sitting or the weights had changed. That includes a change that was another tab's oath. The message stays until it's dismissed, the question is asked again, an oath is taken in any tab, or another sitting begins.

### The grid, favors and the review

- The grid has a cell for each councilor and each of the charter's weights. Until the oath, the player can cross out any cell or restore it, for free. Crosses are saved and put a sitting under way. They limit nothing, and the clerk doesn't reason from them.
- Favors can be asked until the oath. One takes no time, but counts as a motion against par, and puts a sitting under way. A new sitting has no favors or crosses, and nor does one that was saved before there were any.
- *Suggest a motion.* The clerk raises the open group that splits the fitting arrangements most evenly, and says in how many it passes. Among ties he leaves out Gupta if he can, then Finch, and so on. Asking again before the next vote is free. At midnight, or with everything settled, there's no suggestion.
- *Look into a councilor.* He strikes from that row the weights that the councilor holds in no fitting arrangement, and keeps it up to date for free. There he flags as unproven each cross that he hasn't struck. If he can strike nothing yet, he says so, charges nothing and doesn't take on the row. This is still offered after midnight.
- Asking about a row that he already keeps is free. A cell that he has struck can still be crossed out and restored, and his strike stays.
- After each vote, he says in how many of the arrangements that fitted before it the motion would have passed. Before a vote, he gives odds only with a suggestion.
- The paper gives motions and favors separately, and reviews each motion with those odds. It says that the motion was as even as any, or else gives the group that he'd have suggested.

### When the pace is out of reach

- The desk and the grid each give the count of favors, and of motions and favors together, as in "9 spent in all". A new sitting starts at 0.
- Once the clerk can tell that too much has been spent, both say "The pace is out of reach, so ask as many favors as you like", in place of what a favor costs. That's free and unasked, and blocks nothing. Favors are still counted.
- He can tell when more has been spent than the par of every arrangement that fits the minutes. He can also tell when as many have been spent as the level has motions, since par is always less.
- **So the notice can come later than the move that lost the pace.** The par depends on who holds which weight, and a notice at exactly one over par would give some of that away for free. With everything settled, it's never late.
- It never appears while the pace can be won, and stays until the oath. From then on there are just the two counts, and the verdict is left to the paper.
- A screen reader is told once, from the desk. The notice isn't repeated in the description of each favor's button.

## Limits

- The sitting and the notebook are saved only in the browser's local storage, so clearing the site's data loses them. Two tabs that save within a few milliseconds can lose one move, and a browser that's killed can lose the last minute of moves.
- A tab that has been open since before there were favors runs the old page, which drops favors and crosses if it saves.
- The shortcuts need Latin letters, and weights need the digits 0 to 9.
- A player can cheat, since the secret is in that storage, and follows from the level and the number. That doesn't matter, and there's to be no server.

## What's proved

These are proved of the rules, with three gaps that they share.

- That the page hands each rule the right facts, and shows its answer, is only tested.
- They hold for work that finishes. It isn't proved that the search for a puzzle ends, or that following the clerk's suggestions does.
- What's said of par is for the par that the puzzle was drawn up with. A save's par isn't checked when it's loaded.

**The votes and the clerk**

- A motion passes exactly when the sum of its supporters' votes reaches the threshold, and every result in the minutes is the true one.
- The clerk considers exactly the arrangements that fit the charter and the minutes, and calls a motion open just when it could still go either way. Adding supporters to a winner, or dropping some from a loser, is always settled. His rulings are never false of the real weights.
- A settled motion changes nothing. An open one, before midnight and the oath, uses exactly one of the evening's motions. The minutes never outrun the level's limit.

**The notebook**

- Someone is found essential, irrelevant or interchangeable exactly when that's so in every arrangement that fits. So no finding is false, and none is held back.
- When one councilor is said to outweigh another, the two motions that are cited show it by themselves. No pair of motions is missed in which swapping one for the other turned a pass into a failure. Subtler rankings aren't looked for.
- The notebook lists exactly the motions that the player's numbers contradict, once all of a motion's supporters have a number. If all seven numbers fit the minutes but go against a ruling of the clerk's, it cites such a ruling.
- An entry is found unreadable exactly when it isn't blank and isn't read as a weight, and every plain number from 0 to 999 is read as itself. So if the weights are incomplete, some entry is blank or found unreadable.
- Weights that the notebook calls certain are correct. Correct weights are never said to clash, and are called certain once all 128 coalitions are settled.

**The favors, the grid and the review**

- The clerk's list of arrangements, and so all his odds, suggestions and strikes, depend only on the charter and the minutes.
- He can find a suggestion exactly when some motion is open. It's an open group, and no group splits his list more evenly. Among ties it leaves out Gupta if it can, then Finch, and so on. His odds are counted from that list, and that it has no arrangement twice is only tested.
- Taking every suggestion from the start settles everything in exactly par motions, and no fewer.
- He strikes only in the rows of councilors that he has looked into. There he strikes exactly the weights that the councilor holds in no arrangement that fits, so never a true one. A cross is flagged exactly when it's in such a row and isn't struck.
- A favor is counted exactly when it's asked before the oath, is new, and has something to give: an open motion before midnight, or a weight to strike. None is counted twice, and none moves the clock.
- A cross changes only its own square, only before the oath, and never the sitting. No other move changes a cross.
- The review has each motion in order, with its odds by the minutes before it. It's called as even as any exactly when it was, and otherwise comes with his suggestion at the time.

**The notice on pace**

- It's due exactly when the oath hasn't been taken, and motions plus favors are either more than the par of every arrangement that fits, or at least the level's number of motions. So it depends only on what the player can see.
- Once it's due, more than par has been spent, and no further play wins the pace. The reverse doesn't hold: the pace can be lost before the notice is due.
- Once it's due, it stays so through any further play, until the oath.

**The oath, the bill and the paper**

- Sworn weights are judged correct exactly when they agree with the true ones on all 128 coalitions. Each coalition that they get wrong is counted once.
- There's one oath and then one bill. The true weights decide the bill. It's a bargain exactly when it passes and no cheaper coalition would have, so ties count. The amount overpaid is just what the cheapest would have saved.
- The paper's report has the real secret, the oath and the backers as they were recorded, and a winning coalition that no other undercuts. It awards the pace exactly for a correct oath with motions plus favors at most par.

**The secret**

- Before the oath, what the page is told of a sitting (its `Proceedings`) depends only on the level, the number, the charter, the minutes and the favors asked. The oath adds only itself, the prices and how many coalitions it got wrong. The rest comes after the bill.
- The charter lists its weights by size, so their order gives nothing away.
- The compiler stops every file of the page but game.stet from using storage or drawing up a puzzle. That game.stet tells the views nothing more of the secret is only tested.

**Moves and links.** These claims are in app.stet, game.stet, invitation.stet and question.stet, and rest on Stet's experimental model of a page.

- No move alters the secret, or a minute, a favor, an oath or a bill that has been recorded. Nothing is saved except through `game.play` or `game.begin`. That those just apply one move or start over, and that the result is saved, is only tested.
- A motion is recorded with the supporters that it was put with.
- A move changes only the notebook's entries that it's about. That the player's entry is then written down is only tested.
- The rule for handing out a weight moves one that's in use, and doesn't duplicate it. That the page goes by that rule is only tested.
- The page takes an oath only after the player has confirmed it. A yes counts only if the sitting that the page shows is still the one that it asked about.
- The message that no oath was taken is raised only after a yes that lapsed. That it's always shown then, and goes when it should, is only tested.
- A move or a new council changes nothing if it finds that another tab has changed the sitting. New crosses don't count as a change, and penciled weights count only for an oath. Two tabs that save at the same instant can still lose a move, as Limits says.
- A sitting is replaced only from the New council dialog or by a link, which asks first if the sitting is under way. It's under way while it has a penciled weight, a cross, a favor, a motion or an oath, until the bill.
- An address counts as a link exactly when it has a level or a charter. A level's name and a number from 1 to 999 are always read as that puzzle, and nothing is guessed from part of a name or a number.
- A link's level and number are passed on unchanged, and a link that can't be read opens no charter and saves nothing. That the right charter then opens is only tested. So is the link that the paper offers.

**The puzzles**

- A puzzle has the level and the number that were asked for, seven weights or at Chief Whip eight, and a threshold of more than half the votes.
- At Newcomer, exactly one councilor is essential and exactly one has never mattered.
- The par is the length of a run of motions that settles all 128 coalitions, with at least one to spare.

The last two hold because other draws are thrown away.

## What's checked as it runs

Each time a puzzle is made or loaded, the councilors must hold seven different weights from the charter's list, and be able to pass a motion together. A saved sitting is loaded only if its minutes are true and within the limit, and it has no favor twice.

## What's only tested

- All that the page draws and says, and its keys, links and saving. That includes passing the right supporters, minutes and rulings to the proved rules. Page tests read the figures back, and compare them with answers that were worked out separately.
- That two secrets with the same results look the same until the oath, by comparing the text and controls of two pages. That includes two whose pars differ, played until the notice on pace appears.
- That an unreadable link or save always gets its message, and that nothing else on the way to it changes the sitting or the notebook. Those messages and a lapsed oath's are in a live region, but no real screen reader has been tried.
- That prices and labels are whole and apart, at ten widths from 320 to 1,920 px.
- That the faces in the minutes are of one size, that the labels above the weights are apart, and that the page doesn't scroll sideways. test/fonts.mjs measures 14 widths from 320 to 1,920 px, with fonts of 16, 18, 20 and 24 px.
- That the grid, the favors and the review fit, at seven widths from 320 to 1,280 px, and that each strike and flag is named as well as drawn.
- That the page shows a suggestion only once it has been counted, gives no other odds before a vote, and keeps favors and crosses through a reload.
- That the desk and the grid show both counts, and the notice just when it's due, through a reload and in another tab. It's in one live region, and fits at those seven widths.
- That with everything settled, the notice comes at exactly one over par.
- That after a vote, Space and Enter change nothing in the sitting, whichever button had the focus, and that both favors can still be asked by keyboard.
- That nothing in the notebook is picked after the oath.
- That the clerk announces the result that was recorded.
- Two tabs that act at once, by racing votes, favors, crosses, oaths, links and new councils against what another tab can save.
- That the New council dialog replaces a sitting only on Begin.
- The power figures, and the reasons that the clerk gives.
- That a field passes on the whole of an entry, and how one that isn't a plain number is read.
- That a sitting that the first version saved still loads, with no favors or crosses, and keeps its stars.
- That the paper's link opens the charter that the paper shows. test/back.mjs tries that with Chromium's own Back, and with the clipboard refused.
- That a link always gives the same puzzle. The tests pin two at each level, and play one of those in the page. slow/every_charter.sh shows that each of the 2,997 can be drawn up and hasn't changed.

## The code

site/src/rules has the rules, with no vars or views. site/src/game.stet has the state, and site/src/views draws it. The other files in site/src are mostly the game's words. The scripts in test/ drive the built page in Chromium, for what a page test can't do.

It uses Stet's look, icons, data table, dialogs, tabs, toasts, tooltips and shortcuts. It leaves out extra/sortable, since a weight is swapped, left blank or typed over, and sorting would shift everyone else's. It leaves out the shortcuts' help sheet, since two sentences cover the keys. The grid is a data table that moves by data_table/cells. It leaves out data_table/grid, whose cells are selected and typed in, where these are buttons that toggle.
