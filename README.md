# The Council's Secret Weights

This is a deduction game about committee politics. Seven councilors hold different numbers of votes, and the clerk announces only whether a motion has passed or failed. You have until midnight to find out who is essential, who is interchangeable and who has never mattered.

## How to start it

The game is a web page of HTML and SVG, written in Stet. With Stet and Node 22.15 or later, run this command and open the address that it prints.

    stet run --watch

There are three levels, Newcomer, Old Hand and Chief Whip, and each has 999 numbered charters. A first visit opens Newcomer 1, and "New council" chooses another. The browser keeps your sitting.

## How a sitting goes

The charter lists the weights, and the votes that a motion needs. The secret is who holds which weight. Each way of handing them out is an *arrangement*.

1. **You put silly motions.** Pick supporters and call the vote, which takes ten minutes of the evening. A motion is *settled* once it has the same result in every arrangement that fits the minutes, and is *open* until then. The rose window has a pane for each of the 128 coalitions, which lights up when it's settled.
2. **You swear to your weights.** Try numbers in the notebook, which adds up the minutes and marks any clash. You can swear once.
3. **You put the real bill.** Each councilor now has a price, and you get one try at the cheapest coalition that wins.
4. **You read the morning paper.** It prints the secret, reviews your motions and has a link for a friend. It awards a star each for the weights, the bill and the pace. The pace goes by *par*, which is how many motions the clerk would have needed.

If you're stuck, cross out weights in the notebook's grid, or ask the clerk a *favor*. He'll suggest a motion or look into a councilor, but each favor counts against par.

The keys A to G pick councilors, X clears them, N gathers the next open group and V calls the vote. In the grid, the arrows move and Space crosses out.

## An example

**This gives away Newcomer 1, so skip it if you'd like to solve that charter yourself.** Its weights are 1, 3, 6, 7, 10, 11 and 19, and a motion needs 42 votes. At first, 5,040 arrangements fit. The three motions here are lucky ones.

1. Pick Dunn, Eze, Finch and Gupta, and click "Call the vote". The motion passes, and 720 arrangements fit.
2. Press X, and put Ashby, Bloom, Dunn and Gupta. That passes too, and 32 fit.
3. Press X, and put Bloom, Crumb, Eze, Finch and Gupta. That passes, 4 arrangements fit, and the clerk says, "Every coalition is now settled." The notebook's findings show that Gupta is essential and Crumb has never mattered. Bloom and Dunn are interchangeable, and so are Eze and Finch.
4. Write 3, 11, 1, 10, 7, 6 and 19 under Ashby to Gupta. The notebook says, "These decide all 128 coalitions correctly." Click "Swear to these", and then "I so swear".
5. Pick Ashby, Bloom, Dunn and Gupta, who ask 30 guineas in all, and click "Put the bill". It passes.
6. Click "Read the Gazette". The headline is "Charter Cracked, Bill Passed for a Song", and you have all three stars, since par was 11. The true weights were 3, 10, 1, 11, 6, 7 and 19, but no vote could tell them from yours.

## What's proved

The proofs hold for work that finishes. It isn't proved that the search for a puzzle ends, or that following the clerk's suggestions does. They take par to be what the puzzle was drawn up with, since a save's par isn't checked. Those about the page's steps rest on Stet's experimental model of a page.

- **The votes.** Every result in the minutes is true to the threshold. A settled motion changes nothing. An open one, before midnight and the oath, is recorded with its supporters and uses exactly one motion.
- **The clerk.** He considers exactly the arrangements that fit, and calls a motion open just when it could go either way, so his rulings are never false. Adding supporters to a winner, or dropping some from a loser, is always settled.
- **The findings.** Someone is found essential, irrelevant or interchangeable exactly when that's so in every arrangement that fits. Two councilors are ranked whenever swapping them sank a motion, and the two motions cited show it by themselves.
- **Your weights.** Every plain number from 0 to 999 is read as itself, and any entry that's neither blank nor a weight is found unreadable. The notebook lists exactly the motions that your numbers contradict, and cites a ruling only if it goes against them. Weights that it calls certain are correct. Correct ones never clash, and are certain once everything is settled.
- **The favors.** A suggestion is an open group, and none splits the clerk's list of arrangements more evenly. Ties, strikes and flags go exactly by the rules below, so no true weight is struck. A favor is counted once, just when it's asked before the oath and has something to give. Taking every suggestion settles everything in exactly par motions.
- **The pace.** The notice is due exactly when the rules say. Once it's due, no further play wins the pace, and it stays due until the oath.
- **The oath and the bill.** There's one of each. An oath is correct exactly when it agrees with the true weights on all 128 coalitions, and each mistake is counted once. The true weights decide the bill, which is a bargain exactly when it passes and nothing cheaper would have.
- **The paper.** Its report has the real secret, the recorded oath and backers, a cheapest winning coalition and the amount overpaid. It awards the pace, and reviews each motion, as the rules say.
- **The puzzles.** Each has the level and the number that were asked for, and its weights and threshold are as the rules say. Its par leaves a motion to spare, and at Newcomer exactly one councilor is essential and one irrelevant. Those two hold because other draws are thrown away.
- **The secret.** Before the oath, a sitting's `Proceedings`, which are what the page is told, depend only on the level, the number, the charter, the minutes and the favors. The oath adds only itself, the prices and its count of mistakes. No module of the page but `game` can use storage or draw up a puzzle.
- **Moves.** Nothing is saved except through `game.play` or `game.begin`. No move alters the secret, or a recorded minute, favor, oath or bill, or an entry or a cross that it isn't about. The rule for handing out a weight never duplicates one. A move or a new council changes nothing if it finds that another tab has changed the sitting.
- **Questions.** An oath is taken only after a yes, which counts only for the sitting that it was about. The message that no oath was taken follows only a yes that lapsed. A sitting is replaced only from the New council dialog or by a link, which asks first if it's under way.
- **Links.** A level's name and a number from 1 to 999 are always read as that puzzle, and nothing else is guessed at. An unreadable link is never taken for no link, opens no charter and saves nothing.

Two things are also checked as the page runs. A puzzle's councilors must hold seven different weights from its charter, and be able to pass a motion together. A save is loaded only if its minutes are true and within the limit, and it has no favor twice.

## What's only tested

No proof covers what the page draws or says, or that it hands each rule the right facts. Page tests read the figures back, and compare them with answers that were worked out separately.

- **The secret.** Two sittings with different secrets or pars, but the same results, look the same until the oath. That's the check that `game` tells the views nothing more than the `Proceedings`.
- **The clerk.** His list has no arrangement twice, which his odds rely on. He announces the result that was recorded, gives the right reasons, and gives odds before a vote only with a suggestion that has been counted.
- **The pace.** The desk and the grid show both counts, and the notice just when it's due. With everything settled, it comes at exactly one over par.
- **The notebook.** A field's whole entry is written down, and one that isn't a plain number is read as the rules say. The page hands out weights by the proved rule, and nothing stays picked after the oath.
- **The oath and the paper.** A lapsed oath always gets its message, which goes when it should. The paper's figures for power are right.
- **Saving.** `game.play` applies just one move, `game.begin` just starts over, and the result is saved. Saves from the first version load and keep their stars, and an unreadable one gets its message. Tabs that race each other's moves keep to the rules.
- **Links.** A link opens the right charter, and an unreadable one gets its message and changes nothing. The paper offers the right link, even after Back. The New council dialog replaces a sitting only on Begin.
- **The puzzles.** Each of the 2,997 can be drawn up, and is the one that its link has always given.
- **The keyboard.** The shortcuts work, both favors can be asked by keyboard, and Space or Enter after a vote spends nothing.
- **The layout.** The bench and the notebook fit from 320 to 1,920 px, the notebook with fonts of 16 to 24 px too. The favors, the grid and the review fit from 320 to 1,280 px. Strikes and flags are named as well as drawn, and the messages and the notice are in live regions.

## The rules

### What must always hold

- A motion passes exactly when its supporters' votes reach the threshold.
- Any weights that decide all 128 coalitions as the true ones do are correct. They may be any whole numbers from 0 to 999, with repeats.
- The clerk warns, for free, when a motion is already settled. He gives its result, and it can't be put.
- The clerk knows only the charter and the minutes. Until the oath, the page gives away nothing else of the secret.
- No move undoes a recorded motion, favor, oath or bill.
- The pace is never said to be out of reach while it can be won.
- A level and a number always give the same puzzle, and a sitting that an earlier version saved still loads.

### The charter and the motions

- The threshold and the list of weights are public, so some motions are settled from the start. The list is in order of size, and the threshold is more than half of the votes.
- At Newcomer, one councilor is essential and one has never mattered. At Chief Whip, the list has an eighth weight, which nobody holds.
- There's time for 18 motions at Newcomer, 14 at Old Hand and 15 at Chief Whip. The clock moves only when a vote is taken. Midnight ends the motions, but not the oath or the bill. From the oath on, the clock says that the motions are over.
- After each vote, the clerk says in how many of the arrangements that fitted before it the motion would have passed. Before a vote, he gives odds only with a suggestion.
- No single key asks a favor, since a slip would cost one. For the same reason, a vote in any tab takes the focus off the buttons that ask a favor or call a vote.

### The notebook and its grid

- An entry is kept and judged whole, however long it is. Spaces around a number and zeros before it don't matter, and anything above 999 is unreadable. An entry that's empty, or only spaces, is merely unfinished.
- The notebook names each councilor whose entry is unreadable, and gives the range.
- A motion clashes if all its supporters have a number and their sum contradicts its result, whatever the other entries are. If all seven fit the minutes but go against a ruling of the clerk's, the notebook cites such a ruling.
- Handing out a weight that's in use moves it.
- The findings rank two councilors only where swapping them sank a motion. Subtler rankings are left to the player.
- Where the names don't fit above the weights, initials stand for them. The minutes may scroll sideways at a large font, but the page doesn't.
- The grid has a square for each councilor and each weight. Until the oath, any square can be crossed out or restored for free, even one that the clerk has struck, and his strike stays. Crosses are saved, but they limit nothing and he doesn't reason from them.

### Favors and the pace

- Favors can be asked until the oath. Each takes no time, but counts as a motion against par. A new sitting has no favors or crosses, and nor does one that was saved before there were any.
- Asked to suggest a motion, the clerk raises the open group that splits the fitting arrangements most evenly, and says in how many it passes. Among ties he leaves out Gupta if he can, then Finch, and so on. Asking again before the next vote is free. At midnight, or with everything settled, there's no suggestion.
- Asked to look into a councilor, even after midnight, he strikes from that row the weights that the councilor holds in no fitting arrangement. He flags each cross there that he hasn't struck as unproven. Keeping the row up to date is free, and so is asking about it again. If he can strike nothing yet, he says so, charges nothing and doesn't take on the row.
- The desk and the grid each count the favors, and the motions and favors together, as in "9 spent in all".
- Once the clerk can tell that too much has been spent, both say "The pace is out of reach, so ask as many favors as you like", in place of what a favor costs. That notice is free and unasked, and blocks nothing. Favors are still counted.
- He can tell when more has been spent than the par of every arrangement that fits, or when as many have been spent as the level has motions. So the notice can come later than the move that lost the pace, because a prompter one would give some of the secret away. With everything settled, it's never late.
- The notice stays until the oath, and then there are just the two counts. A screen reader hears it once, from the desk, and not in the description of each favor's button.

### The oath, the bill and the paper

- There's one oath, which is always confirmed first, and then one bill.
- An oath lapses if the sitting or the weights change while its question is being read, even by another tab's oath. A message then says that no oath was taken here. It stays until it's dismissed, the question is asked again, an oath is taken in any tab, or another sitting begins.
- From the oath on, each councilor's place shows their price, as well as any label that the minutes have earned them. The bill can't be put with a group that the minutes show would fail.
- The star for the weights is for a correct oath. The star for the bill is for passing it at the lowest possible price, ties included, whatever was sworn. The star for the pace is for a correct oath with motions plus favors at most par.
- The paper gives motions and favors separately, and reviews each motion with its odds. It says that the motion was as even as any, or else gives the group that the clerk would have suggested.

### Links, saves and tabs

- The paper's link is for the charter that it's showing, even if that changes while it's open, as after Back. Where the browser won't copy the link, it's offered as text.
- Until the bill, a sitting is *under way* while it has a penciled weight, a cross, a favor, a motion or an oath. A link to another charter asks before it replaces such a sitting, and asks again if the sitting changes meanwhile. It replaces any other without asking.
- If an address has a level or a charter but names no real puzzle, a message says that the link couldn't be read, and which charter the page opened at. Nothing is guessed, the sitting and the notebook are left alone, and the address is cleared.
- If the save can't be read when the page opens, a message says so, and that this sitting is new. It's given however the player arrives, until a new sitting has been saved. This message and a link's stay until they're dismissed.
- Tabs share one sitting. Any move, including a favor, lapses if another tab has changed the sitting and this one hasn't shown that yet. So does a new council. Another tab's penciling or cross lowers the paddles, but nothing lapses for a cross, and only an oath lapses for penciling.

## Limits

- Stet's pages are experimental. This one has been tried only in Chromium, and with no real screen reader.
- The sitting is saved only in the browser's local storage. Clearing the site's data loses it without a word, even from an open page. If the storage is full or blocked, play goes on, and the page says that it couldn't save.
- Two tabs that save within a few milliseconds can lose one move, and a browser that's killed can lose the last minute of moves. A tab that has been open since before there were favors may drop favors and crosses if it saves.
- A link replaces a finished sitting even if its paper hasn't been read, and the stars and the review are then gone.
- The clerk may call a motion of all seven open, as at the start of Chief Whip 29. It always passes, but putting it spends a motion.
- The shortcuts need Latin letters, and weights need the digits 0 to 9.
- Forced colors blank the swatches in the window's key.
- On a slow device, Chief Whip can take a few seconds to begin, to reload or to open the paper.
- A player can cheat, since the secret is in that storage, and follows from the level and the number. That doesn't matter, and there's to be no server.

## The code

    stet prove               # proves the claims
    stet test --scripts      # runs the tests, some of which need Chromium
    slow/every_charter.sh    # checks all 2,997 puzzles, in under a minute
    stet release             # writes site/dist, to be served at the top of a site

These paths are under site/src.

| Path | What it has |
|-|-|
| rules/ | The rules and their claims, with no vars or views |
| rules/sitting.stet | One evening's play, which hides the secret. Its parts in rules/sitting/ have the paper's report, the `Proceedings`, the notice on pace and the lemmas |
| rules/saved.stet | What's saved, and what each move does to it |
| game.stet | The page's state. Its part game/actions.stet has what the player can do |
| oath.stet, invitation.stet | The oath and the links, which both ask through question.stet |
| app.stet, views/ | The page, with the claims that cover all of it, and the views that draw it |
| keys.stet, tracery.stet | The shortcuts, and the shapes of the window's panes |
| The other .stet files | The game's words and messages |

The code has a few names of its own. A `group` is a coalition, `brass` is the charter's list of weights, a `Draft` is the notebook's entries, and a `proposal` is the weights in an oath.

Tests are beside the file that they're about, apart from secrecy.tests, tabs.tests and old_saves.tests, which cross several. They share their councils in rules/councils.tests, and their steps in playing.tests, meddling.tests and rules/helpers.tests. At the project's top, the scripts in test/ drive the built page in Chromium, for what a page test can't do.

The page uses Stet's look, icons, data table, dialogs, tabs, toasts, tooltips and shortcuts. It leaves out extra/sortable, since a weight is swapped, left blank or typed over, and sorting would shift everyone else's. It leaves out the shortcuts' help sheet, since two sentences cover the keys. The grid is a data table that moves by data_table/cells. It leaves out data_table/grid, whose cells are selected and typed in, where these are buttons that toggle.
