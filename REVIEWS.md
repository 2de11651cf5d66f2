# Reviews

## 2027-01-08, at 9502071

One small bug, in the paper's link. None was found in the votes, the clerk, the favors, the notice on pace or the stars.

### What was tried

All of this was in the built page, in Chromium.

- Thirty random sittings across the levels, each in two tabs, with reloads, at 320, 375 or 1,280 px. Every result, warning, count, suggestion, strike, notice, star and review agreed with a separate model. So did the par of all 999 Newcomer charters.
- Broken and odd links, odd entries in the notebook, keys with Ctrl or under a dialog, a double tap, Back, and dark mode.
- Storage that's full or blocked. Play goes on, and the page says that it couldn't save.
- A tab on the page from before favors, rebuilt with today's Stet. Once the new page had been opened, the old one said that it couldn't save, and dropped nothing. That's better than README.md's limit.
- Fifteen lopsided motions in each of 19 Chief Whip charters. The slowest vote took 230 ms.

### Bugs

**1. After Back, the paper copies a link to the wrong charter.**

- Input: in one tab, finish Newcomer 1 and leave the Gazette open. Go to `/?level=old_hand&charter=7`, and finish that too. Press the browser's Back, which shows the Gazette for Old Hand 7, and click "Copy a link to this charter".
- Right answer: `/?level=old_hand&charter=7`. README.md says that "the paper has a link for a friend to play the same one".
- What it did: it said "Copied", and the clipboard held `/?level=newcomer&charter=1`, so the friend would get another puzzle. Closing the paper and opening it again gives the right link.

### For the owner to decide

README.md or an earlier closing note names each of these. Each was seen, and could hurt a player.

1. **The notice on pace is often late.** Take and put every suggestion in Newcomer 668 or Chief Whip 534, whose par is 10. The pace is lost at 11 spent, but the desk goes on warning of a favor's cost until 15. By the model, that way of playing gets a late notice in 662 of the 999 Newcomer charters, mostly by one move. The ticket asks for it "for a player who has spent too much". Should the par be public, so that it can be prompt?
2. **A killed browser loses moves without a word.** In Newcomer 1, DEFG was put, and eight seconds later ABDG and BCEFG. Chromium was killed two seconds after that, and reopened with only the first. Is that acceptable?
3. **Two tabs that vote in the same millisecond lose a vote.** After DEFG, one put ABDG and the other BCEFG. Both said "The motion has passed", and only BCEFG was kept, in ten tries of ten. It took a script to do it.
4. **A link replaces a finished sitting whose paper hasn't been read.** Put the bill and then open a link to another charter. Nothing is asked, and the stars and the review are gone. Should it ask?
5. **The clerk charges for a result that's certain.** In Chief Whip 29 he says that all seven together "could go either way", and putting it spends a motion, though every puzzle is drawn so that it passes. Charters 47 and 857 allow the same. Should the charter say that it passes?
6. **A weight's field cuts a long entry short.** Entering 1000 leaves 100, and 19 pasted with two spaces before it leaves 1. Neither is named as unreadable. Should they be?

## 2027-01-08, at a58d627

No new bug. This review looked where the one above didn't. The code hasn't changed since that one, so its bug and its six questions stand.

### What was tried

All of this was in the released page, in Chromium.

- All 2,997 charters, each begun from the New council dialog. They match the fingerprints in slow/every_charter.stet, so the browser draws the same puzzles as the native build. No two at a level are the same.
- Thirty random sittings against a separate model, for what the last review's didn't list: the findings, the motions cited for a ranking, the reasons for a warning, every pane's tip, the notebook's sums, and the paper's mistakes, prices, labels and power. The oaths included all zeros, 999s and doubled weights. Everything agreed.
- Double clicks and taps on eleven buttons, from the favors to Begin, at six sizes, with a phone on its side among them. Also Enter held on "Swear to these", a second tap on a slow Begin, and Escape in stacked dialogs. Nothing was done twice or unasked.
- Back and Forward over an open oath, a link's question and a suggestion. A save cut short while the page was in the history. Sorting the minutes and then voting. Editing the middle of an entry, undo, and odd charter numbers.
- Forced colors, default fonts of 20 to 32 px, and a window of 320 by 256. It stays playable. Forced colors blank the swatches in the window's key, and a 24 px font at 375 px runs the notebook's names together.
- Lopsided motions mixed with favors in five Chief Whip charters, with the processor slowed four times. A vote or a favor took at most 0.75 s, and a reload or the paper about 2 s. Beginning Chief Whip 414, the slowest charter to draw, took 3 to 5 s.

### For the owner to decide

Each was seen. None is plainly wrong, but each could hurt a player.

1. **One stray key can cost a favor.** In Newcomer 1, click "Suggest a motion", press V, and then press Space, as if to scroll. The button still has the focus, so a second favor is charged. That's how buttons work, but README.md says "No single key asks a favor, since a slip would cost one". Should a vote take the focus off it?
2. **Clearing the site's data wipes an open game without a word.** With two motions put in Old Hand 7, clearing local storage turned the open page into a fresh Newcomer 1, with no message. README.md names the loss. But an open page whose save was only spoiled kept its sitting, and saved it again. Should this one too, or at least say what happened?
3. **An oath lapses in silence.** Open "Swear to these weights?", begin another charter by a link in the same tab, go Back and click "I so swear". Rightly, no oath is taken, but the dialog just closes, as it does when one is. Should the player be told?
4. **Other keyboards are only partly served.** With a Russian layout's key events, A, B and N did nothing. The notebook says that the full-width "１０" and the Arabic "١٠" can't be read, though the charter number's field takes "７" and "٧". Should both work?
