# Notes

## Open questions
None.

## Rules that must always hold
1. A figure is flagged exactly when it's outside both the normal range and every accepted explanation for that branch, line and month. The normal range is the branch's own for that month, even if that's narrower, or the firm's if it has none. Both ends of a range count as inside, and so do an explanation's first and last months.
2. Nobody files a flagged figure without a reason, a range that includes the figure, and the month that it will end. No withdrawal or revision leaves a filed figure with no reason.
3. Nobody widens, extends, rewords or deletes an explanation once it's sent. Asking for other terms makes a new explanation, which covers nothing until it's accepted.
4. Only a reviewer or head office accepts or returns an explanation, or marks a correction as seen, and each decision is final. Nobody does either, or clears a flag by changing a range, at a branch where their account has filed, corrected or explained anything.
5. A manager sees only their own branch, and only its managers file its returns and explain its figures, each in their own name.
6. Someone who is moved loses sight of their old branch at once. A tab reloads when it learns that its person's role or branch has changed, and shows nothing that they may no longer see. That includes their unsent work for the old branch, which comes back if they're moved back.
7. Only head office changes lines, normal ranges, branches and people. No line or branch is ever deleted, and a line keeps its unit.
8. Nobody joins by an invitation whose known sender has since been disabled or left head office. Either of those withdraws every unused one that they were the last to send, and undoing it restores none. An invitation from before the app recorded senders has none, and isn't withdrawn.
9. A correction never erases what was filed before, and keeps its return's lines. It *clears a flag* if it changes a flagged figure into one that's normal or covered, which is judged once, as it's saved. Each flag that it clears is in the queue until someone marks that one as seen, whatever becomes of the figure, its ranges, its line or its branch. No other correction is in the queue, and nor is one from before the app recorded this.
10. A branch's own ranges change no other branch's flags, and no other branch's manager learns anything of them.
11. Every change of range is recorded for good, and no manager can read that record. A new line's first range isn't a change, and the record has none from before the app kept it.
12. Each count of other branches is just what someone would get by opening their returns for that month and counting. A branch is never compared with itself, and the comparison changes no flag, no label and nothing about what's in the queue.
13. While its lines stay the same, an unsent return or explanation comes back whole on that device, and only for that account. It outlasts a sign-in that runs out and a password reset. Once its manager discards it, cancels it or signs out, or nobody has opened it for six months, none of it comes back. It waits behind "Continue here" if another tab has it, or if an explanation's form would now start differently, as in a new month.
14. A return can be filed whenever its form shows nothing to put right. If someone else has changed its lines or figures while it's open, the first press only points that out, and asks about anything that both have changed.

## Other rules
### Returns
- A branch owes a return for every month from its first to its last. Each can be filed from the start of its month, in any order, and falls due when the month ends, at midnight UTC.
- A return needs a figure on every line that's in use when it's first filed. It can be corrected at any time, and its history shows who changed what, and who marked a correction as seen and when.
- Figures have up to two decimal places and may be negative. An amount can be typed with its line's own unit sign, as £700, and no other. One that's filled in for you reads 24,000 or 24,000.50. A decimal comma is accepted only from a browser whose language isn't English.
- If a line is retired while an unsent return is open, it leaves the form, and a notice quotes what was typed on it. The rest stays, and the line is blank if it's put back. If one that was typed on is retired while the return is closed, all that was typed is listed, to copy.

### Explanations
- An explanation lasts up to 24 months, and can be sent in advance or for months that have passed. It's refused if one that's accepted or waiting already includes all of its range and months. Revising one that's waiting withdraws it.
- A figure that a waiting explanation includes can be filed with no second reason. It stays flagged until that's accepted.
- Returning an explanation takes a note, and the branch's managers are emailed a link to it.
- An accepted explanation has run out once its last month has ended, unless that month's return is still owed. Until that comes in it's shown as in force, though it covers no later month. Once it has run out, it's in the queue and on the branch's to-do list, until the next month's return is in or isn't owed, its line is retired, or another explanation takes over. That one has to be accepted or waiting, be on the same line, include the next month, and have all of its range, or some of it if it was sent later.
- The list of explanations loads a page at a time. Its search, filters and sorting cover all that the person may see, and are kept in the address. A search finds amounts as the list shows them, so 24,000 finds £24,000 and 24000 doesn't.
- An explanation's chart shows it beside those that are accepted. A line's chart shows every waiting one too.

### Reviewing
- The queue has every waiting explanation, even one with no flagged figure, and every flagged figure, even a closed branch's. Flags that corrections cleared are under "Corrected after a flag", oldest first, with no limit on how many may be unseen.
- A flagged figure counts as "ran out" in the month after an explanation ends, and as a fresh surprise after that. If a line has several explanations, a figure or a request is compared with one whose range it meets, where there is one.
- A waiting explanation is labelled "Figure corrected" if it has no flagged figure, and a correction has taken one from it or from one that it revises. That includes a correction to another flagged figure, outside its range. A correction from before the app recorded these is judged by today's ranges and explanations.
- Under each figure that an explanation lists, a reviewer or head office reads "Other branches above normal: 2 of 3", or "below" for a low figure. The second number is how many other branches have that line on their latest filing for that month, even if they're closed or the line is retired. The first is how many of those are outside their own normal range on the same side, whether flagged or covered. With no such branch it reads "No other branch has this figure yet". The counts are as things stand now, whatever the explanation's status. Managers get none.
- A reviewer whom rule 4 bars still sees the branch's items, with a sentence in place of the buttons, and their earlier decisions stand. Just having been its manager, or having withdrawn a colleague's explanation, bars nobody. Nor is anyone barred from changing a range for a month that isn't filed yet, since that clears no flag.

### Ranges
- A new range for the firm starts in the month that head office chooses. It replaces any change to the firm's that was set for a later month, and leaves earlier months and branches' own ranges alone.
- Head office gives a branch its own range for a line, or puts it back on the firm's, from a first month to an optional last one. That overwrites just those months, or all later ones if there's no last. Several lines can be changed at once, even retired ones, and all are saved or none. Only head office opens that screen. Other screens say when a range is the branch's own, and the download gives each row's range without saying whose it is.
- "Suggest from history" fills in that screen's form and saves nothing. For each line in use, it takes the median of the branch's latest six figures before the first month, flagged or not. The range is that, plus and minus 1 to 100 percent of its size, rounded outward to two decimals. A line gets none if it has under three figures, or the range would exceed the allowed amounts.
- Before either kind of change, head office is told how many filed figures it would newly flag, and how many flags it would clear. Nothing is saved, and they're asked to try again, if by the time that they confirm either count is different, or a colleague has changed the same thing. That's the line for a change to the firm's range, and the branch's own ranges for a change to those.
- A change judges filed figures again. The branch owes a reason for any that now needs one, accepted explanations stay as agreed, and the flags that it clears aren't queued. A waiting explanation whose last flagged figure it clears is closed as "No longer needed", and is then out of the queue, covers nothing, is nobody's reason and can't be revised. It stays waiting if it runs past the change's last month, or includes a figure that the change newly flags. With no flagged figure, it's then labelled like one that was sent in advance.
- The record of changes has who, when, the branch or the whole firm, the lines, months and new ranges, and both counts, newest first.

### Set-up
- A manager has one branch, and a branch may have several managers.
- A branch that's no longer needed is closed, and a line is retired. No two branches or lines share a name.
- A month that someone chooses has to be within ten years of today. A return that has grown older than that can still be filed, corrected and explained.
