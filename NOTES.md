# Notes

## Open questions
None.

## Rules that must always hold
1. A figure is flagged exactly when it's outside both the normal range and every accepted explanation for that branch, line and month. The normal range is the branch's own for that month, or the firm's if it has none. Both ends of a range count as inside, and so do an explanation's first and last months.
2. Nobody files a flagged figure without a reason, a range that includes the figure, and the month that it will end. No withdrawal or revision leaves a filed figure with no reason.
3. Nobody widens, extends, rewords or deletes an explanation once it's sent. Asking for other terms makes a new explanation, which covers nothing until it's accepted.
4. Only a reviewer or head office accepts or returns an explanation, or marks a correction as seen, and never for a branch where their account has filed, corrected or explained anything. A decision is final.
5. A manager sees only their own branch, and only its managers file its returns and explain its figures, each in their own name.
6. A correction never erases what was filed before, and keeps its return's lines.
7. Only head office changes lines, normal ranges, branches and people.
8. No line or branch is ever deleted, and a line keeps its unit.
9. Every correction that clears a flag is in the queue until someone marks it as seen, and no other correction is.
10. Nobody joins by an invitation whose known sender has since been disabled or left head office.
11. A branch's own ranges change no other branch's flags, and no other branch's manager learns anything of them.
12. Nobody clears a flag by changing a range, at a branch where their account has filed, corrected or explained anything.
13. Every change of range is recorded for good, and no manager can read that record.
14. Each count of other branches is just what someone would get by opening their returns for that month and counting. A branch is never compared with itself.
15. That comparison changes no flag, no label and nothing about what's in the queue.
16. While its lines stay the same, an unsent return or explanation comes back whole on that device, until its manager discards it, cancels it or signs out. After that, none of it comes back.
17. A return can be filed whenever its form shows nothing to put right.
18. Someone who is moved loses sight of their old branch at once. Once a tab learns that its person's branch or role has changed, it shows nothing that they may no longer see.

| Who | Sees | Does |
|-|-|-|
| A branch manager | Their own branch's returns and explanations, and the normal ranges that apply to it | Files and corrects returns. Sends, revises and withdraws explanations |
| A reviewer | Every branch, and the record of range changes | Accepts or returns explanations. Marks corrections as seen |
| Head office | What a reviewer sees, and everyone's account | What a reviewer does. Sets up lines, ranges, branches and people |
| Anyone else | The sign-in form | Nothing. People join by invitation |

## Other rules
- A return falls due when its month ends, at midnight UTC. It can be filed from the start of that month, and months can be filed in any order.
- A branch owes a return for every month from its first to its last. A branch that's no longer needed is closed, and a line is retired. A closed branch's flag stays in the queue like any other.
- A return needs a figure on every line that's in use when it's first filed.
- A sign-in lasts 30 days. When it runs out, or a password is reset, unsent work waits on the device for that account, and nobody else who signs in there is shown it. Only "Sign out" erases it all.
- Unsent work waits behind "Continue here" if another tab has it, or if an explanation's form would now start differently, as in a new month. Work that nobody has opened for six months is erased.
- If a line is retired while an unsent return is open, it leaves the form, and a notice quotes what was typed on it. The rest stays, and the line is blank if it's put back. If one that was typed on is retired while the return is closed, all that was typed is listed, to copy.
- After someone else changes an open return's lines or figures, its first press only points that out, and asks about anything that both have changed.
- A filed return can be corrected at any time. Its history shows who changed what.
- A correction *clears a flag* when it changes a figure that was flagged just before it into one that's normal or covered. That's judged once, as it's saved, so corrections from before the app recorded this aren't listed. The corrected figure isn't flagged, and needs no reason.
- Each cleared flag is an item under "Corrected after a flag", oldest first, whatever happens later to the figure, its ranges, its line or its branch. Marking one as seen is final, and applies to that item alone. The return's history then shows who saw it and when. There's no limit on how many may be unseen.
- Figures have up to two decimal places and may be negative. An amount can be typed with its line's own unit sign, as £700, and no other. One that's filled in for you reads 24,000 or 24,000.50. A decimal comma is accepted only from a browser whose language isn't English.
- Head office chooses the month that a new range for the firm starts in, and earlier months keep the range that they had. It replaces any change to the firm's that was set for a later month, and leaves branches' own ranges alone.
- Head office can give a branch its own range for a line, or put it back on the firm's, from a first month to an optional last one. That overwrites just those months, or all later ones if there's no last. An own range replaces the firm's even if it's narrower, and screens say when a range is the branch's own. Several lines can be changed for the same months at once, and all are saved or none.
- Only head office opens the screen of a branch's ranges, which has retired lines too. The download has the range that applies to each row, and doesn't say whose it is.
- "Suggest from history" fills in that screen's form and saves nothing. For each line in use, it takes the median of the branch's latest six figures before the first month, flagged or not. The range is that, plus and minus 1 to 100 percent of its size, rounded outward to two decimals. A line gets none if it has under three figures, or the range would exceed the allowed amounts.
- Before any range is changed, head office is told how many filed figures it would newly flag, and how many flags it would clear. If either count is different by the time that they confirm, nothing is saved and they're asked to try again. The same goes for a change to the firm's range if a colleague has changed that line, and for a change to a branch's if they've changed that branch's own ranges. A colleague's change to the firm's range stops a change to a branch's only if it moves either count.
- A change of range judges filed figures again, and the branch owes a reason for any that now needs one. Accepted explanations stay as agreed. The flags that it clears aren't queued.
- If a change of range leaves a waiting explanation with no flagged figure, where it had one, that's closed as "No longer needed". It's then out of the queue, covers nothing, is nobody's reason, and can't be revised. One that runs past the change's last month stays waiting, as does one that includes a figure that the change newly flags. One that's left waiting with no flagged figure is labelled like one that was sent in advance.
- A former manager at head office may change their old branch's range for a month that isn't filed yet, since that clears no flag. It's recorded like any other change.
- The record of range changes has who, when, the branch or the whole firm, the lines, months and new ranges, and both counts, newest first. A new line's first range isn't in it, nor are changes from before the app kept it.
- An explanation can be sent in advance, or for months that have passed. It's in the queue while it waits, even if it has no flagged figure.
- An explanation lasts up to 24 months, and can then be extended by a new review. A reviewer can't take back an acceptance.
- A reviewer who has filed or explained for a branch still sees its items, with a sentence in place of the buttons. Just having been its manager, or having withdrawn a colleague's explanation, doesn't bar anyone. Decisions that they've already made stand.
- Head office may review, so that a small firm needs no separate reviewer. It can't file a return or write an explanation.
- A branch can have 500 explanations that are waiting, or were sent in the past 30 days and withdrawn. It can file or correct 500 times in 30 days.
- A figure that a waiting explanation includes can be filed with no second reason. It stays flagged until that's accepted.
- Under each figure that an explanation lists, a reviewer or head office reads "Other branches above normal: 2 of 3", or "below" for a low figure. The second number is how many other branches have that line on their latest filing for that month, even if they're closed or the line is retired. The first is how many of those are outside their own branch's normal range on the same side, whether flagged or covered. With no such branch it reads "No other branch has this figure yet". The counts are as things stand now, whatever the explanation's status, and are never saved. Managers get no comparison with other branches.
- A waiting explanation is labelled "Figure corrected" if it has no flagged figure, and a correction has taken one from it or from one that it revises. That includes a correction to another flagged figure, outside its range. A correction from before the app recorded these is judged by today's ranges and explanations.
- Revising a waiting explanation withdraws it.
- An explanation is refused if one that's accepted or waiting already includes all of its range and months.
- The list of explanations loads a page at a time. Its search, filters and sorting cover all that the person may see, and are kept in the address. A search finds amounts as the list shows them, so 24,000 finds £24,000 and 24000 doesn't.
- An explanation's chart shows it beside those that are accepted. A line's chart shows every waiting one too.
- Returning an explanation takes a note, and the branch's managers are emailed a link to it.
- An accepted explanation has run out once its last month has ended, unless that month's return is still owed. Until that comes in it's shown as in force, though it covers no later month. Once it has run out, it's in the queue and on the branch's to-do list, until the next month's return is in or isn't owed, its line is retired, or another explanation takes over. That one has to be accepted or waiting, be on the same line, include the next month, and have all of its range, or some of it if it was sent later.
- A flagged figure counts as "ran out" in the month after an explanation ends, and as a fresh surprise after that. If a line has several explanations, a figure or a request is compared with one whose range it meets, where there is one.
- A manager has one branch, and a branch may have several managers. A tab reloads when it learns that its person's role or branch has changed. Their unsent work for the old branch is hidden, and comes back if they're moved back.
- Disabling someone, or moving them out of head office, withdraws every unused invitation that they were the last to send. Undoing that restores none. The list of people shows who invited each. An invitation from before the app recorded senders has none, and isn't withdrawn.
- No two branches or lines share a name, and a month that someone chooses has to be within ten years of today. A return that has grown older than that can still be filed, corrected and explained.
- The limits that README.md gives on second addresses, head office's accounts and a flooded queue stand.
