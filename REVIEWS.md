# Reviews

## 8 January 2027, at 13c4656
Three bugs, all in keeping what a manager hasn't sent yet. I found no wrong flag or count, no way into another branch, and no loss of anything that had been saved.

### Bugs
The right answer to each is this rule in NOTES.md: "A return or an explanation that hasn't been sent is kept on that device, until its manager cancels it or signs out." Each was seen in a scene that starts from `new_firm()` in src/firm.tests, and the first two in Chromium as well.

In each, Ann begins by opening Leeds's November return. She types Wages of 25000 and Refunds of 0. Under Wages she types the reason "Refit of the shop" and the range 24000 to 26000, and chooses January 2027 as the last month. She doesn't file, cancel or sign out.

**1. An unsent return loses its reasons, with no warning.**
- Input: she clicks "Explanations", closes the tab, and opens the return again a minute later. Or she closes the tab on the return itself, and opens it 25 hours later. After 23 hours it's all still there.
- Right answer: the figures, the reason, the range and January 2027 all come back.
- What happened: the figures come back, above "You typed this earlier, and it hasn't been saved". The reason and the range are blank, and the last month is November 2026. Nothing says that anything was lost, and the text is nowhere on the page. An explanation typed on its own screen does last the 25 hours.

**2. An unsent return or explanation is erased when a sign-in runs out.**
- Input: she begins 29 days and 23 hours after she signed in, and closes the tab. Two hours later she opens the return, is asked to sign in, and does. A sign-in lasts 30 days however much it's used, so every manager's runs out about once a month.
- Right answer: it all comes back, since she never signed out.
- What happened: the form is empty, and the figures are gone. It says "Your last change may not have been saved before you left", and quotes just the reason and the range. An explanation typed on its own screen also comes back empty.

**3. An unsent return is sometimes only quoted, and has to be typed again.**
- Input (a): November is already filed, so she's correcting it. She clicks "My branch", and opens the correction again.
- Input (b): there's a third line, Repairs. She types Wages of 20000, Refunds of 700 and Repairs of 800, gives the last two a reason each, and leaves by a link. Head office retires Wages, and she opens the return again.
- Right answer: everything is back in its field, apart from the retired line's figure.
- What happened: in (a) the figures come back, but the reason and the range are blank and the last month is November. In (b) every field is blank, and the figures are listed under "These couldn't be put back". Both times a notice runs the reasons and ranges together, as in “Kettle recall 600 900 Roof leak 750 850”, without their last months. The reasons also end up in that notice if the retired line was blank, or if head office puts back a line that comes before them.

### For the owner to decide
README.md or NOTES.md names each of these gaps. I tried them, and they could hurt.
- **One person can accept their own explanation.** Head office invited admin+leeds@example.com as Leeds's manager, filed £90,000 from it with a reason for £0 to £1,000,000 over 24 months, and accepted that as admin@example.com. An acceptance can't be taken back. Should a reviewer be barred from deciding for a manager whom they invited?
- **Anyone at head office can lock out the rest.** A new account there disabled the first one, which was signed out at once.
- **Enough waiting explanations stop the queue for every reviewer.** Ten managers each sent the 500 that they may, with the longest reasons. The queue then got a 507 for want of memory, though the list of explanations still opened. With nine it was a 162 MB answer. Ordinary use is far from this: 38,400 short ones, at 400 branches over ten years, took the server 3 s.
- **Managers get no comparison,** even on their own explanation's screen, though the ticket asks for it there. That's the open question in NOTES.md.

### What else I tried
- **On the built server:** a stranger and another branch's manager on the queries, reviews and download. Eight decisions at once, eight identical explanations at once, and a restart. The largest amounts, a third decimal, the years 0 and 9999, blank and longest reasons, names that look like formulas, odd pages and sorts, and inviting an address twice.
- **The comparisons:** 150 random filings, corrections and changes of range among eight branches, with figures at and a penny past each end. All 1,973 comparisons matched counting the returns by hand.
- **Size:** 400 branches, 30 lines and ten years, with up to 38,400 figures newly flagged by changes of range. Neither a change nor the queue then took over 0.5 s. In Chromium, a queue of 800 explanations took 6.5 s to appear, and each Accept took over a second to ask for confirmation.
- **On the page:** odd ways of typing an amount, a double click, a lost reply and a reload, and a phone's width. While a form was open, I had a colleague file, a reviewer accept, and head office add a line, change a range or move the manager.

## 8 January 2027, a second look, at 67f1e0d
Four more bugs, all in the page. I found no wrong flag, no loss of anything that had been saved, and no answer from the server to someone who shouldn't have it. The code is the same as in the review above, so its three bugs are still open.

### Bugs
Each was seen in Chromium against the built server, with the firm in src/firm.tests. In 1, 3 and 4, Ann begins as she does above: November's return has Wages of 25000, Refunds of 0, the reason "Refit of the shop", the range 24000 to 26000 and January 2027, and isn't filed.

**1. After "Keep mine", a return can't be filed without throwing it away.**
- Input: while her form is open, head office retires Refunds. She presses "File return", and is told "Rows: “0” was removed while you were editing, and you've changed it", with the buttons "Keep mine" and "Use theirs". She chooses "Keep mine", and presses "File return" again.
- Right answer: the return is filed with Wages alone, or the form shows her something that she can put right. NOTES.md asks only for a figure on every line that's in use, and she has given that.
- What happened: every press gets "Those aren't the lines of this return.", though the form shows just Wages, and the two buttons have gone. It's the same after retyping the figure, after a reload, and in a new tab. She could only file after pressing "Cancel", which erased all that she'd typed, and nothing told her to do that. "Use theirs" works.

**2. A manager who has been moved still sees their old branch by going back.**
- Input: Ann has filed November with a reason. She opens that return, and then clicks "My branch". Head office moves her to York, and her screen changes to York's. She presses the browser's Back button, on a slow connection or with none.
- Right answer: she isn't shown Leeds's return. NOTES.md says "Someone who is moved loses sight of their old branch at once."
- What happened: Leeds's figures, reason and history are shown until the server answers. That was 2 s with a delay of 2 s. Offline, 90 s after the move, they were still there when I stopped watching 20 s later, under "This page couldn't be brought up to date". The same happens for an instant to a reviewer who is made a manager. It's only what that tab had already loaded, and the server does refuse her.

**3. "Continue here" brings a return to a second tab without its reasons.**
- Input: she leaves her tab open, opens the same return in another, and presses "Continue here" under "You typed this in another tab".
- Right answer: the reason, the range and January 2027 come with the figures, since an unsent return "is kept on that device". An explanation on its own screen does come whole.
- What happened: the figures come, the reason and the range are blank, and the last month is November 2026. The first tab's form goes blank, so the reason shows in neither, and nothing says that it was left behind. It does come back if she presses "Continue here" in the first tab, or closes that and reloads the second.

**4. "Discard" leaves a return's reasons in the form.**
- Input: she clicks "My branch", opens the return again, and presses "Discard" beside "You typed this earlier, and it hasn't been saved". The form looks empty. She types Wages of 23000.
- Right answer: the reason and the range are blank, and the last month is November 2026, as they are after "Cancel".
- What happened: "Refit of the shop", 24000 to 26000 and January 2027 are all filled in again. Where an earlier explanation was accepted, the discarded terms also take the place of the suggested ones. I discarded £1,000 to £90,000 until June, typed only the figures and a new reason, and those terms were sent for review.

### For the owner to decide
- **Should a change to the firm's range stop a colleague's change to a branch's?** Head office was asked to confirm putting Leeds back on the firm's Wages, of £18,000 to £22,000. A colleague then made those £10,000 to £40,000. The first change was saved with no second question, since neither count had moved. NOTES.md says that nothing is saved "if a colleague has changed that line, or that branch's own ranges", which may or may not be meant to cover this.
- **A closed branch's flag can stay in the queue for good.** I returned Leeds's explanation, closed Leeds and disabled its manager. The figure stays under "With the branches", and a reviewer can do nothing about it. It only goes if someone is made its manager, or head office changes the range.
- **Should a search find an amount without its comma?** In the list of explanations, 24,000 finds a range of £24,000, and 24000 finds nothing, though a manager may have typed it that way.

### What else I tried
- **Mail, through a relay of my own:** an address that's refused and a full mailbox among good ones, accented addresses, and an outage with the server killed during it. The rest of the mail arrived, and its links were right.
- **Accounts:** two people at head office demoting each other at once, 40 times, which always left one in charge. Restarting with ADMIN_EMAIL set to a disabled account, a manager's address or a new one. An expired invitation, and a stranger asking to reset an invited address.
- **Saved data:** killing the server four times while two branches filed, which lost no return that had been confirmed. Upgrading data that was saved at cea8189, with a correction, decisions and an unused invitation.
- **Time:** leaving the queue and two to-do lists open past the end of a month. They caught up by themselves.
- **In Chromium:** a second person at the same browser, Back after signing out and during an Accept, filing offline, and drafts for two months or two lines at once. A revision that overtakes a reviewer's note, suggestions over typed ranges, a 30-line return by keyboard, searching on a slow connection, and charts in the millions. With 400 branches and 30 lines, the board and the set-up screens opened in under a second.
- **Not tried:** the Docker image and out/backup.
