# Reviews

## 8 January 2027, at 13c4656
Three bugs, all in keeping what a manager hasn't sent yet. I found no wrong flag or count, no way into another branch, and no loss of anything that had been saved.

### Bugs
The right answer to each is this rule in NOTES.md: "A return or an explanation that hasn't been sent is kept on that device, until its manager cancels it or signs out." Each was seen in a scene that starts from `new_firm()` in src/firm.tests, and the first two in Chromium as well.

In each, Ann begins by opening Leeds's November return. She types Wages of 25000 and Refunds of 0. Under Wages she types the reason "Refit of the shop" and the range 24000 to 26000, and chooses January 2027 as the last month. She doesn't file, cancel or sign out.

**1. An unsent return loses its reasons, with no warning.**
- Input: she clicks "Explanations", closes the tab, and opens the return again a minute later. Or she closes the tab on the return itself, and opens it 25 hours later. After 23 hours it's all still there.
- Right answer: the figures, the reason, the range and January 2027 all come back.
- What happened: the figures come back, above "You typed this earlier, and it hasn't been saved". The reason and the range are blank, and the last month is November 2026. Nothing says that anything was lost, and the text is nowhere on the page. An explanation typed on its own screen does last the 25 hours.

**2. An unsent return or explanation is erased when a sign-in runs out.**
- Input: she begins 29 days and 23 hours after she signed in, and closes the tab. Two hours later she opens the return, is asked to sign in, and does. A sign-in lasts 30 days however much it's used, so every manager's runs out about once a month.
- Right answer: it all comes back, since she never signed out.
- What happened: the form is empty, and the figures are gone. It says "Your last change may not have been saved before you left", and quotes just the reason and the range. An explanation typed on its own screen also comes back empty.

**3. An unsent return is sometimes only quoted, and has to be typed again.**
- Input (a): November is already filed, so she's correcting it. She clicks "My branch", and opens the correction again.
- Input (b): there's a third line, Repairs. She types Wages of 20000, Refunds of 700 and Repairs of 800, gives the last two a reason each, and leaves by a link. Head office retires Wages, and she opens the return again.
- Right answer: everything is back in its field, apart from the retired line's figure.
- What happened: in (a) the figures come back, but the reason and the range are blank and the last month is November. In (b) every field is blank, and the figures are listed under "These couldn't be put back". Both times a notice runs the reasons and ranges together, as in “Kettle recall 600 900 Roof leak 750 850”, without their last months. The reasons also end up in that notice if the retired line was blank, or if head office puts back a line that comes before them.

### For the owner to decide
README.md or NOTES.md names each of these gaps. I tried them, and they could hurt.
- **One person can accept their own explanation.** Head office invited admin+leeds@example.com as Leeds's manager, filed £90,000 from it with a reason for £0 to £1,000,000 over 24 months, and accepted that as admin@example.com. An acceptance can't be taken back. Should a reviewer be barred from deciding for a manager whom they invited?
- **Anyone at head office can lock out the rest.** A new account there disabled the first one, which was signed out at once.
- **Enough waiting explanations stop the queue for every reviewer.** Ten managers each sent the 500 that they may, with the longest reasons. The queue then got a 507 for want of memory, though the list of explanations still opened. With nine it was a 162 MB answer. Ordinary use is far from this: 38,400 short ones, at 400 branches over ten years, took the server 3 s.
- **Managers get no comparison,** even on their own explanation's screen, though the ticket asks for it there. That's the open question in NOTES.md.

### What else I tried
- **On the built server:** a stranger and another branch's manager on the queries, reviews and download. Eight decisions at once, eight identical explanations at once, and a restart. The largest amounts, a third decimal, the years 0 and 9999, blank and longest reasons, names that look like formulas, odd pages and sorts, and inviting an address twice.
- **The comparisons:** 150 random filings, corrections and changes of range among eight branches, with figures at and a penny past each end. All 1,973 comparisons matched counting the returns by hand.
- **Size:** 400 branches, 30 lines and ten years, with up to 38,400 figures newly flagged by changes of range. Neither a change nor the queue then took over 0.5 s. In Chromium, a queue of 800 explanations took 6.5 s to appear, and each Accept took over a second to ask for confirmation.
- **On the page:** odd ways of typing an amount, a double click, a lost reply and a reload, and a phone's width. While a form was open, I had a colleague file, a reviewer accept, and head office add a line, change a range or move the manager.
