# Explain It Once

Monthly branch returns, in which an accepted explanation keeps covering an odd figure for an agreed range and time. Head office sets each line's normal range, and can give a branch its own for some months, under Set-up, Branches, Ranges. A manager is asked for a reason as soon as they type a figure that needs one. A reviewer sees only fresh surprises, explanations that have run out and corrections that cleared a flag, and decides on each explanation beside its chart, and a count of the other branches that were odd too. NOTES.md has the rules.

| Who | Sees | Does |
|-|-|-|
| A branch manager | Their own branch's returns and explanations, and the normal ranges that apply to it | Files and corrects returns. Sends, revises and withdraws explanations |
| A reviewer | Every branch, and the record of range changes | Accepts or returns explanations. Marks corrections as seen |
| Head office | What a reviewer sees, and everyone's account | What a reviewer does. Sets up lines, ranges, branches and people. Can't file a return or write an explanation |
| Anyone else | The sign-in form | Nothing. People join by invitation |

    ADMIN_EMAIL=you@example.com ADMIN_PASSWORD=a-long-password stet run --watch

Open http://127.0.0.1:8081 and sign in with those, as head office. The first screen leads you through adding lines, branches and people. Everyone else joins by an emailed link, which `stet run` prints. That command and `stet test` need Node 22.15 or later.

## What's proved, and what's tested
### What's saved
These are proved for every mutation, and the store also checks each change against them as it runs.
- Nobody files a flagged figure without a reason whose range and months include it, and no withdrawal or revision takes a filed figure's reason away. A figure can still come to need one, when a reviewer returns its explanation or head office changes its range.
- Only someone who has been given a branch files its returns, or sends or withdraws its explanations. Each is saved as that branch's, in that person's name. That only managers have a branch is tested.
- A correction never erases what was filed before. It's saved after the filing that it corrects, and has the same lines.
- A correction records which flagged figures it changes, each with both amounts and whether the new one was then normal or covered. That record never changes.
- An explanation is about a real line, starts out waiting, is decided at most once, and is never widened, extended, reworded or deleted.
- Only a reviewer or head office accepts or returns one, or marks a correction as seen, and never from an account that has filed, corrected or explained anything for that branch.
- Only a correction that cleared a flag is marked as seen. That's done once, in the reviewer's own name, and never undone.
- Only head office changes lines, the firm's ranges, a branch's own ranges, branches, who manages which, and who is recorded as having invited whom. The same for roles and accounts is only tested.
- Nobody clears a flag by changing a range, at a branch where their account has filed, corrected or explained anything.
- Every change of range adds to the record of them, in its maker's name and with its time. An entry is never changed or removed. Only a change of range closes an explanation as "No longer needed".
- No line or branch is deleted, a line keeps its unit, and a manager is only given a branch that exists.

These are proved of particular actions.

| Proved | Only tested |
|-|-|
| If filing saves a return, it has the month that was asked for, and the figures that the server answers with | That the return is saved at all, with the figures, reasons and terms that were typed. Merging two people's corrections |
| An explanation that's sent by itself is saved with the line, terms and reason that were given | |
| Accepting or returning an explanation, or marking a correction as seen, changes that one and no other | That the reviewer's note is saved with a returned explanation |
| A new range for the firm applies from its month on. It leaves earlier months, other lines and branches' own ranges alone | |
| A change to a branch's own ranges overwrites just the lines and months that were given, and changes no other branch's flags | |
| Either kind of change is recorded with its branch, lines, months and ranges | Its counts of the figures that it newly flags, and of the flags that it clears |
| Either kind closes just the waiting explanations whose last flagged figure it clears, apart from any that run past its last month | |

Three rules aren't proved, but are checked on every change, which is refused if it breaks one:
- A branch stays within the limits on how much it can send in.
- A change of range has the counts that head office was shown.
- No unused invitation is left whose known sender is disabled or has left head office. Recording the sender, and withdrawing a leaver's invitations, are only tested.

### What's shown
These are proved of the server's answers, given what's saved. How the page shows them is only tested. A branch's figures are those on its latest filing for each month.

| Proved | Only tested |
|-|-|
| A return lists just its figures. Each is flagged exactly when it's outside every accepted explanation for its branch, line and month, and outside its branch's own range for that month, or the firm's if there's none | The range and the explanation that are shown beside a figure, whether that range is marked as the branch's own, the history of corrections and of who saw them, and the form's warnings and its reading of amounts as someone types |
| An explanation that isn't accepted hides no flag, and adding one never flags a figure that had passed | |
| Once anything has been sent in, no reviewer is refused the queue, and a manager never gets it. It has every waiting explanation, every one that has just run out, and every flagged figure | The order of those, the month's counts at the top, and labels such as "Fresh surprise" and "Figure corrected" |
| The queue's corrections are just those that were saved as clearing a flag and haven't been marked as seen, oldest first. Each has its branch, line, month, amounts and time | The names beside them, and who gets the buttons or a sentence in their place |
| Each other item in the queue is a waiting explanation, one that has just run out, or a flagged figure with no reason. An explanation there has the terms and reason that were sent | The names, the normal range and the chart beside it |
| In the queue and on an explanation's screen, a reviewer gets two counts for each listed figure: the other branches that have that line and month, and those of them that are outside their normal range on the same side. A branch never counts itself, and a manager gets no counts. Comparing changes nothing else about the explanation, such as its flags or label | The sentence that shows the counts, including whether it says "above" or "below". That an explanation's own screen lists the right figures |
| The explanation that's picked as "Agreed before" is in force or has just ended. If any such one overlaps the new figure or range, so does the one that's picked | That the form and the queue show the one that was picked |
| The figures that a branch is asked to explain are just its flagged ones that have no reason, and it's told of just the explanations that have just run out | The returns that are due |
| The board is for just reviewers and head office, and has a row for every branch. Each cell has the filed figure and its flag, and is empty only if there's no such figure | Which lines get a column, the month that it opens on, its counts, who has filed, and the download |
| The list of explanations sends at most 1,000 at a time | Which ones: its search, filters, order, pages and total |
| The record of range changes is for just reviewers and head office | What it lists, and in what order |
| Given the middle figures, a suggested range is their average plus and minus the percentage, rounded outward by less than a penny. It's then left out only if it would be too large | Finding the middle of the latest six figures, and needing at least three. The screen of a branch's ranges |
| A branch's returns and explanations can be read by its managers, reviewers and head office, and nobody else | |
| No answer or refusal on a manager's screens depends on what other branches have filed or explained, on their own ranges or on the record of changes. This is for the seven queries that src/privacy.stet lists | The same for mutations, and for any query that isn't listed there. Nothing checks how long an answer takes |

### Where the proofs stop
Everything else is only tested, including the page, the charts and the mail. Most of the proofs would still hold if the server refused every call. So it's only tested that a proper call gets through, except for the queue, the board and the record of changes.

Random runs of filing, correcting, explaining, revising, withdrawing, deciding, marking, retiring, closing and changing the firm's or a branch's ranges are compared with a plain model. After each step, it has to agree on what's refused, and on a change's counts, the ranges, the returns, the queue, each explanation's figures and comparisons, the to-do lists, the board and the download. Its clock stays in one month, so only fixed scenes test time passing. It has two branches, so other random runs check the comparisons among five, by opening their returns and counting. Invitations have a model of their own, in src/people.tests.

These rules are the page's, so they're only tested.
- **Unsent work comes back whole, until it's given up.** Each form is left in ten ways and given up in five, and every field on the screen is compared. The work is kept in the browser's storage. If a sign-in just runs out, the app shows it to nobody else, but someone who inspects that browser's storage could read it. So sign out of a shared computer.
- **A return can be filed whenever its form shows nothing to put right.** Random runs change its lines and figures while the form is open.
- **Someone who is moved loses sight of their old branch,** even by going back. A tab that's offline can't learn of the move, so it can still show what it had already loaded, until it's online again.

The proofs trust Stet's store and sign-in. They don't rule out a panic, or a screen that fails to open because its answer needs too much memory, as the queue can (see below). The rules about what's saved cover this code's changes, so they say nothing of rows that another release saved.

The rules go by accounts, and the app can't tell that two addresses are one person. So someone at head office can invite a second address of theirs as a manager, and accept what it sends, or join by one before they leave. The list of people shows who invited each account, so that this can be checked. Anyone at head office can also demote or disable anyone else there.

A reviewer's screens read every branch's whole history. With 400 branches, 30 lines and ten years of returns, each query took under 0.3 s. With 72,000 explanations, the first page of their list was 30 KB and took 0.1 s, and a search took 0.2 s. The list, the queue and the board still hold all of that history while they answer, within a request's 256 MiB. They loaded with 72,000 reasons of 2,000 characters. slow/long_history.py checks the list at 72,000, and isn't part of the gate.

test/flood.py checks that one manager who sends in all that they can in 30 days doesn't stop those screens. The script also gives a branch its own range for every line and month. In a trial by hand, ten such managers did stop the queue. A change to the firm's range judges every branch again, while other changes wait. With 400 branches over ten years it took 0.3 s, or 0.6 s when it closed 48,000 explanations, which slow/wide_change.py checks. The queue couldn't open while that many were waiting.

At that size, comparing branches made no measurable difference to a queue of 800 explanations for one month. When waiting explanations spanned every line and month of the ten years, it took 1.4 s in place of 0.3 s. An explanation's screen took a reviewer 0.01 s for a recent month that every branch had filed, and up to 0.12 s otherwise.

A return's whole draft is stored as it's typed. With 30 lines that took about 15 ms a key in Chromium, or 34 ms when every line had a long reason. With 100 lines it took 60 ms, or 360 ms.

## The code
Start with share/flags.stet, which has the rule that flags a figure, and share/own_ranges.stet. Then read src/records.stet and src/state.stet for what's saved and how it may change, and src/access.stet for who may see it. src/facts.stet defines the brief's words for the claims, and src/privacy.stet is only a proof. src/range_changes.stet has what any change of range does, and src/comparisons.stet counts the other branches. The other files in src/ serve the screens in site/src/. Each .tests file tests its namesake, apart from src/firm.tests, the firm that most of them use, and src/model.tests, the model that src/random_runs.tests compares the server with. Four more test the page: src/forms.tests has their helpers, src/unsent.tests interrupts and leaves the forms, src/retiring.tests changes a return's lines under its form, and src/moving.tests moves people who have a tab open.

The page uses Stet's look, data tables, dialogs, menus, tabs, toasts, tooltips and icons. It leaves out:
- The data table's editable grid, since a return is sent whole, and a flagged figure opens a form under its line. A branch's ranges are sent whole too.
- A data table for the queue's corrections, which are a to-do list in a fixed order, like the queue's other lists.
- The range slider, since a range is exact to the penny and has no natural limits.
- The combobox, since the lists to choose from are short, or in an order that a plain select can be typed through.
- The diff view, since a correction changes a few numbers, which a sentence shows better.

Stet has no part for charts, so site/src/chart.stet draws them. Its own fields refuse a unit's sign, so amounts use those in site/src/amount_fields.stet.

## Putting it online
For a hosting service, run `stet release --verify --target x86_64-linux-gnu` and then `stet deploy docker`, which adds a Dockerfile and out/backup. Ship everything in out/, and give it these settings. `stet doc DEPLOY BACKUPS` has the rest.
- HOST=0.0.0.0 serves other machines, and PORT is 8080 by default. HOSTS lists the names that people call it by, separated by commas, such as notes.example.com or a router's nas.lan or nas.fritz.box. The server refuses any other, apart from an address or a local name such as localhost.
- STET_BEHIND_PROXY=https says that a proxy in front of it handles TLS. With no proxy, as on a local network, set it to `none`. Passwords and cookies then travel unencrypted.
- DATA is the folder that it saves in, which has to be on a disk that lasts. After the first start, set DATA_THERE=1, so that it won't start empty if that disk is missing. Back it up with `out/backup --from FOLDER --to NEW_FOLDER`, and never with cp. Take a backup before an upgrade, since a release can't read the fields and tables that a later one has added.
- ADMIN_EMAIL and ADMIN_PASSWORD add the first account at head office. Use an address that's yours, since its mail can reset the password. If nobody there can sign in, a new address adds another.
- SMTP is the mail relay's HOST:PORT, and SMTP_LOGIN is user:password@HOST if it needs a login. MAIL_FROM is the sender's address, and SITE_URL is where a mail's links lead. Nobody can be invited without these, unless SMTP=log prints the mail instead.
