# Explain It Once

Monthly branch returns, in which an accepted explanation keeps covering an odd figure for an agreed range and time. Head office sets each line's normal range. A manager is asked for a reason as soon as they type a figure that needs one. A reviewer sees only fresh surprises and explanations that have run out, and decides on each beside its chart. NOTES.md has the rules, and the questions that the brief leaves open.

    ADMIN_EMAIL=you@example.com ADMIN_PASSWORD=a-long-password stet run --watch

Open http://127.0.0.1:8081 and sign in with those, as head office. The first screen leads you through adding lines, branches and people. Everyone else joins by an emailed link, which `stet run` prints. That command and `stet test` need Node 22.15 or later.

## What's proved, and what's tested
### What's saved
These are proved for every mutation, and the store also checks each change against them as it runs.
- Nobody files a flagged figure without a reason whose range and months include it, and no withdrawal or revision takes a filed figure's reason away. A figure can still come to need one, when a reviewer returns its explanation or head office changes its range.
- Only someone who has been given a branch files its returns, or sends or withdraws its explanations. Each is saved as that branch's, in that person's name. That only managers have a branch is tested.
- A correction never erases what was filed before. It's saved after the filing that it corrects, and has the same lines.
- An explanation is about a real line, starts out waiting, is decided at most once, and is never widened, extended, reworded or deleted.
- Only a reviewer or head office accepts or returns one, and never from the account that wrote it.
- Only head office changes lines, ranges, branches, and who manages which. The same for roles and accounts is only tested.
- No line or branch is deleted, a line keeps its unit, and a manager is only given a branch that exists.

It's also proved that a saved filing has the month that was asked for and the figures that the server answers with, and that a new normal range is saved from its month on, leaving earlier months and other lines alone. An explanation that's sent by itself is saved with the line, terms and reason that were given, and accepting or returning one does just that, to just that one. Merging two people's corrections is only tested. The limits on how much a branch can send in are checked on every change.

### What's shown
These are proved of the server's answers, from the saved rows on. A branch's figures are those on its latest filing for each month.

| Proved | Only tested |
|-|-|
| A return lists just its figures. Each is flagged exactly when it's outside both that month's normal range and every accepted explanation for its branch, line and month | The range and the explanation that are shown beside a figure, the history of corrections, and the form's warnings as someone types |
| An explanation that isn't accepted hides no flag, and adding one never flags a figure that had passed | |
| Once anything has been sent in, every reviewer gets the queue, and a manager never does. It has every waiting explanation, every one that has just run out, and every flagged figure | Its order, its counts, and labels such as "fresh surprise" |
| Each item in the queue is a waiting explanation, one that has just run out, or a flagged figure with no reason. An explanation there has the terms and reason that were sent | The names, the normal range and the chart beside it |
| Of the explanations that are in force or have just ended, the rule that picks what was agreed before takes one whose range meets the figure or request, if any does | That the form and the queue show the one that it picked |
| The figures that a branch is asked to explain are just its flagged ones that have no reason, and it's told of just the explanations that have just run out | The returns that are due |
| The board is for just reviewers and head office, and has a row for every branch. Each cell has the filed figure and its flag, and is empty only if there's no such figure | Which lines get a column, the month that it opens on, its counts, who has filed, and the download |
| A branch's returns and explanations can be opened for its managers, reviewers and head office, and nobody else | |
| No answer or refusal on a manager's screens depends on what other branches have filed or explained. This is for the seven queries that src/privacy.stet lists | The same for mutations, and for any query that isn't listed there. Nothing checks how long an answer takes |

### Where the proofs stop
Everything else is only tested, including the page, the charts and the mail. So is that a proper call gets through, apart from those for the queue and the board, since a server that refused them all would keep the other rules too. Random runs of filing, explaining, revising, withdrawing, deciding, retiring, closing and changing ranges are compared with a plain model. After each step, it has to agree on what's refused, and on the returns, the queue, the to-do lists, the board and the download. Its clock stays in one month, so only fixed scenes test time passing.

The proofs trust Stet's store and sign-in, and don't rule out a panic. The rules about what's saved cover this code's changes, so they say nothing of rows that another release saved.

The rules go by accounts, and not by people. NOTES.md's open questions say what that allows. Anyone at head office can also demote or disable anyone else there.

A reviewer's screens read every branch's whole history. With 400 branches, 30 lines and ten years of returns, each query took under 0.3 s. The list of all explanations is sent whole: it loaded with 48,000, and ran out of memory with 72,000. test/flood.py checks that one manager who sends in all that they can doesn't stop those screens.

## The code
Start with share/flags.stet, which has the rule that flags a figure. Then read src/records.stet and src/state.stet for what's saved and how it may change, and src/access.stet for who may see it. src/facts.stet defines the brief's words for the claims, and src/privacy.stet is only a proof. The other files in src/ serve the screens in site/src/. Each .tests file tests its namesake, apart from src/firm.tests, the firm that most of them use, src/typing.tests, which interrupts the forms, and src/model.tests, the model that src/book.tests compares the server with.

The page uses Stet's look, data tables, dialogs, menus, tabs, toasts, tooltips and icons. It leaves out:
- The data table's editable grid, since a return is sent whole, and a flagged figure opens a form under its line.
- The range slider, since a range is exact to the penny and has no natural limits.
- The combobox, since the lists to choose from are short, or in an order that a plain select can be typed through.
- The diff view, since a correction changes a few numbers, which a sentence shows better.

Stet has no part for charts, so site/src/chart.stet draws them.

## Putting it online
For a hosting service, run `stet release --verify --target x86_64-linux-gnu` and then `stet deploy docker`, which adds a Dockerfile and out/backup. Ship everything in out/, and give it these settings. `stet doc DEPLOY BACKUPS` has the rest.
- HOST=0.0.0.0 serves other machines, and PORT is 8080 by default. HOSTS lists the names that people call it by, separated by commas, such as notes.example.com or a router's nas.lan or nas.fritz.box. The server refuses any other, apart from an address or a local name such as localhost.
- STET_BEHIND_PROXY=https says that a proxy in front of it handles TLS. With no proxy, as on a local network, set it to `none`. Passwords and cookies then travel unencrypted.
- DATA is the folder that it saves in, which has to be on a disk that lasts. After the first start, set DATA_THERE=1, so that it won't start empty if that disk is missing. Back it up with `out/backup --from FOLDER --to NEW_FOLDER`, and never with cp.
- ADMIN_EMAIL and ADMIN_PASSWORD add the first account at head office. Use an address that's yours, since its mail can reset the password. If nobody there can sign in, a new address adds another.
- SMTP is the mail relay's HOST:PORT, and SMTP_LOGIN is user:password@HOST if it needs a login. MAIL_FROM is the sender's address, and SITE_URL is where a mail's links lead. Nobody can be invited without these, unless SMTP=log prints the mail instead.
