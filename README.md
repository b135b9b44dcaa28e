# Explain It Once

This is a web app for a firm whose branches send in their figures every month. When a figure is odd, the branch explains it once, and says what range to expect and until when. If a reviewer accepts that, later returns pass quietly while it holds. So reviewers spend their time on fresh surprises.

## Who does what
- **Head office** chooses the lines of the return, such as wages or refunds, and sets a normal range for each. It can give a branch its own range for some months. It also adds the branches and invites everyone else, since nobody can join without an invitation. It can do all that a reviewer does, but it can't file a return or write an explanation.
- **A branch manager** files and corrects their branch's returns, and sends, revises and withdraws its explanations. They see only that branch, and the ranges that apply to it.
- **A reviewer** sees every branch, and the record of changes to ranges. Their queue has the explanations to accept or return, those that have just run out, and any correction that cleared a flag, which they mark as seen.

SPEC.md is the owner's brief, and NOTES.md has the detailed rules.

## Try it
You need Stet, and Node 22.15 or later. Start the server from this folder:

    ADMIN_EMAIL=you@example.com ADMIN_PASSWORD=a-long-password stet run

It saves in data/, and prints its mail in the terminal instead of sending it.

1. **Set up the firm.** Open http://127.0.0.1:8080, and sign in with that address and password. Press "Set-up" and "Add a line". Name it Wages, type 18000 as Lowest and 22000 as Highest, and press "Add line". Under "Branches" in Set-up, press "Add a branch", name it Leeds, and press "Add branch". Its first return is last month's.
2. **Invite a manager.** Under "People", press "Invite someone". Type Ann and ann@example.com, choose Leeds as their branch, and press "Invite". Copy the link from the terminal, without its quotes, into a private window, which will be Ann's. Set a password there, and sign in with it.
3. **File an odd figure.** As Ann, press "File" beside last month's return, and type 25000 for Wages. It's marked "Flagged, needs a reason". Give the reason "Refit", with 24000 as Lowest and 26000 as Highest. Choose this month as the last month that it applies, and press "File return". The figure is now "Flagged, in review".
4. **Accept the explanation.** As head office, press "To review". "Wages at Leeds" is there as a "Fresh surprise". Press "Accept", and then "Accept explanation".
5. **File the next return.** As Ann, press "My branch", and then the button that files this month early. Type 25500 for Wages. It's "Covered", so she isn't asked for a reason. Press "File return". Head office's queue still says "Nothing is waiting for you."

src/readme.tests takes the same steps.

## What's proved, and what's only tested
A proof covers every input, and a test covers the cases that it tries. `stet prove --thorough` checks the proofs, and `stet test --thorough --scripts` runs the tests, which takes 10 to 20 minutes.

### The brief's rules
- **A figure is flagged exactly when it's outside both the normal range and every accepted explanation** for its branch, line and month. That's proved of the server's answers for a return, the board of all branches, the queue and a branch's to-do list. The form's warning as someone types, and the download, are only tested.
- **A manager must give a reason for a flagged figure.** It's proved that nobody files one without a reason whose range and months include it, and that no withdrawal or revision takes that away. A figure can still come to need one, if its explanation is returned or its range is changed.
- **Managers see only their own branch.** It's proved that only its managers, reviewers and head office can read a branch's returns and explanations. For the seven queries in src/privacy.stet, it's also proved that no answer or refusal to a manager depends on other branches' returns, explanations or ranges. The same is only tested for other calls, and nothing checks how long an answer takes.
- **Nobody widens or extends an explanation without a new review.** It's proved that one starts out waiting, hides no flag unless it's accepted, is decided at most once, and is never otherwise changed or deleted.
- **The reviewer sees only what needs them.** It's proved that the queue has every waiting explanation, every one that has just run out, every flagged figure, and every correction that cleared a flag and hasn't been seen. It's also proved to list nothing else. Its labels, names, charts and monthly counts are only tested.

### Other things that are proved
These hold for every change that the server can make, and it also checks each change against them as it runs.
- Only someone who has been given a branch files its returns, or sends or withdraws its explanations, and only in their own name. That only managers have a branch is tested.
- Only a reviewer or head office decides on an explanation or marks a correction as seen. Nobody does that, or clears a flag by changing a range, at a branch where their account has filed or explained anything.
- A correction keeps its return's lines, never erases what was filed before, and records which flags it cleared. Marking it as seen is final.
- Only head office changes lines, ranges, branches and who manages which. The same for roles and accounts is only tested. No line or branch is deleted, and a line keeps its unit.
- Every change of range is recorded for good, with its maker and its time.

These are proved of particular actions and answers.
- A change of range alters just the lines, months and branches that it's meant to, and closes just the explanations that it makes needless. Its counts of flags are only tested. Only reviewers and head office get the record of changes.
- An explanation that's sent by itself is saved as it was given, and a decision changes no other. That a return is saved as it was typed is only tested.
- The counts of other branches that were odd too are right, and change nothing else. Managers never get them.
- A suggested range is the chosen percentage either side of the median. Finding the middle figures for that is only tested.

Three rules aren't proved, but are checked on every change. A branch stays within its limits on what it sends in, a change of range has the counts that head office was shown, and no unused invitation outlasts its known sender's time at head office.

### What's only tested
Everything else is only tested, including the whole page, the search and the mail. Most of the proofs would still hold if the server refused every call. So random runs take two branches through filing, explaining, reviewing and changes of range, and compare the server with a plain model after each step. The model's clock stays in one month, so only fixed scenes test time passing. Other tests check that unsent work comes back whole, that a return can be filed whenever its form shows nothing to put right, and that someone who is moved loses sight of their old branch.

The proofs trust Stet's store and sign-in. They don't rule out a panic or a screen that needs too much memory, and they say nothing of rows that another release saved.

## Limits
- **The rules go by accounts, and not by people.** Someone at head office can invite a second address of theirs as a manager and accept what it sends, or join by one before they leave. The list of people shows who invited each account, so that this can be checked. Anyone at head office can also demote or disable anyone else there.
- **Sign out of a shared computer.** Unsent work is kept in the browser's storage. If a sign-in just runs out, as it does after 30 days, someone who inspects that storage could read it.
- **A tab that's offline can't learn that its person has been moved.** It can show what it had already loaded, until it's online again.
- **A branch can send in only so much.** It can file or correct 500 times in 30 days. It can have 500 explanations that are waiting, or were sent in the past 30 days and withdrawn.
- **Too many waiting explanations stop the queue from opening.** A reviewer's screens hold every branch's whole history while they answer, within 256 MiB. test/flood.py checks that one manager who sends in all that they can doesn't stop them. In trials by hand, ten such managers did stop the queue, and so did 48,000 waiting explanations.
- **It has been tried with 400 branches, 30 lines and ten years of returns.** Most answers then took under 0.3 s. The queue took 0.6 s with an explanation waiting for every line and month, and a change to the firm's range held up other changes for up to 0.6 s. The scripts in slow/ check that change and a list of 72,000 explanations, and aren't part of `stet test`.
- **A very long return is slow to type in.** A key takes 15 to 34 ms with 30 lines. With 100 lines it takes 60 ms, or 360 ms if every line has a long reason.

## The code
The server is in src/, the page is in site/src/, and what both use is in share/. Start with share/flags.stet, which has the rule that flags a figure. Then read src/state.stet and src/records.stet for what's saved, src/rules/ for how it may change, and src/access.stet for who may see it. AGENTS.md says how to work on it, and where the tests are.

The page uses Stet's look, data tables, dialogs, menus, tabs, toasts, tooltips and icons. It leaves out these parts.
- The data table's editable grid doesn't fit, since a return is sent whole, and a flagged figure opens a form under its line. A branch's ranges are sent whole too.
- The queue's corrections aren't a data table, since they're a to-do list in a fixed order, like its other lists.
- The range slider doesn't fit, since a range is exact to the penny and has no natural limits.
- The combobox isn't needed, since the lists to choose from are short, or can be typed through in a plain select.
- The diff view isn't needed, since a sentence shows a correction's few numbers better.

Stet has no part for charts, so site/src/chart.stet draws them. Its own fields refuse a unit's sign, so amounts use those in site/src/amount_fields.stet.

## Putting it online
For a hosting service, run `stet release --verify --target x86_64-linux-gnu` and then `stet deploy docker`, which adds a Dockerfile and out/backup. Ship everything in out/, and give it these settings. `stet doc DEPLOY BACKUPS` has the rest.
- HOST=0.0.0.0 serves other machines, and PORT is 8080 by default. HOSTS lists the names that people call it by, separated by commas, such as notes.example.com or a router's nas.lan or nas.fritz.box. The server refuses any other, apart from an address or a local name such as localhost.
- STET_BEHIND_PROXY=https says that a proxy in front of it handles TLS. With no proxy, as on a local network, set it to `none`. Passwords and cookies then travel unencrypted.
- DATA is the folder that it saves in, which has to be on a disk that lasts. After the first start, set DATA_THERE=1, so that it won't start empty if that disk is missing. Back it up with `out/backup --from FOLDER --to NEW_FOLDER`, and never with cp. Take a backup before an upgrade, since a release can't read the fields and tables that a later one has added.
- ADMIN_EMAIL and ADMIN_PASSWORD add the first account at head office. Use an address that's yours, since its mail can reset the password. If nobody there can sign in, a new address adds another.
- SMTP is the mail relay's HOST:PORT, and SMTP_LOGIN is user:password@HOST if it needs a login. MAIL_FROM is the sender's address, and SITE_URL is where a mail's links lead. Nobody can be invited without these, unless SMTP=log prints the mail instead.
