# Explain It Once

Monthly branch returns, in which an accepted explanation keeps covering an odd figure for an agreed range and time. Head office sets each line's normal range. A manager is asked for a reason as soon as they type a figure that needs one. A reviewer sees only fresh surprises and explanations that have run out, and decides on each beside its chart. NOTES.md has the rules, and the questions that the brief leaves open.

    ADMIN_EMAIL=you@example.com ADMIN_PASSWORD=a-long-password stet run --watch

Open http://127.0.0.1:8081 and sign in with those, as head office. The first screen leads you through adding lines, branches and people. Everyone else joins by an emailed link, which `stet run` prints. That command and `stet test` need Node 22.15 or later.

## What's proved, and what's tested
| Rule | How we know |
|-|-|
| A figure is flagged exactly when it's outside both the normal range and every accepted explanation for its branch, line and month | Proved of the function that judges a figure. Finding the figure, range and explanations to give it is only tested, against a plain model |
| An explanation that isn't accepted hides no flag, and adding one never flags a figure that had passed | Proved of the same function |
| A new normal range applies from its month on, and leaves earlier months alone | Proved of the function that changes a range. Saving its result is only tested |
| An explanation starts out waiting, is decided at most once, and is never widened, extended, reworded or deleted | Proved for every mutation |
| Only a reviewer or head office accepts or returns one, and never from the account that wrote it | Proved for every mutation |
| Only someone who has been given a branch files its returns, or sends or withdraws its explanations | Proved for every mutation. That only managers have a branch is tested |
| A correction never erases what was filed before | Proved for every mutation |
| Only head office changes lines, ranges, branches, and who manages which | Proved for every mutation. The same for roles and accounts is only tested |
| Nobody files a flagged figure without a reason that includes it | Checked on every change, and tested |
| A manager sees only their own branch | It's proved that a branch's saved returns and explanations can be opened for its managers, reviewers and head office, and nobody else. That no count or refusal gives them away is only tested |

Everything else is only tested, including the screens, the charts, the reviewer's queue, the download and the mail. So is that a proper call gets through, since a server that refused them all would keep the rules about changes too. The proofs trust Stet's store and sign-in.

Anyone at head office can demote or disable anyone else there. They could also invite a second address of their own as a manager, and then review what it sends.

## The code
Start with share/flags.stet, which has the rule that flags a figure. Then read src/records.stet and src/state.stet for what's saved and how it may change, and src/access.stet for who may see it. The other files in src/ serve the screens in site/src/. Each .tests file tests its namesake, and src/firm.tests is the firm that most of them use.

The page uses Stet's look, data tables, dialogs, menus, tabs, toasts, tooltips and icons. It leaves out:
- The data table's editable grid, since a return is sent whole, and a flagged figure opens a form under its line.
- The range slider, since a range is exact to the penny and has no natural limits.
- The combobox, since the lists to choose from are short, or in an order that a plain select can be typed through.
- The diff view, since a correction changes a few numbers, which a sentence shows better.

Stet has no part for charts, so site/src/chart.stet draws them.

## Putting it online
For a hosting service, run `stet release --verify --target x86_64-linux-gnu` and then `stet deploy docker`, which adds a Dockerfile and out/backup. Ship everything in out/, and give it these settings. `stet doc DEPLOY BACKUPS` has the rest.
- HOST=0.0.0.0 serves other machines, and PORT is 8080 by default. HOSTS lists the names that people call it by, separated by commas, such as notes.example.com or a router's nas.lan or nas.fritz.box. The server refuses any other, apart from an address or a local name such as localhost.
- STET_BEHIND_PROXY=https says that a proxy in front of it handles TLS. With no proxy, as on a local network, set it to `none`. Passwords and cookies then travel unencrypted.
- DATA is the folder that it saves in, which has to be on a disk that lasts. After the first start, set DATA_THERE=1, so that it won't start empty if that disk is missing. Back it up with `out/backup --from FOLDER --to NEW_FOLDER`, and never with cp.
- ADMIN_EMAIL and ADMIN_PASSWORD add the first account at head office. Use an address that's yours, since its mail can reset the password. If nobody there can sign in, a new address adds another.
- SMTP is the mail relay's HOST:PORT, and SMTP_LOGIN is user:password@HOST if it needs a login. MAIL_FROM is the sender's address, and SITE_URL is where a mail's links lead. Nobody can be invited without these, unless SMTP=log prints the mail instead.
