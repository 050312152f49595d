# How Much Did We Miss

This is an audit notebook for accessibility teams, which estimates how many barriers an audit has missed. Two auditors test the same section of a website without seeing each other's findings. A lead then pairs up the findings that describe the same problem, and little overlap suggests that much was missed:

    estimated total = one's count × the other's count ÷ matches, rounded up

The app shows what each found alone, and ranks the sections by how much they need another look. Another look is a new round with a result of its own. A lead merges it into the section's known barriers by linking those that were found before, and the section's estimate then comes from those links. NOTES.md has the rules.

## Your first estimate
You need Stet, and Node 22.15 or later. You'll play Lee, who is the lead, and the auditors Ann and Bo, all in one browser.

1. Start the server in this folder, and wait until it prints `ready 8080`. It saves its data in data/.

       ADMIN_EMAIL=lee@example.com ADMIN_PASSWORD=a-long-password stet run 2>&1 | tee server.log

2. Open http://127.0.0.1:8080, and sign in with that address and password. This account is an admin, who is also a lead.
3. Under **People**, invite Ann at ann@example.com, and then Bo at bo@example.com.
4. Under **Audits**, press **New audit** and start one called Shop. Press **Add a section** and add Cart. Press **Assign auditors**, choose Ann as A and Bo as B, and press **Assign them**.
5. The server prints its mail instead of sending it. In a second terminal in this folder, list the two invitations' links. Ann's is the first.

       grep -o 'http[^"]*/reset#[^"]*' server.log

6. Open Ann's link, and set her password to `a-long-password`. Press **Sign in with it**, sign in as ann@example.com, and open **Cart**.
7. Type "No label" under **What's wrong**, and press **Add to my notebook**. Add "Low contrast" and "No captions" too. Press **Finish**, and then **I've finished**.
8. Do the same with Bo's link and address, but record "No label" and "Focus trap".
9. Sign out, sign in as lee@example.com, and open **Cart**. The app suggests that A1 and B1 are alike, so press **Same problem**. Press **Done pairing**, and then **Show the result**.

The screen now says:

    About 2 barriers missed
    4 found of an estimated 6, which is 66%.
    3 × 2 ÷ 1 match = 6
    With so few matches, take this as a rough guess.

The audit's screen, under **Shop**, has the ranking and the spreadsheets. Press Ctrl+C in the first terminal to stop the server.

## Limits
**The estimate**
- It runs low when some barriers are much harder to find than others, since the overlap is mostly the easy ones.
- Merging assumes that the site hasn't changed. A fixed barrier stays known, and a new one looks as if it had been missed.
- A section that has been fixed can rank as the neediest, since a merged round that finds nothing gives it no match.
- A lead who audits a round can pair her own findings, with no mark on the result. She can also replace her partner or call the round off.
- A lead who audits a later round can read the section's earlier rounds, known barriers and result. Whoever assigns her is warned, but she's marked "Repeat auditor" only if she finished an earlier round there.
- A former lead brings no warning when she's assigned, though she may have read the section's findings.

**When an auditor last worked**
- One look at her notebook counts as work, and her list of work leads there. Testing the site without touching the notebook doesn't count.
- Work during an outage is lost if she leaves, reloads or closes her notebook before it can reach the server.
- A tab that was loaded before the app noted work reports none, and isn't asked to reload.
- Someone who was replaced before the app noted work is "not started" when she's put back, though she has her findings.

**Typing, pictures and dialogs**
- Finish can't warn of typing in another browser or on another device, or in another tab if the browser's storage is full.
- Unsaved typing stays in the browser's storage after Sign out, where someone else at that machine could dig it out.
- The Finish dialog still says that she can reopen her notebook if her partner finishes while it's open.
- Cancel does nothing while a dialog waits for the server, so the change is still saved when the network comes back.
- On an audit's screen, the dialog for choosing auditors closes without a word if another lead assigns that section first.
- A web address with a login in it, such as `https://qa:pw@staging.example.com/cart`, is shown as a link that does nothing.
- If two pictures are dropped on a finding, the second is left out with no message.
- A screenshot keeps its metadata, so a photo can tell the leads and the other auditor where it was taken.

**Accounts and storage**
- Inviting someone again resets her role to the one in the form, which starts as auditor.
- Nobody can change her name once she has accepted, and every admin that ADMIN_EMAIL adds is called "Admin".
- There's no storage quota, so an auditor who is assigned could fill the disk or the memory.

## What's proved
`stet prove` shows these for every input, of calls that don't panic. It trusts Stet's libraries for signing in and storage, and takes each person's role as given. The proofs stop at the server's answers, and leave out the page and the two spreadsheets.

- **A request to join is always refused,** before any mail is sent or anyone is added. That there's no other way in isn't proved.
- **Findings stay secret.** Only its author can read one until both have finished, and then just the two auditors and the leads can. Nobody can read a replaced auditor's. A hidden finding makes no difference to what someone is told when she asks for her work, when people last worked, a notebook, a screenshot, a round, a merging, a section or the audits.
- **An auditor is given just her own rounds** when she asks for her work, a round, a notebook or a screenshot. Unless she's a lead, those answers don't depend on what's linked or merged. That other rounds' pairs make no difference isn't proved.
- **Only its author changes a finding,** and only until she has finished, unless a lead calls off the round. Only she says that she has finished, and once both have, that's final. A deleted finding's number isn't used again, unless an early release deleted it and kept no record.
- **Only a lead sets up, assigns, pairs and merges,** and she pairs and merges only in turn. Each finding pairs with at most one other, from the other notebook. A round's links are one to one, and lead to earlier rounds of its section. Reopening a round unmerges it and the later ones, which lose their links. Nothing outlives its round, section or audit.
- **Only an auditor changes when she last worked,** never to a time in the future, and saving a finding doesn't change it. Only the leads and the round's two auditors are told it, in whole days, and no result depends on it.
- **The estimate** is the formula above, is given exactly when there's a match, and is never less than what was found. A round's counts agree with its lists, which have each finding once. A result is lopsided exactly when NOTES.md says so.
- **Each finding of a merged round is in exactly one known barrier,** which is never milder than its findings. Passing that list to the section's screen is only tested.
- **A section's result after merging is only partly proved.** Adding a round to a result never lowers the number found, and a result that comes from links counts the latest round's barriers and links correctly.
- **The ranking** has each section that has a merged round, once, in the order that NOTES.md gives, and the audit's totals add those up.

Some rules aren't proved, but are checked as the server runs. Every save checks that a round has two different auditors and isn't done before both have finished, that what's typed is within its limits, and that only a lead sets someone else's name. A start on another release's data checks that its rows fit together, and each read of a section's barriers checks that it's made as that lead. The proofs rely on those last two.

## What's only tested
Everything else is only tested, and these are the parts that matter most:
- A section's result uses the links whenever something was known before, with the right number "in earlier rounds". After merging, its number found, its estimate and its rank all rest on that.
- The replies to changes keep findings secret, the leads' queries refuse an auditor, and only an admin makes someone a lead.
- Allowed changes succeed and save what was asked for, and a screen that's out of date destroys nothing newer.
- The page shows the right words, warnings and marks, reports an auditor's work, and works by keyboard and at 320 pixels. No screen reader has been tried on it.

The tests run the real page against the real server, through crashes, outages and several people acting at once. One holds long drawn sequences of actions to a plain model of the rules. Some of them need Chromium.

    stet prove --thorough
    stet test --thorough --scripts

The scripts in slow/ are run by hand, after `stet build`. On an idle machine, `slow/timing.py tmp/main` checks that the time taken to refuse a screenshot gives nothing away. No other reply is timed. Each upgrade script needs a build of an older commit, as in `slow/upgrade.py OLD_BUILD tmp/main`:

| Script | Commit to build | What it checks |
|-|-|-|
| slow/upgrade.py | 431f831 | Someone who joined by herself still signs in. |
| slow/upgrade_rounds.py | c128b26 | A second round from before merging waits, and can be merged. |
| slow/upgrade_work.py | 7c9a6e8 | An auditor from before work was noted is "not finished" until she works. |

## The code
Start with src/state.stet for what's saved, src/rules.stet for how it may change, and src/access.stet for who sees it. Most other files in src/ export what the screens in site/src/ call, and share/ has what both sides use, such as the estimate. AGENTS.md says what a change has to keep to. `stet run --watch` takes each edit as you make it, at http://127.0.0.1:8081. Run `stet accept` after changing a saved type.

The page uses Stet's look, data table, combobox, dialogs, toasts, uploads and icons. It leaves out:
- sortable, since pairing and linking aren't ordering, and radio buttons suit a keyboard or a screen reader better than dragging.
- panes and tabs, since the two lists have to be read together, and stack when the page is zoomed.
- the data table and tree_view for the known barriers, since each has paragraphs and pictures, and the list has one set order. Its findings are in the browser's own `<details>`.
- zoomable, since a screenshot opens in a tab of its own, where it can be kept beside the site that's being tested.
- relative_time for when an auditor last worked, since it needs the exact time, which the page isn't sent.
- the combobox for choosing auditors, since a team fits in a plain select.

## Putting it online
Stet's pages are experimental.

For a hosting service, run `stet release --verify --target x86_64-linux-gnu` and then `stet deploy docker`, which adds a Dockerfile and out/backup. Ship everything in out/, and give it these settings. `stet doc DEPLOY BACKUPS` has the rest.
- HOST=0.0.0.0 serves other machines, and PORT is 8080 by default. HOSTS lists the names that people call it by, separated by commas, such as notes.example.com or a router's nas.lan or nas.fritz.box. The server refuses any other, apart from an address or a local name such as localhost.
- STET_BEHIND_PROXY=https says that a proxy in front of it handles TLS. With no proxy, as on a local network, set it to `none`. Passwords and cookies then travel unencrypted.
- DATA is the folder that it saves in, which has to be on a disk that lasts. After the first start, set DATA_THERE=1, so that it won't start empty if that disk is missing. Back it up with `out/backup --from FOLDER --to NEW_FOLDER`, and never with cp.
- ADMIN_EMAIL and ADMIN_PASSWORD add an admin. Use an address that's yours, since its mail can reset the password. If no admin can sign in, a new address adds another.
- SMTP is the mail relay's HOST:PORT, or `log` to print the mail, and SMTP_LOGIN is user:password@HOST if it needs a login. MAIL_FROM is the sender's address, and SITE_URL is where a mail's links lead. Invitations go by mail, so nobody new can come in unless that works.

People come in by invitation only. Leads can invite and disable auditors, and admins give roles and can demote or disable each other.

Back up the data before an upgrade, since an earlier release may not open it afterward. These apply to older data:
- Anyone who once joined by herself keeps her account, so look through People and disable any stranger.
- Rounds from before merging wait to be merged if something was known before them, and their section is ranked without them until then.
- An auditor who was assigned before the app noted work is "not finished" until she next works there.
