# How Much Did We Miss

An audit notebook for accessibility teams. Two auditors test the same section of a website without seeing each other's notes. A lead then pairs up the findings that describe the same problem, and the overlap suggests how many barriers neither found:

    estimated total = one's count × the other's count ÷ matches, rounded up

The app shows what each found alone, and ranks the sections by how much they need another look. Another look is a new round, which a lead merges into the section's known barriers by linking those that were found before. The section's estimate then comes from its latest merged round:

    estimated total = barriers known before it × its barriers ÷ links, rounded up

It warns that a result is lopsided if there's a match, and one of the two counts is at least three times the other. Findings can have a WCAG criterion and a screenshot, likely pairs and links are suggested, and an audit's findings and its known barriers each download as a spreadsheet. While a round is being audited, its auditors and the leads see how many days ago each auditor last worked in her notebook. NOTES.md has the rules.

## Starting it

    ADMIN_EMAIL=you@example.com ADMIN_PASSWORD=… stet run --watch

Open http://127.0.0.1:8081 and sign in as that admin, who is also a lead. Invite people under People, start an audit, add a section and assign it. `stet run` prints the mail that it would send, and needs Node 22.15 or later.

People come in by invitation only, so a new server needs those two settings before anyone can sign in. An auditor sees nothing until she's assigned. Leads can invite and disable auditors. Admins give roles, and can demote or disable each other. Anyone who joined by herself under an earlier release keeps her account, so look through People and disable any stranger.

Rounds from before merging open as they were, and those with something known before them wait to be merged. Until then, a section is ranked without them. An auditor whom an earlier release assigned is "not finished" until she next works there. If an earlier release replaced her, she's "not started" when she's put back. An earlier release can't open the data after an upgrade, so back it up first.

## Limits
- **Merging assumes that the site hasn't changed between rounds.** A barrier that has been fixed stays known, and one that was added since looks as if it had been missed.
- **The estimate runs low when some barriers are much harder to find than others,** since everyone finds the easy ones, and the overlap is mostly those.
- **A lead may run a round that she audits,** since a team may have just two people. She then pairs her own findings, which sets the estimate, and can replace her partner or call the round off.
- **A lead who audits a later round can read the section's known barriers and its result,** as well as its earlier rounds. Whoever assigns her is warned, but she's marked "Repeat auditor" only if she finished an earlier round there.
- **A former lead brings no warning** when she's assigned to a section, though she may have read its earlier findings.
- **"Worked" means that she opened or used her notebook,** and not that she found anything, which is secret. Testing the site with the notebook left alone doesn't show, and nor does work in a tab that was loaded before work was noted.
- **Work during an outage can be lost** if she leaves her notebook's screen, or reloads or closes its tab, before it can reach the server again.
- **Finish can't warn of typing on another device,** or in another browser, since unsaved typing stays where it was typed. If the browser's storage is full, that goes for other tabs too.
- **There's no storage quota,** so an auditor who is assigned could fill the disk or the memory.
- **A screenshot keeps its metadata,** so a photo can tell the leads and the other auditor where it was taken. An auditor is told that before she adds one.

## What's proved
`stet prove` shows these for every input, of calls that don't panic. It trusts Stet's libraries for signing in and for storage. Three gaps apply throughout:
- The proofs stop at the server's answers. What the page shows and sends, with its words, warnings and marks, is only tested.
- What goes into the two spreadsheets isn't proved.
- The rules take each person's role as given. That only an admin can make someone a lead is only tested.

**Who sees what**
- **Asking to join without an invitation is always refused,** before any mail is sent or anyone is added. That there's no other way in isn't proved, and is tested just for a password reset.
- **Findings stay secret.** Until both auditors have finished, only its author can read a finding, whatever anyone's role. After that, just the two auditors and the leads can. Nobody can read a replaced auditor's.
- **So does their number.** A finding that's hidden from someone makes no difference to the answer, or the refusal, when she asks for her work, when people last worked, a notebook, a screenshot, a round, a merging, a section or the audits. For the replies to her changes, that's only tested. How long a reply takes isn't proved, and is measured only for a refused screenshot, by slow/timing.py.
- **An auditor is given just the rounds that she's assigned to,** in her list of work and when she asks for a round, a notebook or a screenshot. That the leads' own queries refuse her is only tested. Unless she's a lead, those answers are the same whatever is linked or merged, and whatever the findings of other people's rounds say. That other rounds' pairs make no difference isn't proved.
- **Only the leads and a round's two auditors are told when those two last worked,** and only of one who hasn't finished. They're given whole days of 24 hours, rounded down, since the time saved for that notebook.

**What may change.** These hold for every mutation, including any that's added later, and are checked on every save as well.
- **Findings stay as they were written.** Only its author changes one, and only until she has finished, unless a lead calls off the whole round. Only she says that she has finished, or takes that back. She isn't replaced while she has finished, and once both have, that's final.
- **Only an auditor changes when she last worked,** and only in a notebook that's then open to her. Assigning her, replacing her and putting her back leave it as it was, and so does saving or deleting a finding. Her time is never set in the future, and never goes back, unless the server's clock has been set back past it. That taking back a finish counts is only tested.
- **A deleted finding's number isn't used again,** so a call that arrives late can't act on another finding. That leaves out findings deleted under the earliest releases, which kept no record of them.
- **Only a lead** sets up audits and sections, assigns auditors and pairs findings. Pairs change only from when both have finished until a lead says that they're done.
- **Only a lead merges,** and in order. She links only from when a round's pairing is done and the earlier ones are merged, and a merged round's links don't change. A link joins one of a round's barriers to one from an earlier round of its section. Within a round, links are one to one.
- **Reopening** a pairing or a merging leaves that round and the later ones unmerged, and the later ones with no links. Making or undoing a pair drops its two findings' links. It's only tested that the reopened round keeps its other links, and that nothing is reopened from a screen that's out of date.
- **A round keeps its section and its number.** It starts only when the section's others are done, and takes the next number.
- **Each finding pairs with at most one other,** which is from the other notebook. No pair outlives its findings, and nothing is left behind when a round, a section or an audit is deleted.

**A report of work saves the time that it gives,** unless she has worked since or that's in the future. That her page reports each use, with the right time, is only tested.

**The results**
- **The estimate** is the formula above, is given exactly when there's a match, and is never less than what was found. A round's own estimate counts its pairs and its two auditors' findings, and none of a replaced auditor's. Those counts are sent only once the pairing is done.
- **A result counts as lopsided** exactly when the rule above says so. If one has none missed and isn't lopsided, each of its two counts is over a third of the total.
- **The lists of what each found alone and what both found** hold each of a round's findings once, and their lengths agree with its counts. They're empty until both have finished.
- **Each finding of a merged round is in exactly one known barrier,** as its pair and its link say. No barrier has two findings from one notebook, or any from a round that isn't merged. The worst are listed first, and a barrier is never milder than one of its findings. The rest of the order and of what a barrier says is only tested, and so is passing the list to the section's screen.
- **A section's result after merging is only partly proved.** Adding a round to a result never lowers the number found, and a section has found at least as many as any of its merged rounds. Where its result comes from links, the latest round's barriers and links are counted correctly. It's only tested that the links are used whenever something was known before, and that the number "in earlier rounds" is right. The section's number found, its estimate and its rank all rest on those two.
- **"Round 2 to merge"** is worked out as the first paired round that waits, whenever one does. Passing that to the screens is only tested, and so is who counts as a "Repeat auditor".
- **The ranking** has each of an audit's sections that has a merged round, once, by the latest of those, in the order that NOTES.md gives. The audit's totals add up those sections, and count the lopsided ones. A section with no match adds nothing to the number missed.
- **When anyone last worked makes no difference** to what's sent for a list of work, a round, a section, a merging or an audit, and so to no result or ranking.

## What's checked as it runs
Every save checks that a round has two different auditors and isn't done before both have finished, that what's typed is within its limits, and that only a lead sets someone else's name. A start on another release's data checks that its links, pairs and findings fit together, which the proofs about lists and secrecy rest on. Each read of a section's barriers checks that it's made as that lead.

## What's only tested
Everything else, including that allowed changes succeed and save what was asked for, accounts, the suggestions and the spreadsheets.
- Five people take drawn sequences of 400 actions, with crashes and days between some. Each action's outcome, and what people are then shown, has to match a plain model of the rules.
- Three scenes are played with and without an auditor's findings, and compare every reply that the others get: in a first round, in a third one as she finishes and reopens, and after she's replaced. Two more compare what the auditor of a second round gets, with and without the first round's findings, and with and without her round being linked and merged.
- Each button of a notebook, an empty audit and an unassigned section is pressed with its call held back, and mustn't destroy a change that overtook it.
- An auditor takes drawn steps in two tabs and two notebooks, and Finish has to list just what she has left unsaved.
- An auditor types on two devices through drawn outages, restarts and late reports, with their clocks hours out, and her time has to be within half a minute of her last use.
- Each screen that has the bars is tabbed through and back in Chromium, at five window sizes, and no control may be hidden when it's reached.
- Each screen that shows a result is read back with lopsided results and others, for the lead and both auditors.
- slow/upgrade.py checks that someone who joined by herself, on an earlier build, still signs in, slow/upgrade_rounds.py that an earlier build's second round waits and can be merged, and slow/upgrade_work.py that its auditors are "not finished" until they work.
- Others act as several people at once, with stale screens, lost replies and crashes.

No screen reader has been tried on it.

    stet test                                # some of these need Chromium
    stet test --thorough --scripts
    stet build && slow/timing.py tmp/main    # by hand, on an idle machine
    slow/upgrade.py OLD_BUILD tmp/main       # by hand, with a build that let anyone join
    slow/upgrade_rounds.py OLD_BUILD tmp/main    # by hand, with a build from before merging
    slow/upgrade_work.py OLD_BUILD tmp/main      # by hand, with a build from before work was noted

## The code
Start with src/state.stet for what's saved, src/rules.stet for how it may change, and src/access.stet for who sees it. src/barriers.stet gathers a section's known barriers, and src/standings.stet works out its result. src/activity.stet says when auditors last worked, which site/src/working.stet reports. src/secrecy.stet has the proof that replies give nothing away. share/ has the estimate, the ranking and the suggestions. The other files in src/ export what the screens in site/src/ call. Run `stet accept` after changing a saved type.

The page uses Stet's look, data table, combobox, dialogs, toasts, uploads and icons. It leaves out:
- sortable, since pairing and linking aren't ordering, and radio buttons suit a keyboard or a screen reader better than dragging.
- panes and tabs, since the two lists have to be read together, and stack when the page is zoomed.
- the data table and tree_view for the known barriers, since each has paragraphs and pictures, and the list has one set order. Its findings are in the browser's own `<details>`.
- zoomable, since a screenshot opens in a tab of its own, where it can be kept beside the site that's being tested.
- relative_time for when an auditor last worked, since it needs the exact time, which the page isn't sent.
- the combobox for choosing auditors, since a team fits in a plain select.

## Putting it online
Stet's pages are experimental.

For a hosting service, run `stet release --verify --target x86_64-linux-gnu` and then `stet deploy docker`, which adds a Dockerfile and out/backup. Ship everything in out/, and give it these settings. `stet doc DEPLOY BACKUPS` has the rest.
- HOST=0.0.0.0 serves other machines, and PORT is 8080 by default. HOSTS lists the names that people call it by, separated by commas, such as notes.example.com or a router's nas.lan or nas.fritz.box. The server refuses any other, apart from an address or a local name such as localhost.
- STET_BEHIND_PROXY=https says that a proxy in front of it handles TLS. With no proxy, as on a local network, set it to `none`. Passwords and cookies then travel unencrypted.
- DATA is the folder that it saves in, which has to be on a disk that lasts. After the first start, set DATA_THERE=1, so that it won't start empty if that disk is missing. Back it up with `out/backup --from FOLDER --to NEW_FOLDER`, and never with cp.
- ADMIN_EMAIL and ADMIN_PASSWORD add an admin. Use an address that's yours, since its mail can reset the password. If no admin can sign in, a new address adds another.
- SMTP is the mail relay's HOST:PORT, or `log` to print the mail, and SMTP_LOGIN is user:password@HOST if it needs a login. MAIL_FROM is the sender's address, and SITE_URL is where a mail's links lead. Invitations go by mail, so nobody new can come in unless that works.
