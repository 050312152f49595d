# Notes

An *audit* is of one website, which is split into *sections*. In a *round*, two auditors go through one section, each with a *notebook* of *findings*. A finding has a *description* of a problem, and a *pair* is two findings, one from each notebook, that describe the same one. A round's *barriers* are its pairs and its unpaired findings. A lead *merges* them into the section's *known barriers*, and a *link* says that one of them is a known barrier that was found again.

## Rules that must always hold
**Who may see and do what**
- Nobody can make herself an account without an invitation.
- Only a lead sets up audits and sections, assigns auditors, pairs findings and merges rounds. Every lead sees every audit. An admin is a lead who also gives out roles.
- An auditor who isn't a lead sees only the rounds that she's assigned to. She learns nothing of other rounds' findings, the links or the section's result, or whether her round has been merged.

**Rounds**
- A round has two different auditors.
- A section gets a new round only when the pairing of each of its others is done.
- A section's rounds are numbered from 1, and a round never changes its number or its section.

**Working separately**
- Until both have finished, nobody but its author sees a finding or its screenshot, or how many there are. That goes for leads and admins too, even one who audits the round.
- Only its author writes, edits or deletes a finding, and only while her notebook is open. The one exception is that calling off a round deletes its findings.
- A deleted finding's number is never given to another in that notebook.
- Only an auditor herself says that she has finished, or takes that back. While she has finished, she isn't replaced.
- Nobody finishes without being told of that notebook's unsaved typing, in any tab of her browser.
- Once both have finished, their findings and who they are never change, and the round, its section and its audit can't be deleted.

**When an auditor last worked**
- Only her own work in a notebook changes when she last worked there, so being replaced and put back doesn't. Work is opening the notebook, taking back a finish, or typing, clicking, touching or dropping a file anywhere on its screen, with its heading and its dialogs. Nothing else is work: not the app's own bars, another screen, leaving it open, or its coming back to her tab when she's put back.
- The time is when she really worked, to within half a minute. Work during an outage is reported once that screen is showing and can reach the server, and a notebook that opens late was opened when she went to it. A report never replaces later work, and is never in the future.
- The time says nothing of her findings. Work counts whatever comes of it, and saving or deleting a finding doesn't itself change the time.
- Only the leads and the round's two auditors are told it, in whole days of 24 hours, rounded down. It makes no difference to a result, to the ranking or to calling off a round.

**Pairing**
- Findings are paired only after both auditors have finished, and until the lead says that the pairing is done.
- A pair has one finding from each of the round's two notebooks, and each finding pairs with at most one other.

**Merging**
- A round's barriers are linked only from when its pairing is done and the earlier rounds are merged, until a lead says that its merging is done.
- A link joins one of a round's barriers to a barrier that was known before it, in the same section. Within a round, links are one to one.
- Each finding of a merged round is in exactly one known barrier, and no barrier has two findings from one notebook.
- Reopening a merging or a pairing keeps that round's links and deletes the later rounds'. That round and the later ones then count only once they're merged again. If a later round is merged or has links, a dialog first says how many links will be deleted, and nothing is reopened from a screen that's behind on either.
- Making or undoing a pair drops those two findings' links.
- Merging a round never lowers a section's number found.

**The estimate**
- The estimated total is the two counts multiplied and divided by the matches, rounded up. It's never less than what was found, and there's none without a match.
- A section's result comes from its latest merged round. Its two counts are the barriers known before that round and the round's own, and its matches are the links. A paired round with nothing known before it needs no merging, and its own result is the section's.
- A result is *lopsided* when it has a match, and one of its two counts is at least three times the other. It's never shown without the mark "Lopsided", beside any warning that it's a rough guess, and its results and the sliders under "How it works" explain why it can't be relied on. With none missed, it says "Too lopsided to tell what was missed", and never that there's no sign of more. An audit's screen and the list of audits say how many ranked sections are lopsided, if any are.

**The keyboard**
- The keyboard's focus is never hidden behind a bar. A control that's tabbed to is clear of them, or as far in view as it fits.

## Other rules
**Assigning**
- Someone may audit a section twice. The lead is warned when choosing her, or another lead, since they can read the earlier findings.
- A lead who asks for another look while a round is under way is told so at once. If one gets under way while she's choosing auditors, her dialog closes and she's told the same. The notice goes when the section is free, and the dialog never opens later unasked.
- An auditor who hasn't finished is "not started" until she works in that notebook, then "worked in the last day", and then "last worked 1 day ago" and so on. An open screen keeps up with that.
- A round that's being audited leads to its section from an audit's screen, even for a lead who audits it, and to her notebook from an auditor's list of work.
- A lead can replace an auditor who hasn't finished. That auditor loses the round, and her findings are neither counted nor shown, even to her, unless she's put back. The dialog says that someone new starts empty and someone put back gets her notebook back, in the same words whoever is chosen.
- A lead can call off a round until both have finished. The dialog always says that any replaced auditor's notebook is deleted too.

**Typing and deleting**
- A finding names each affected group at most once.
- A finding can have one screenshot, of up to 8 MB. Another is refused until that one is removed. An open notebook says once, above its findings, that a screenshot will be shared as it is, and that a photo may say where it was taken.
- An audit, a section, a finding or a screenshot isn't deleted if it has changed since the page showed it. A screenshot that she has added in that tab, and been shown, isn't such a change.
- What's typed in a dialog stays on the device until it's saved or canceled. Escape, or a click beside the dialog, only closes it.
- Finish says "What you've typed in the form hasn't been added." of a new finding, and "Your changes to A1 haven't been saved." of each edit, even if that finding has been deleted. She can still finish. If there's more to warn of by the time that she confirms, she's asked again.

**Pairing and merging**
- A suggested pair or link is never saved unless a lead takes it. "Not the same" hides one until she leaves the screen.
- Nobody is shown a round's estimate until its pairing is done, and the lead isn't shown one while she's merging, so that it can't sway her.
- A paired round that needs merging waits until it's merged, even if it found nothing, or an earlier round is in its way. It's in the leads' list of work and on its audit's screen, and doesn't stop another look.
- A merging isn't finished from a screen that doesn't show its links and barriers as they now are.

**Results**
- A section is ranked only while its first round's pairing is done. Sections with findings but no match rank first, by how much was found, and those where nothing was found rank last. The rest go by the number missed, and not the share. Among those with the same number, the lopsided ones go first, and then the one where less was found. Sections that still tie stay in the order that they were added.
- The section's screen and the ranking mark its result "Round 2 to merge", for the first paired round that waits, and "Repeat auditor", if either auditor of the latest merged round also finished an earlier one there, even one that found nothing. The section's screen says why that can't be relied on.
- A result that comes from links is labeled by the earlier rounds and the latest, and not by two auditors. The ranking says "18 in earlier rounds, 14 in round 2 and 9 in common". With no link it's "No match".
- The ranking leads to a round's own results if those are the section's and have neither mark, and otherwise to the section's screen.
- The section's screen lists each known barrier once, with all its findings, which go by round, then A before B, then number. A barrier has their worst severity, and each of their criteria and affected groups once, in the order that the form offers them. Its title, place and steps each come from the first finding where that isn't blank. The list goes worst first, and then by first finding.
- "Findings as CSV" has a row for each finding, from the rounds whose pairing is done, merged or not. "Barriers as CSV" has one for each known barrier, by section as added and then in the list's order.
