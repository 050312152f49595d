# Notes

An *audit* is of one website, which is split into *sections*. In a *round*, two auditors go through one section, each with a *notebook* of *findings*. A *pair* is two findings, one from each notebook, that describe the same problem. A round's result is *lopsided* when it has a match, and one auditor has at least three times as many findings as the other.

## Open questions
There are none.

## Rules that must always hold
**Who may see and do what**
- Nobody can make herself an account without an invitation.
- Only a lead sets up audits and sections, assigns auditors and pairs findings. Every lead sees every audit. An admin is a lead who also gives out roles.
- An auditor sees only the rounds that she's assigned to. Someone who has just been invited sees nothing.
- A lead may be assigned as an auditor, and is then kept as blind as any other.

**Rounds**
- A section gets a new round only when the pairing of each of its others is done.
- A section's rounds are numbered from 1, and a round never changes its number or its section.

**Working separately**
- A round has two different auditors.
- Until both have finished, nobody but its author sees a finding, or how many there are. That goes for leads and admins too.
- Only its author writes, edits or deletes a finding, and only while her notebook is open. The one exception is that calling off a round deletes its findings.
- A deleted finding's number is never given to another in that notebook.
- Only an auditor herself says that she has finished, or takes that back. While she has finished, she isn't replaced.
- Once both have finished, their findings and who they are never change.

**Pairing**
- Findings are paired only after both auditors have finished, and until the lead says that the pairing is done.
- A pair has one finding from each of the round's two notebooks.
- Each finding pairs with at most one other.

**The estimate**
- The estimated total is the two counts multiplied and divided by the matches, rounded up.
- No estimate is given without a match.
- The estimated total is never less than what was found.
- A lopsided result is never shown without its warning, and its numbers are worked out like any other's.

## Other rules
- Sections with findings but no match rank first, by how much was found, and those where nothing was found rank last. The rest go by the number missed, and not the share. Among those with the same number, the lopsided ones go first, and then the one where less was found. Sections that still tie stay in the order that they were added.
- A lopsided result is marked "Lopsided", beside any warning that it's a rough guess. Its results and the sliders under "How it works" explain why it can't be relied on. With none missed, it says "Too lopsided to tell what was missed", and never that there's no sign of more.
- An audit's screen and the list of audits say how many ranked sections are lopsided, if any are.
- Another look is a new round, which is estimated by itself and replaces the earlier one in the ranking once its pairing is done.
- A lead who asks for another look while a round is under way is told so at once. If one gets under way while she's choosing auditors, her dialog closes and she's told the same. The notice goes when the section is free, and the dialog never opens later unasked.
- Someone may audit a section twice. The lead is warned when choosing her, or another lead, since they can read the earlier findings.
- A section is ranked, and its auditors are shown the estimate, only once the pairing is done. A lead can reopen a pairing, which takes that round out of the ranking.
- A lead can replace an auditor who hasn't finished. That auditor loses the round, and her findings are neither counted nor shown, even to her, unless she's put back. The dialog says that someone new starts empty and someone put back gets her notebook back, in the same words whoever is chosen.
- A lead can call off a round until both have finished. After that, the round, its section and its audit can't be deleted.
- The spreadsheet has a row for each finding, from the rounds whose pairing is done. It has no estimates, and so no warnings about them.
- A finding names each affected group at most once.
- A finding can have one screenshot, of up to 8 MB. It's as private as the finding. Another is refused until that one is removed. Before an auditor chooses one, she's told that it will be shared as it is, and that a photo may say where it was taken.
- An audit, a section, a finding or a screenshot isn't deleted if it has changed since the page showed it.
- What's typed in a dialog stays on the device until it's saved or canceled. Escape, or a click beside the dialog, only closes it.
- A suggested pair is never saved unless a lead takes it. "Not the same" hides one until she leaves the screen.
- The lead isn't shown the estimate while she's pairing, so that it can't sway her.
