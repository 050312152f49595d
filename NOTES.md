# Notes

An *audit* is of one website, which is split into *sections*. In a *round*, two auditors go through one section, each with a *notebook* of *findings*. A *pair* is two findings, one from each notebook, that describe the same problem.

## Open questions
The brief is silent on these. Each says what the app does for now.

- **Where does a section with no match rank?** It has no estimate to rank by. If anything was found it goes first, since no overlap is the least overlap. If neither auditor found anything, it goes last.
- **Is need measured by the number missed, or the share?** By the number. Of two that tie, the one where less was found goes first.
- **What does another look do to the estimate?** It's a new round, which is estimated by itself and replaces the earlier one in the ranking once its pairing is done. Findings aren't paired across rounds.
- **May someone audit the same section twice?** Yes, since a team may be small. She has read the earlier findings, which can swell the overlap, so the lead is warned when choosing her, or another lead. A former lead, who may have read them too, brings no warning.
- **Should a lopsided round rank higher?** If one auditor finds 30 and the other just 3 of those, the formula says that none were missed, so the section ranks low with "No sign that any were missed". Ranking by the share that both found would put it near the top.
- **May a lead run a round that she audits?** Yes. She pairs her own findings, which sets the estimate, and can replace her partner or call the round off. Refusing that would need a second lead.
- **May strangers join?** Yes, though they see nothing. Each one is then listed among the people whom a lead can assign, under any name that she chose, with her address. share/joining.stet turns joining off.
- **How much may an auditor store?** There's no limit on her findings or screenshots, so one who is assigned could fill the disk or the memory. A quota would also stop an honest one who reached it.
- **Should a screenshot keep its metadata?** It does, so a photo from a phone can tell the leads and the other auditor where it was taken. Removing it means refusing a picture that can't be read.

## Rules that must always hold
**Who may see and do what**
- Only a lead sets up audits and sections, assigns auditors and pairs findings. Every lead sees every audit. An admin is a lead who also gives out roles.
- An auditor sees only the rounds that she's assigned to. Someone who has just joined sees nothing.
- A lead may be assigned as an auditor, and is then kept as blind as any other.

**Rounds**
- A section gets a new round only when the pairing of each of its others is done.
- A section's rounds are numbered from 1, and a round never changes its number or its section.

**Working separately**
- A round has two different auditors.
- Until both have finished, nobody but its author sees a finding, or how many there are. That goes for leads and admins too.
- Only its author writes, edits or deletes a finding, and only while her notebook is open. The one exception is that calling off a round deletes its findings.
- A deleted finding's number is never given to another in that notebook.
- Only an auditor herself says that she has finished, or takes that back. While she has finished, she isn't replaced.
- Once both have finished, their findings and who they are never change.

**Pairing**
- Findings are paired only after both auditors have finished, and until the lead says that the pairing is done.
- A pair has one finding from each of the round's two notebooks.
- Each finding pairs with at most one other.

**The estimate**
- The estimated total is the two counts multiplied and divided by the matches, rounded up.
- No estimate is given without a match.
- The estimated total is never less than what was found.

## Other rules
- A section is ranked, and its auditors are shown the estimate, only once the pairing is done. A lead can reopen a pairing, which takes that round out of the ranking.
- A lead can replace an auditor who hasn't finished. That auditor loses the round, and her findings are neither counted nor shown, even to her, unless she's put back.
- A lead can call off a round until both have finished. After that, the round, its section and its audit can't be deleted.
- The spreadsheet has a row for each finding, from the rounds whose pairing is done.
- A finding names each affected group at most once.
- A finding can have one screenshot, of up to 8 MB. It's as private as the finding. Another is refused until that one is removed.
- An audit, a section, a finding or a screenshot isn't deleted if it has changed since the page showed it.
- What's typed in a dialog stays on the device until it's saved or canceled. Escape, or a click beside the dialog, only closes it.
- A suggested pair is never saved unless a lead takes it. "Not the same" hides one until she leaves the screen.
- The lead isn't shown the estimate while she's pairing, so that it can't sway her.
