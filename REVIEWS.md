# Reviews

## 2027-01-09, of 7d78afe

**What I tried.** I used the built server over HTTP and in Chromium, and scenes wherever days had to pass.
- When auditors last worked, with outages, restarts, slow replies, hidden tabs, ended sessions, being disabled, being replaced and put back with unsaved typing, and the last release's data and tabs.
- 60 sections of 1 to 4 drawn rounds, checked against my own counts and both spreadsheets' rows, and the ticket's case 7.
- Strangers, a repeated call, eight callers pairing one finding at once, a restart, and what a partner's open screen receives while findings are added.
- 5,000 emoji in a finding, formulas in a spreadsheet, 500 findings a side on the pairing screen, and a long name at 320 pixels.

I found four bugs. None loses a finding, gives one away or changes an estimate.

### Bugs, worst first

**1. A lead who audits a section's first round can't get to Replace or Call off.**
- *Input:* Lee, a lead, assigns herself and Bo to Cart, which has had no round. Bo stays "not started". Lee goes to Audits, Shop, Cart to replace her.
- *Right answer:* she can get to "Replace Bo" and "Call off". README.md says that a lead who audits "can replace her partner or call the round off", and the ticket is there to tell her whom to replace.
- *What it did:* Cart's card leads to her notebook, which has no link to the round or the section. I followed every link from her first screen, before and after she finished, and no screen had either button. They're there if she types the section's address, so a team with one lead is stuck unless she edits an address by hand. Following the card before she has finished also marks her "worked in the last day".

**2. Coming back to a tab days later counts as work, if she left it just after using it.**
- *Input:* Ann's notebook has been open for over 30 seconds. She types or clicks in it, and her tab is hidden before the server has answered. Clicking one of her screenshots does that, since it opens a new tab. Five days later she brings the tab to the front, and touches nothing. In a scene: `wait(40s); tab.set_network(:late_reply(1s)); tab.type("What's wrong", "No"); tab.hide(); wait(120h, jumps: 2); tab.show()`.
- *Right answer:* "last worked 5 days ago", as it is when the answer comes before she leaves. Only her own work changes the time, and NOTES.md says that it's noted to within half a minute and that leaving a notebook open isn't work.
- *What it did:* Bo was shown "worked in the last day". The same happens if she was offline when she left. In Chromium with 100 ms of latency, a click on a screenshot was reported as work twice: at the click, and again when the tab was next shown.

**3. After a short outage, an auditor who has opened her notebook, or saved a finding, is still "not started".**
- *Input (a):* Ann clicks Cart in her list of work while the server restarts, or while she's offline for 5 seconds. She's told that the server can't be reached, and then her notebook opens by itself.
- *Input (b):* offline, she types a title, and 20 seconds later presses "Add to my notebook". The network is back 15 seconds after that, and the finding is saved.
- *Right answer:* "worked in the last day" for each. NOTES.md counts opening a notebook, and (b) is the ticket's case 2.
- *What it did:* in Chromium, the lead was shown "not started" after (a), and still after (b), with the finding in Ann's notebook. In a scene with (b) alone, she stayed "last worked 2 days ago". It stays wrong until she next uses the notebook, so a lead could replace someone who has just been working.

**4. Clicks at the top of a notebook aren't counted as work.**
- *Input:* Ann's notebook has been left open for 49 hours. She presses Finish and then "Not yet", or clicks the section's web address there to go on testing.
- *Right answer:* "worked in the last day". NOTES.md says that "opening or using her notebook's screen is work, whatever comes of it".
- *What it did:* after Finish and "Not yet", Bo was still shown "last worked 2 days ago". In Chromium, neither that nor the link reported any work.

### For the owner to decide
README.md or NOTES.md names each of these gaps. I tried them, and each could hurt someone.
- **A tab from before the deploy reports no work, even in a round that's assigned afterward.** Ann's list of work was open through the upgrade. She went from it to a new round and recorded a finding, with no prompt to reload, and was "not started". Should everyone be asked to reload?
- **Someone who was replaced under the last release, and is put back, is "not started",** though her findings are back in her notebook. The ticket gives her "the time that she had before", which was "not finished".
- **Opening a notebook counts as work, and her card in her list of work leads there.** So one look makes her "worked in the last day", and the lead can't tell her from someone who is hard at work.
- **A former lead brings no warning.** Cy read Cart's known barriers as a lead, was made an auditor, and was then offered for round 2 like a newcomer. That round's estimate could run low with no mark.
- **A screenshot keeps its metadata.** A location inside Ann's picture reached Bo and the lead once both had finished.
- **There's no storage quota.** One auditor saved 3,000 findings of 5,000 characters in 15 seconds, and nothing slowed or refused her.

A lead who audits a later round can still read the section's known barriers, which the ticket has settled.
