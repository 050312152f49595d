# Reviews

## 2027-01-09, of 7d78afe

**What I tried.** I used the built server over HTTP and in Chromium, and scenes wherever days had to pass.
- When auditors last worked, with outages, restarts, slow replies, hidden tabs, ended sessions, being disabled, being replaced and put back with unsaved typing, and the last release's data and tabs.
- 60 sections of 1 to 4 drawn rounds, checked against my own counts and both spreadsheets' rows, and the ticket's case 7.
- Strangers, a repeated call, eight callers pairing one finding at once, a restart, and what a partner's open screen receives while findings are added.
- 5,000 emoji in a finding, formulas in a spreadsheet, 500 findings a side on the pairing screen, and a long name at 320 pixels.

I found four bugs. None loses a finding, gives one away or changes an estimate.

### Bugs, worst first

**1. A lead who audits a section's first round can't get to Replace or Call off.**
- *Input:* Lee, a lead, assigns herself and Bo to Cart, which has had no round. Bo stays "not started". Lee goes to Audits, Shop, Cart to replace her.
- *Right answer:* she can get to "Replace Bo" and "Call off". README.md says that a lead who audits "can replace her partner or call the round off", and the ticket is there to tell her whom to replace.
- *What it did:* Cart's card leads to her notebook, which has no link to the round or the section. I followed every link from her first screen, before and after she finished, and no screen had either button. They're there if she types the section's address, so a team with one lead is stuck unless she edits an address by hand. Following the card before she has finished also marks her "worked in the last day".

**2. Coming back to a tab days later counts as work, if she left it just after using it.**
- *Input:* Ann's notebook has been open for over 30 seconds. She types or clicks in it, and her tab is hidden before the server has answered. Clicking one of her screenshots does that, since it opens a new tab. Five days later she brings the tab to the front, and touches nothing. In a scene: `wait(40s); tab.set_network(:late_reply(1s)); tab.type("What's wrong", "No"); tab.hide(); wait(120h, jumps: 2); tab.show()`.
- *Right answer:* "last worked 5 days ago", as it is when the answer comes before she leaves. Only her own work changes the time, and NOTES.md says that it's noted to within half a minute and that leaving a notebook open isn't work.
- *What it did:* Bo was shown "worked in the last day". The same happens if she was offline when she left. In Chromium with 100 ms of latency, a click on a screenshot was reported as work twice: at the click, and again when the tab was next shown.

**3. After a short outage, an auditor who has opened her notebook, or saved a finding, is still "not started".**
- *Input (a):* Ann clicks Cart in her list of work while the server restarts, or while she's offline for 5 seconds. She's told that the server can't be reached, and then her notebook opens by itself.
- *Input (b):* offline, she types a title, and 20 seconds later presses "Add to my notebook". The network is back 15 seconds after that, and the finding is saved.
- *Right answer:* "worked in the last day" for each. NOTES.md counts opening a notebook, and (b) is the ticket's case 2.
- *What it did:* in Chromium, the lead was shown "not started" after (a), and still after (b), with the finding in Ann's notebook. In a scene with (b) alone, she stayed "last worked 2 days ago". It stays wrong until she next uses the notebook, so a lead could replace someone who has just been working.

**4. Clicks at the top of a notebook aren't counted as work.**
- *Input:* Ann's notebook has been left open for 49 hours. She presses Finish and then "Not yet", or clicks the section's web address there to go on testing.
- *Right answer:* "worked in the last day". NOTES.md says that "opening or using her notebook's screen is work, whatever comes of it".
- *What it did:* after Finish and "Not yet", Bo was still shown "last worked 2 days ago". In Chromium, neither that nor the link reported any work.

### For the owner to decide
README.md or NOTES.md names each of these gaps. I tried them, and each could hurt someone.
- **A tab from before the deploy reports no work, even in a round that's assigned afterward.** Ann's list of work was open through the upgrade. She went from it to a new round and recorded a finding, with no prompt to reload, and was "not started". Should everyone be asked to reload?
- **Someone who was replaced under the last release, and is put back, is "not started",** though her findings are back in her notebook. The ticket gives her "the time that she had before", which was "not finished".
- **Opening a notebook counts as work, and her card in her list of work leads there.** So one look makes her "worked in the last day", and the lead can't tell her from someone who is hard at work.
- **A former lead brings no warning.** Cy read Cart's known barriers as a lead, was made an auditor, and was then offered for round 2 like a newcomer. That round's estimate could run low with no mark.
- **A screenshot keeps its metadata.** A location inside Ann's picture reached Bo and the lead once both had finished.
- **There's no storage quota.** One auditor saved 3,000 findings of 5,000 characters in 15 seconds, and nothing slowed or refused her.

A lead who audits a later round can still read the section's known barriers, which the ticket has settled.

## 2027-01-09, second review, of 7d7f868

**What I tried.** I looked where the review above didn't, with the built server, over HTTP and in Chromium with real clicks and keys. I didn't try its four bugs again, or a screen reader.
- Drafts after Escape, a reload, signing out and another lead's edit, and in two tabs. Typing during a slow save, double clicks, Back and Forward, the criterion box and odd web addresses.
- Tabbing through a notebook and the pairing screen, each at three window sizes or more.
- Screenshots that are empty, cut short, disguised, oddly named, used twice, or either side of 8 MB.
- Old, used and withdrawn links, inviting someone twice, and two admins demoting each other at once.
- Data that's cut short, missing a picture, reached through a link, or opened by a second server.
- Sorting the ranking, 306 sections in it, and merging rounds of 600 findings that are all worded alike.

I found four more bugs. None loses a saved finding or gives one away.

### Bugs, worst first

**5. Finish doesn't warn of an unsaved edit, or of a finding typed in another tab.**
- *Input (a):* Bo has finished. Ann presses Edit on A1, types how to reproduce it, and presses Escape, which keeps her typing. Then she presses Finish.
- *Input (b):* Ann types a new finding without adding it. She opens her notebook in a second tab, where the form says "You typed this in another tab", and presses Finish there.
- *Right answer:* the dialog says that her typing will be left out, as it does for this tab's form and for an unsaved screenshot. The second finish can't be taken back.
- *What it did:* neither dialog mentioned it. She finished, and the steps in (a) and the finding in (b) were out of the round for good. Her text was still at the foot of the notebook, with only Discard.

**6. The keyboard's focus can be wholly hidden behind the top bar or the bottom one.**
- *Input:* in a window of 320 × 568, Ann opens an empty notebook, and tabs from the top to "Where on the page". Or, with six findings of five lines each, she tabs down the notebook and back up with Shift+Tab.
- *Right answer:* the focused control comes into view. AGENTS.md says that everything has to work by keyboard and at 320 pixels, and this is 2.4.11 Focus Not Obscured in the app's own list.
- *What it did:* the field stayed behind the bottom bar. Among the findings, so did Edit, Delete and "Add a screenshot", and on the way back they were behind the top bar. The focus was hidden at 12 of 54 presses. At 640 × 360, the room that a laptop has at 200% zoom, it was 16 of 64. At 1280 × 720 it happened once, at "WCAG criterion" on the way up.

**7. Deleting a finding is refused after its author adds a screenshot to it.**
- *Input:* with just one tab open, Ann adds a screenshot to A5 and waits until the picture is shown. She presses Delete on A5, and confirms.
- *Right answer:* it's deleted, as it is after she edits its words. NOTES.md refuses only a finding that "has changed since the page showed it".
- *What it did:* "That wasn't saved, because this has changed since you opened it." That happened every time, after waits of up to 70 seconds. A second try deletes it.

**8. A web address with a login in it is a dead link.**
- *Input:* a lead gives a section the address `https://qa:pw@staging.example.com/cart`, as for a site that's being staged. Ann clicks it in her notebook.
- *Right answer:* it opens, or else it's plain text, like any other address that isn't a link.
- *What it did:* it had the link's icon and "(opens in a new tab)", but clicking did nothing. Nobody was told why.

### For the owner to decide
README.md or NOTES.md names the first three. The rest could be deliberate.
- **An unadded finding stays in the browser after Sign out.** Bo wasn't shown Ann's when she signed in on the same browser, but its text was readable in local storage. That matters if auditors share a testing machine.
- **A section that has been fixed ranks as the neediest.** Cart was 10/10/10, and its second round found nothing. Once that was merged, Cart said "having none suggests that much was missed", and ranked above a section with 18 missed.
- **A lead who pairs her own findings brings no mark.** She paired all four of hers with Bo's, and the result was a plain "No sign that any were missed".
- **The Finish dialog isn't updated if her partner finishes while it's open.** It still said "You can reopen your notebook until Bo finishes too", and her finish was final.
- **Cancel does nothing while a dialog waits for the server.** Offline, Lee pressed Replace and then Cancel. The dialog stayed, saying that it was waiting, and Ann was replaced when the network came back. An edit to a finding was saved in the same way.
- **On an audit's screen, the dialog for choosing auditors closes without a word** if another lead assigns that section first. NOTES.md promises a notice only for another look.
- **Of two pictures dropped on a finding, one is left out** with no message.
- **Inviting someone again resets her role** to the one in the form, which starts as auditor. So an admin who resends a lead's invitation can demote her unawares.
- **Nobody can change her name once she has joined.** Every admin that ADMIN_EMAIL adds is "Admin", on the screens and under "Found by" in the spreadsheet.
