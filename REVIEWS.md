# Reviews

## 2027-01-08, of 38eb7ab
There are two bugs, both in how the page draws what a resident typed. I found none in reusing a response, and no way to read someone else's letter, get a wrong count or publish an uncovered paragraph.

### What I tried
All of it was on the built server, by HTTP and in Chromium, apart from the expired invitation, which was a scene.
- **Strangers:** a resident and a visitor on 16 routes that aren't theirs, Back after signing out, and a session that ends under a letter or a dialog.
- **Two at once:** publishing against a new letter, an unlink and a withdrawal (100 races), two planners reusing one title (50), two leads disabling each other, and two planners editing one response.
- **Repeats and restarts:** double clicks, old drafts, a kill while letters arrive, a kill with mail unsent, and a restart after the first lead was disabled or demoted.
- **Odd text:** invisible characters, rare line breaks, Turkish, Greek, Korean, Arabic and 50,000 combining marks, in dividing letters, finding copies and searching. Also odd titles, names and page addresses.
- **Size:** covering, merging and publishing 100,000 copies, and 200 MB of letters. A letter's screen with 1,000 of the longest responses. The slowest step took about 5 s.

### Bugs
**1. A resident's name can make planners see someone else's address on their letter.**
- Input: Ed Jansen joins as ed.jansen@example.nl. Someone else joins as ln.elpmaxe@nesnaj.de, and pastes "Ed Jansen " followed by the invisible U+2069 and U+202E as their name. Each sends a letter.
- Right: the second letter is shown with ln.elpmaxe@nesnaj.de. NOTES.md says "Wherever planners see who wrote a letter, they see that account's address too", which is how they tell a false name and know whom to disable.
- Seen: the list of letters and the Uncovered tab show both letters as from "Ed Jansen ed.jansen@example.nl", with nothing to tell them apart. The letter's own screen has the false address too, with its date backward. Such a name turns any address around, but to pass for a neighbor the forger needs a mailbox that spells theirs backward.

**2. A right-to-left paragraph with a Dutch word in it is shown in the wrong order.**
- Input: a letter with this paragraph, which says "I live in Molenstraat and I object to the tower."

      أنا أسكن في Molenstraat وأعترض على البرج.

- Right: it reads from the right, in the order that it was written. NOTES.md says "Letters and responses can be in any language."
- Seen: on the resident's own letter, the planner's screen for it and the Uncovered tab, the two Arabic parts have changed places. From the right it reads ". and I object to the tower Molenstraat I live in". The saved text is right.

### For the owner to decide
I saw each of these. None breaks a written rule, but each could hurt someone.
1. **An ignored invitation locks a resident out.** A planner invites Rosa as a resident, and she does nothing for eight days. She's then refused when she joins with a mailed code, and "Forgot your password?" sends nothing. She's told to ask for a new invitation, and could miss the last day meanwhile.
2. **An unsent letter is lost if its author's session ends and they reload.** Signing straight back in as the same person gives an empty form. NOTES.md says so, but the form only warns about signing out.
3. **Withdrawing says "It will be deleted", but the words stay in the data folder.** You've accepted that they stay. The question is whether residents should be told otherwise.
4. **Moving links doesn't always stop a stale publish.** After the lead's preview, two residents' links are swapped between "Noise" and "Trees". The counts are the same, so publishing goes through, and each gets the other's answer for good.
5. **A line that only looks empty doesn't divide a letter.** If it holds a direction mark (U+200E) or a soft hyphen, the points on either side become one paragraph, which one link covers. The resident's preview does show how it's divided.
6. **A very long list of responses to reuse fails with only "Something went wrong."** That's at 16,000 of the longest, as README.md warns, and then the page can't reuse any. 12,000 take 1 s on the server.

## 2027-01-08, a second look, of 91f4067
The code is the same as above, so those two bugs are still open. There are two more. In each, one resident can spoil the answers to other people's letters.

### What I tried
All of it was on the built server, by HTTP and in Chromium, and where the first review hadn't looked.
- **Upgrades and damage:** data from the first version (55dd08d), with a letter being written across the upgrade. Two servers on one folder, and a journal that's cut short, altered or missing. No loss went unreported.
- **Mail, through a fake relay:** unknown, deferred and full mailboxes among good ones, a sending limit partway through 200 mails, and joining meanwhile.
- **The page:** signing out in another tab, Back under a question, picking a response by keyboard and offline, and editing a response as it's merged away. Two leads editing a plan, a count that changes behind "Publish now", a phone's width, and printing the longest letter and response.
- **Odd input:** last days in 9999 and 20277, far time zones, links to the draft plan, spellings of one email address, and searching for pasted text.
- **Size:** 2,000 letters and a row of 50,000 copies in the browser, where no step took over 2 s. Letters of the characters that cost most to compare.

### Bugs
**1. One person with one mailbox can stop planners from opening any letter about a plan, for good.**
- Input: Ann sends "De toren is te hoog." Eve joins as eve+1@example.com, eve+2@example.com and so on. Each account sends ten letters, and each letter is a different number followed by 49,990 of the musical note U+1D160. That's all within the limits, and 150 accounts took 17 s from one machine.
- Right: planners can still open Ann's letter, cover it and publish. NOTES.md says "A planner reads every letter", and "No letter is set aside, even as junk. Each is covered, counted and returned to its author."
- Seen: with 20 accounts, Ann's one-line letter takes 2.6 s to open. With 50, the Uncovered tab's query is refused with 507. With 150, her letter fails after 20 s with "Something went wrong.", and the Uncovered tab shows only "This page couldn't be brought up to date."
- That was still so after disabling all 150 accounts and restarting. No link then leads to a screen that covers a paragraph, so the plan can't be published from the page. Only a text's copies still open, in 20 s, and only by typing their address.

**2. A resident can make planners read the opposite of what other residents wrote.**
- Input: a form letter says "Ik ben voor het park en tegen de toren." (I'm for the park and against the tower.) Eve sends it first, with these invisible characters added. Ann and Bob then send it unchanged.

      Ik ben <U+2067><U+2066>voor<U+2069> <U+2066>het park en<U+2069> <U+2066>tegen<U+2069><U+2069> de toren.

- Right: words that are shown as Ann's and Bob's read as they wrote them. A planner covers the whole row on the strength of that one text, and SPEC.md promises each resident the answers to their own points.
- Seen: the Uncovered tab has one entry, "Ik ben tegen het park en voor de toren." (I'm against the park and for the tower), "from 3 residents". The copies' screen has the same words over all three names, even when it's opened from Ann's letter. Nothing looks odd.
- I answered that row with thanks for supporting the tower, and published. Ann's objection now has those thanks under it, with "You and 2 other residents raised this point", and that can't be corrected.

### For the owner to decide
1. **One mailbox can be any number of residents.** In bug 1 the lead's preview said that 151 residents wrote, where two people had. NOTES.md allows that, but planners who spot it can't correct the figure, since disabled accounts still count.
2. **A resident whose mailbox is full on the day may never hear of their answers.** After one "552 5.2.2 Mailbox full", that mail wasn't tried again. Only the server's log says so, without naming the resident. Mail that met a sending limit did go out later.
3. **The report's search misses words that are plainly on the screen.** "wordt lager" finds nothing if the response has a line break between those words, and nor does a phrase that spans a double space, which is drawn as one. A visitor could conclude that their point wasn't answered.
