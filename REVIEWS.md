# Reviews

## 2027-01-08, of 38eb7ab
There are two bugs, both in how the page draws what a resident typed. I found none in reusing a response, and no way to read someone else's letter, get a wrong count or publish an uncovered paragraph.

### What I tried
All of it was on the built server, by HTTP and in Chromium, apart from the expired invitation, which was a scene.
- **Strangers:** a resident and a visitor on 16 routes that aren't theirs, Back after signing out, and a session that ends under a letter or a dialog.
- **Two at once:** publishing against a new letter, an unlink and a withdrawal (100 races), two planners reusing one title (50), two leads disabling each other, and two planners editing one response.
- **Repeats and restarts:** double clicks, old drafts, a kill while letters arrive, a kill with mail unsent, and a restart after the first lead was disabled or demoted.
- **Odd text:** invisible characters, rare line breaks, Turkish, Greek, Korean, Arabic and 50,000 combining marks, in dividing letters, finding copies and searching. Also odd titles, names and page addresses.
- **Size:** covering, merging and publishing 100,000 copies, and 200 MB of letters. A letter's screen with 1,000 of the longest responses. The slowest step took about 5 s.

### Bugs
**1. A resident's name can make planners see someone else's address on their letter.**
- Input: Ed Jansen joins as ed.jansen@example.nl. Someone else joins as ln.elpmaxe@nesnaj.de, and pastes "Ed Jansen " followed by the invisible U+2069 and U+202E as their name. Each sends a letter.
- Right: the second letter is shown with ln.elpmaxe@nesnaj.de. NOTES.md says "Wherever planners see who wrote a letter, they see that account's address too", which is how they tell a false name and know whom to disable.
- Seen: the list of letters and the Uncovered tab show both letters as from "Ed Jansen ed.jansen@example.nl", with nothing to tell them apart. The letter's own screen has the false address too, with its date backward. Such a name turns any address around, but to pass for a neighbor the forger needs a mailbox that spells theirs backward.

**2. A right-to-left paragraph with a Dutch word in it is shown in the wrong order.**
- Input: a letter with this paragraph, which says "I live in Molenstraat and I object to the tower."

      أنا أسكن في Molenstraat وأعترض على البرج.

- Right: it reads from the right, in the order that it was written. NOTES.md says "Letters and responses can be in any language."
- Seen: on the resident's own letter, the planner's screen for it and the Uncovered tab, the two Arabic parts have changed places. From the right it reads ". and I object to the tower Molenstraat I live in". The saved text is right.

### For the owner to decide
I saw each of these. None breaks a written rule, but each could hurt someone.
1. **An ignored invitation locks a resident out.** A planner invites Rosa as a resident, and she does nothing for eight days. She's then refused when she joins with a mailed code, and "Forgot your password?" sends nothing. She's told to ask for a new invitation, and could miss the last day meanwhile.
2. **An unsent letter is lost if its author's session ends and they reload.** Signing straight back in as the same person gives an empty form. NOTES.md says so, but the form only warns about signing out.
3. **Withdrawing says "It will be deleted", but the words stay in the data folder.** You've accepted that they stay. The question is whether residents should be told otherwise.
4. **Moving links doesn't always stop a stale publish.** After the lead's preview, two residents' links are swapped between "Noise" and "Trees". The counts are the same, so publishing goes through, and each gets the other's answer for good.
5. **A line that only looks empty doesn't divide a letter.** If it holds a direction mark (U+200E) or a soft hyphen, the points on either side become one paragraph, which one link covers. The resident's preview does show how it's divided.
6. **A very long list of responses to reuse fails with only "Something went wrong."** That's at 16,000 of the longest, as README.md warns, and then the page can't reuse any. 12,000 take 1 s on the server.
