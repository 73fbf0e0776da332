# Notes

README.md explains the words that are used here, such as "covered", "row" and "step".

## Rules that always hold
Who may see and do what:
- **A visitor** sees the plans. Once a plan's answers are published, they see its responses and how many residents raised each point. They never see a letter, or who wrote one.
- **A resident** also sends letters, and reads and withdraws their own. They see nothing of the planners' work until it's published.
- **A planner** reads every letter, and can invite and disable residents. Only planners write responses and cover paragraphs.
- **A lead** is a planner who also gives out roles. Only a lead opens, edits or publishes a plan.

What must never go wrong:
1. A resident can never read another resident's letter. Nothing that a resident or a visitor is sent has anyone else's email address, or tells them whether anyone else wrote the same words.
2. Every paragraph that a resident sends is saved. Nobody sends a letter from someone else's account, or withdraws someone else's. Not even its author can change its words, add a paragraph to it or drop one.
3. A paragraph is never both linked and marked as needing none, and it's only linked to responses that exist, in its own plan.
4. Every response says whether it changes the plan.
5. Publishing is refused while any paragraph is uncovered, including one in a letter that has just arrived.
6. Once a plan's answers are published, its letters, responses and links never change. Each paragraph shows exactly the responses that it's linked to, and only says that it needs none if a planner marked it so.
7. A resident who raises a point several times counts once, whether in one letter or in several.
8. Marking the rest of a letter never removes a link. It only marks paragraphs that the planner was asked about, and that have stayed uncovered since, so it leaves one that a colleague has covered and uncovered again.
9. A step on a row changes only copies that the planner was shown in it, and that at that moment are covered as it said, even if they were covered otherwise in between. Whatever the server is sent, one step never touches two different texts.
10. Reusing a response links exactly the text that the town published. A refused choice adds no response and covers nothing.
11. Disabling or demoting an active lead withdraws, in the same change, every unaccepted invitation whose role is then planner or lead, whoever sent it, and even if it's disabled or has expired. A resident's invitation stays, and its account only gets a higher role if a lead gives it one afterward.
12. Nothing that one resident types changes how another's words, or anyone's address, read to a planner. Invisible characters never change the order in which a letter, its preview, a name or a subject is shown, or how anything beside it is.
13. Other people's letters never stop a planner from opening a letter and covering it.

## Other rules that a user would notice

### Accounts
- A resident is anyone who joins with a confirmed email address. Two accounts may have the same name, so wherever planners see who wrote a letter, they see its address too, and "Disabled" if it is. The search in the list of letters finds an address.
- A planner's account can't send letters, so a planner who lives in the town needs a second one. A resident who is made a planner keeps their letters, and can then read everyone's.
- An invitation lasts a week. A resident whose invitation has expired can't join until they're invited again, or it's withdrawn.
- Leads can demote or disable each other. Before rule 11 withdraws any invitations, the lead is shown their addresses, and confirms. If that list has changed by then, nothing is done and they have to look again. Enabling the lead brings none back, but those addresses can be invited anew. Disabling or demoting anyone else ends no other invitation.

### Plans and letters
- A title or a subject has up to 120 characters, a plan's summary 4,000, a response's text 10,000, and "What changes" 1,000. A link to a draft plan has to begin with https://.
- Letters are taken through the end of a plan's last day, by the clock in the Netherlands. That day can be moved, but not into the past.
- A letter has up to 100 paragraphs and 50,000 characters. Empty lines divide it, and so do lines with only spaces, even zero-width ones. A line with only a direction mark or a soft hyphen doesn't.
- A resident may send up to 10 letters about one plan, and may withdraw one until the answers are published. It then no longer counts, and planners no longer see it.
- No letter is set aside, even as junk, or because its author is disabled. Each is covered, counted and returned to its author.

### Covering and responses
- A link replaces a mark, and a paragraph that loses its last link is uncovered again.
- "Mark the rest as needing none" is offered while a letter has an uncovered paragraph, and first asks the planner to confirm how many. It's one change, which is refused wherever a single mark would be. Each mark can be undone singly.
- The two responses that best fit a paragraph's words are suggested for it. Once one is linked, no other takes its place.
- A response belongs to one plan, where no other may have its title, even in other capitals, with other spacing, or with "ss" for "ß". One that changes the plan has to say how.
- A response that's linked can't be deleted, but it can be merged into another, which takes over its links. A paragraph's responses are in the order that they were linked, and a link that a merge adds comes last.

### Copies
- Paragraphs in one plan are copies if they differ only in capitals, in the spaces or line breaks between their words, or in invisible characters, which are those that Unicode calls ignorable. Any other difference counts, even an accent, a comma, or "ß" for "ss". An "é" is the same letter whether it was typed as one character or as two.
- The Uncovered tab lists each uncovered text once, in the words of its oldest uncovered copy, by letter and then by place in it. The most uncovered copies come first, and the oldest in a tie. The tab's number and the totals count paragraphs.
- In a plan with over a million paragraphs, a letter's screen doesn't count their copies. Each paragraph has "Look for copies" instead.
- A text with several copies, covered or not, has a screen with its rows: uncovered, needing none, and then each set of responses, in whatever order they were linked. Each row has a single paragraph's controls, until the plan is published. The uncovered row can also take the mark or all the responses that the planner saw in another row.
- A step on a row is one change, and the planner is told how many copies it changed and how many it left out. For a new or a reused response, it goes by the copies that the row had when the form or the list was opened. It's refused if no copy is left, or wherever the same step on one paragraph would be. A new response then isn't saved, and stays in its form.
- Nothing is covered by itself, so a copy that arrives later is uncovered. Each copy can be changed singly. Copies that come to be covered alike are one row from then on, so a step that joined two rows can only be taken back for all of them, or singly.
- The address of a text's copies names the paragraph that it was opened from. If that letter is withdrawn, a screen that's open goes on with the other copies, but the address no longer opens it.

### Reusing a response
- Wherever a paragraph or a row can be linked, "Reuse a response" lists the responses in the other plans' published reports, apart from those that changed their plan. The most recently published plan comes first, or the newer in a tie, with its responses in its report's order. The list is as it was when it was opened, in pages of ten. It stays open after a refusal, and closes if the plan is published or its paragraph is marked as needing none.
- Choosing one adds a copy of it to this plan and links that, in one change. The copy is as old as that choice, it was last edited by whoever chose it, and rewording it leaves the published one alone.
- If this plan has a response with that title, nothing is added. The link goes to that one if it leaves the plan unchanged and has exactly the same text, down to its capitals and spaces. Otherwise the choice is refused because the title is taken, as it is once a reused response has been reworded under the same title. A choice is also refused wherever an ordinary link would be, or if the list doesn't offer it.

### Publishing
- A lead may publish before the last day, after a warning, which ends the time for letters.
- Publishing is refused if the responses, the counts or the last day have changed since the lead saw them. That includes a response that isn't linked.
- Published responses are numbered by how many residents raised them, and the older comes first in a tie. One that no paragraph is linked to isn't published.
- Publishing mails a link to each resident who wrote, unless their account is disabled. In their letter each response is given in full once, and later paragraphs point back to it.

### Searching
- Every search of responses or uncovered texts ignores capitals and accents. The Uncovered tab's finds the texts that have every word typed, and is kept until the page is reloaded.
- A search of responses finds a phrase, whose words have to be next to each other and in order, within one part of a response. Any run of spaces or line breaks matches any other.
- The report, its preview and "Reuse a response" look through a response's title, its text and "What changes", and not its plan's title. The search in "Reuse a response" isn't kept once that's closed. "Link a response" doesn't look through "What changes", and lists a match in a title first.
- While a search or "Only changes to the plan" is on, the report or its preview says how many of its responses it's showing, and names those filters, on screen and on paper. Its numbers and totals stay the same, and a search of only spaces is no filter.

### How text is shown
- The page is in English. Letters and responses can be in any language.
- On screen and on paper, a whole paragraph reads from the right if its first visible letter is from a right-to-left script, and otherwise from the left. So an Arabic paragraph that begins with a Dutch word reads from the left. The same goes for a name, a subject, and a response's title, its change and each of its paragraphs.
- In a letter, a name or a subject, invisible characters stay in the saved text, and those that only shape a word or an emoji still do that. A no-break space is shown as an ordinary one, since it can swap two numbers in a right-to-left text. No gap between two words is shown as more than two spaces or one empty line. A response keeps any direction marks that a planner put in it.

### What a browser keeps
- A tab's title has nothing from a letter or a response, since the browser's history keeps it after a sign-out. Nor does an address have a paragraph's words, or the Uncovered tab's search. The search in the list of letters is in the address.
- A letter that's being written is kept on the device through a reload, and erased when its author signs out. If their session expires it's hidden, and they get it back by signing in on that same page. Otherwise it's erased as soon as the page is reloaded or opened again, or someone else signs in.
- What's typed in a response's form is kept through a reload too, and Cancel erases it.
