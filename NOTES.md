# Notes

## Open questions
None.

## Rules that always hold
Who may see and do what:
- **A visitor** sees the plans. Once a plan's answers are published, they see its responses and how many residents raised each point. They never see a letter, or who wrote one.
- **A resident** also sends letters, and reads and withdraws their own. They see nothing of the planners' work until it's published.
- **A planner** reads every letter, writes the shared responses, and covers paragraphs. They can invite and disable residents.
- **A lead planner** is a planner who also opens plans, gives out roles and publishes.

What must never go wrong:
1. A resident can never read another resident's letter.
2. Nobody sends a letter from someone else's account, changes its words, or withdraws someone else's. Not even its author can add a paragraph to it, or drop one.
3. A paragraph is covered when it's linked to one or more responses, or is marked as needing none. It's never both.
4. Only planners write responses and cover paragraphs.
5. A paragraph is only linked to responses that exist, in its own plan.
6. Every response says whether it changes the plan.
7. Only a lead planner opens, edits or publishes a plan.
8. Publishing is refused while any paragraph is uncovered, including one in a letter that has just arrived.
9. Once a plan's answers are published, its letters, responses and links never change.
10. A resident who raises a point several times counts once, whether in one letter or in several.
11. Every paragraph that a resident sends is saved. Once it's published, it shows exactly the responses that it's linked to, and only says that it needs none if a planner marked it so.
12. A resident or a visitor is never shown anyone else's email address.
13. Marking the rest of a letter never removes a link, and never marks a paragraph that the planner wasn't asked about.
14. Once an active lead is disabled or demoted, no invitation that was open at that moment can make anyone a planner or a lead. A resident's invitation stays, and its account only gets a higher role if a lead gives it one afterward.
15. Working on a row of copies changes only copies that the planner was shown in it, and that are still covered as it said. Whatever the server is sent, one such change never touches two different texts.
16. Nothing that a resident or a visitor is sent tells them whether anyone else wrote the same words.
17. When a choice under "Reuse a response" goes through, the response that it links has exactly the text that the town published.
18. A refused choice adds no response and covers nothing.
19. Nothing that one resident types changes how another's words, or anyone's address, read to a planner.
20. Other people's letters never stop a planner from opening a letter and covering it.

## Other rules that a user would notice
- A resident is anyone who joins with a confirmed email address, and one account is one resident. So someone with two addresses counts twice, and two accounts may have the same name.
- A planner's account can't send letters, so a planner who lives in the town needs a second one. A resident who is made a planner keeps their letters, and can then read everyone's.
- Disabling or demoting an active lead withdraws, in the same change, every unaccepted invitation whose role is then planner or lead, whoever sent it, and even if it's disabled or has expired. Enabling the lead brings none back, but those addresses can be invited anew. Disabling or demoting anyone else ends no other invitation.
- If there are such invitations, the lead who does this is shown their addresses first, and confirms. If that list changes before they confirm, as when one is sent or accepted, nothing is done and they have to look again.
- Wherever planners see who wrote a letter, they see that account's address too, and "Disabled" if it is. The search in the list of letters finds an address.
- Letters are taken through the end of a plan's last day, by the clock in the Netherlands. That day can be moved, but not into the past.
- Empty lines divide a letter into paragraphs, and so do lines with only spaces, even zero-width ones. A letter has up to 100 of them, and 50,000 characters.
- A letter can't be edited. A resident may send up to 10 about one plan, and may withdraw one until the answers are published. It then no longer counts, and planners no longer see it. Its words may stay in the server's data folder, and in backups.
- No letter is set aside, even as junk. Each is covered, counted and returned to its author.
- While a letter has an uncovered paragraph, a planner can mark the rest as needing none, after confirming how many that is. One change then marks those that have stayed uncovered since the question was put. So it leaves one that a colleague has covered and uncovered again meanwhile. It's refused wherever a single mark would be, and each mark can be undone singly.
- Paragraphs in one plan are copies if they differ only in capitals, in the spaces or line breaks between their words, or in invisible characters, which are those that Unicode calls ignorable. Any other difference counts, even an accent, a comma, or "ß" for "ss". An "é" is the same letter whether it was typed as one character or as two.
- Invisible characters never change the order in which a letter or its preview is shown, though they stay in the saved text. Those that only shape a word or an emoji still do that. A no-break space is shown as an ordinary one, since it too can swap two numbers in a right-to-left text. No gap between two words is shown as more than two spaces or one empty line.
- A name or a subject is shown in the same way, and never changes how anything beside it is shown.
- The Uncovered tab lists each uncovered text once, in the words of its oldest uncovered copy, by letter and then by place in it. The most uncovered copies come first, and the oldest in a tie. Its search finds the texts that have every word typed, whatever their capitals or accents. The search is kept until the page is reloaded. The tab's number and the totals count paragraphs.
- In a plan with over a million paragraphs, a letter's screen doesn't count their copies. Each paragraph has "Look for copies" instead.
- A text with several copies, covered or not, has a screen with a row for each way that they're covered: uncovered, needing none, and then each set of responses, in whatever order they were linked. Each row has a single paragraph's controls, until the plan is published. The uncovered row can also take the mark or all the responses that the planner saw in another row.
- Working on a row is one change. It applies to the copies that the screen had in that row, and that at that moment are covered as the row said, even if they were covered otherwise in between. For a new or a reused response, those are the copies that it had when the form or the list was opened. The planner is told how many were changed, and how many left out.
- That change is refused if no copy is left, or wherever the same step on one paragraph would be. A new response then isn't saved, and stays in its form.
- Nothing is covered by itself, so a copy that arrives later is uncovered. Each copy can still be changed singly. Copies that come to be covered alike are one row from then on, so a step that joined two rows can only be taken back for all of them, or singly.
- A response belongs to one plan, where no other may have its title, even in other capitals or with other spacing. One that changes the plan has to say how.
- Wherever a paragraph or a row can be linked, "Reuse a response" lists the responses in the other plans' published reports, apart from those that changed their plan. The most recently published plan comes first, or the newer in a tie, with its responses in its report's order. The list is as it was when it was opened, in pages of ten. Its search works like the report's, on a response's title and text, and not on its plan's title. It isn't kept once the list is closed.
- Choosing one adds a copy of it to this plan and links that, in one change. The copy is like any other response: it's as old as that choice, it was last edited by whoever chose it, and rewording it leaves the published one alone.
- If this plan has a response with that title, nothing is added. The link goes to that one if it leaves the plan unchanged and has exactly the same text, down to its capitals and spaces. Otherwise the choice is refused because the title is taken, as it is once a reused response has been reworded under the same title.
- A choice is also refused wherever an ordinary link would be, or if the list doesn't offer it. The list stays open after a refusal. It closes if the plan is published, or its paragraph is marked as needing none.
- A response that's linked can't be deleted, but it can be merged into another, which takes over its links. A link replaces a mark that none is needed, and a paragraph that loses its last link is uncovered again.
- Published responses are numbered by how many residents raised them, and the older comes first in a tie. One that no paragraph is linked to isn't published.
- A lead may publish before the last day, after a warning, which ends the time for letters. Nothing is corrected after publishing.
- Publishing is refused if the responses, the counts or the last day have changed since the lead planner saw them. That includes a response that isn't linked.
- While a search or "Only changes to the plan" is on, the report says how many of its responses it's showing, and names those filters, on screen and on paper. That goes for the planners' preview too. Its numbers and totals stay the same, and a search of only spaces is no filter.
- In the report's search, the preview's, "Reuse a response" and "Link a response", any run of spaces or line breaks matches any other. The words have to be next to each other and in order, and a phrase doesn't run on from one part of a response into the next.
- In a resident's letter each response is given in full once, and later paragraphs point back to it.
- Publishing mails a link to each resident who wrote. A disabled account gets no mail, but its letters still count and still have to be covered.
- A tab's title has nothing from a letter or a response, since the browser's history keeps it after a sign-out. Nor does an address have a paragraph's words, or the Uncovered tab's search. The search in the list of letters is in the address.
- The address of a text's copies names the paragraph that it was opened from. If that letter is withdrawn, a screen that's open goes on with the other copies, but the address no longer opens it.
- A letter that's being written is kept on the device through a reload, and erased when its author signs out. If their session expires it's hidden, and they get it back by signing in on that same page. Otherwise it's erased as soon as the page is reloaded or opened again, or someone else signs in.
- On screen and on paper, a whole paragraph reads from the right if its first visible letter is from a right-to-left script, and otherwise from the left. So does a name, a subject, and a response's title, its change and each of its paragraphs. A response keeps any direction marks that a planner put in it.
- The page is in English. Letters and responses can be in any language.
