# Notes

## Open questions
- **May the lead planner publish before the last day for letters?** The brief has letters arriving up to the moment of publishing, so they may, after a warning. That ends the time for letters early. A town that has to keep a legal term will want it refused.
- **Can a mistake be corrected after publishing?** Not for now. What residents were told stays as it is.
- **What if a planner lives in the town?** A planner's account can't send letters, so they need a second account. A resident who is made a planner keeps their letters, and can then read everyone's.
- **Who is a resident?** Anyone who joins with a confirmed email address. Someone with two addresses would count twice.
- **Should planners see which account a letter is from?** They see only the name that its author chose, and two accounts may have the same one. So someone can write under a neighbor's name, and planners can't tell which account to disable.
- **May planners set junk letters aside?** Not for now. One account can send 1,000 paragraphs about a plan, and each has to be covered by hand, even once that account is disabled.
- **Should invitations end when their sender is disabled or demoted?** They don't. Whoever removes a lead has to look under People for that lead's invitations too, or a spare address can still become a lead.
- **Must a withdrawn letter be erased at once?** Nobody can open it, but its words stay in the server's data folder until the store next rewrites its log, and in any backups.
- **Should the page be in Dutch?** It's in English, as the brief is. Letters and responses can be in any language.

## Rules that always hold
Who may see and do what:
- **A visitor** sees the plans. Once a plan's answers are published, they see its responses and how many residents raised each point. They never see a letter, or who wrote one.
- **A resident** also sends letters, and reads and withdraws their own. They see nothing of the planners' work until it's published.
- **A planner** reads every letter, writes the shared responses, and covers paragraphs. They can invite and disable residents.
- **A lead planner** is a planner who also opens plans, gives out roles and publishes.

What must never go wrong:
1. A resident can never read another resident's letter.
2. Nobody sends a letter from someone else's account, changes its words, or withdraws someone else's. Not even its author can add a paragraph to it, or drop one.
3. A paragraph is covered when it's linked to one or more responses, or is marked as needing none. It's never both.
4. Only planners write responses and cover paragraphs.
5. A paragraph is only linked to responses that exist, in its own plan.
6. Every response says whether it changes the plan.
7. Only a lead planner opens, edits or publishes a plan.
8. Publishing is refused while any paragraph is uncovered, including one in a letter that has just arrived.
9. Once a plan's answers are published, its letters, responses and links never change.
10. A resident who raises a point several times counts once, whether in one letter or in several.
11. Every paragraph that a resident sends is saved. Once it's published, it shows exactly the responses that it's linked to, and only says that it needs none if a planner marked it so.

## Other rules that a user would notice
- Letters are taken through the end of a plan's last day, by the clock in the Netherlands. That day can be moved, but not into the past.
- Empty lines divide a letter into paragraphs, and so do lines with only spaces, even zero-width ones. A letter has up to 100 of them, and 50,000 characters.
- A letter can't be edited. A resident may send up to 10 about one plan, and may withdraw one until the answers are published. It then no longer counts, and planners no longer see it.
- A response belongs to one plan, where no other may have its title, even in other capitals or with other spacing. One that changes the plan has to say how.
- A response that's linked can't be deleted, but it can be merged into another, which takes over its links. A link replaces a mark that none is needed, and a paragraph that loses its last link is uncovered again.
- Published responses are numbered by how many residents raised them, and the older comes first in a tie. One that no paragraph is linked to isn't published.
- Publishing is refused if the responses, the counts or the last day have changed since the lead planner saw them. That includes a response that isn't linked.
- In a resident's letter each response is given in full once, and later paragraphs point back to it.
- Publishing mails a link to each resident who wrote. A disabled account gets no mail, but its letters still count and still have to be covered.
- A tab's title has nothing from a letter or a response, since the browser's history keeps it after a sign-out.
- A letter that's being written is kept on the device through a reload, and erased when its author signs out. If their session expires it's hidden, and they get it back by signing in on that same page. Otherwise it's erased as soon as the page is reloaded or opened again, or someone else signs in.
