# Every Objection Gets Its Answer

This is a web app in which a town consults its residents on a draft zoning plan. Residents write letters, and many of them raise the same points. Planners answer each point once, and link that response to every paragraph that raises it. When the lead planner publishes, each resident gets their own letter back with the answers between its paragraphs. Visitors see the responses, and how many residents raised each point.

Residents can never read one another's letters, and nothing is published until every paragraph has been dealt with. [SPEC.md](SPEC.md) is the owner's brief, and [NOTES.md](NOTES.md) has the rules.

## Try it
You need Stet, and Node 22.15 or later. Start the server from this folder. It saves what you do in data/, and prints each mail instead of sending it.

    ADMIN_EMAIL=lead@example.com ADMIN_PASSWORD=a-long-password stet run --watch

Once it prints "Open http://127.0.0.1:8081", open that address twice: in an ordinary window for the lead planner, and in a private one for a resident.

1. **The lead opens a plan.** Choose "Sign in or join", and sign in as `lead@example.com` with `a-long-password`. Choose "Add a plan". Give it the title `Harbor`, the proposal `Homes on the quay.` and tomorrow as its last day, and choose "Open for letters".
2. **A resident joins.** In the private window, choose "Write a letter" and then "Create an account". Enter `ann@example.com`, `Ann` and `another-password`, and choose "Join". The server prints a mail, "Your code to join". Enter its code, and choose "Join" again.
3. **She writes.** Give the letter the subject `The tower` and these two paragraphs, and choose "Send letter".

       Dear council,

       The tower is too tall.

4. **The lead answers.** In the first window, choose "Open the desk" and then "The tower". Beside the greeting, choose "Needs none". Beside the other paragraph, choose "New response". Enter `Height` as the point and `You're right.` as the response. Choose "Yes, the plan changes", enter `Two floors lower.`, and choose "Save response".
5. **The lead publishes.** On the "Publish" tab, choose "Publish the answers" and then "Publish now".
6. **The resident reads her answer.** In the private window, choose "My letters" and then "The tower". Her letter now reads:

       Dear council,
       Read, and needs no response.

       The tower is too tall.
       Response 1: Height
       Plan changes
       You're right.
       What changes: Two floors lower.
       Only you raised this point.

In a real consultation, the lead invites the other planners under "People".

## The words that are used here
- A paragraph is **covered** once a planner has **linked** it to one or more responses, or has **marked** it as needing none. A planner can also mark the rest of a letter at once.
- Paragraphs in one plan that have the same words are **copies**, as when many residents send a form letter.
- A **row** is all the copies of one text that are covered in the same way, such as those that are still uncovered.
- A **step** is one thing that a planner does to a whole row. They can link it, unlink it, mark it, undo its mark, or cover it like another row.
- To **reuse** a response is to copy one that the town published for another plan, and link that.
- A plan's **report** is its published responses, with their counts. The lead reads a **preview** of it before publishing.

## What's proved
`stet prove` shows that the following hold of the server, for every input. The proofs trust Stet's own store and sign-in, including that each call is given its real caller. They say nothing about the page, or about a call that panics, runs out of time or memory, or can't be saved.

### Who sees what
- What a resident or a visitor is sent doesn't depend on anyone else's name, or on the subject or words of anyone else's letter. So it can't tell them whether anyone wrote the same words, beyond what the published counts suggest. Until a plan is published, it doesn't depend on who else wrote about it, or on the planners' work, either. This covers the replies and refusals of the seven queries that are open to them, and of sending and withdrawing a letter. It leaves out joining, signing in, passwords, mail, the log, timing, and what stays in a browser.
- A saved letter can only be opened for its author or a planner, and only through the eleven calls that src/main.stet lists.

### Letters
- A letter is taken exactly when it's from a resident, its plan is open, and they have fewer than ten letters about that plan. No paragraph gets in at any other time.
- Dividing a letter keeps all of its text in order, apart from line breaks, empty lines and the space around each line. Just those paragraphs are saved, none is blank, and each begins uncovered.
- A sent letter belongs to its sender's account, and nobody can reword it, add a paragraph or drop one. Its author alone can withdraw it, until the plan is published, and that leaves every other letter's paragraphs alone.

### Answering
- Only a lead opens, edits or publishes a plan. Only planners write responses, cover paragraphs or set someone else's name.
- A link always leads to a response in the same plan. Linking, unlinking and marking do what was asked, to that paragraph alone. Merging a response into another moves each of its links, and changes no others.
- Marking the rest of a letter never removes a link. It marks just those paragraphs that the request lists, and that have stayed uncovered since the planner was asked. It goes through exactly when a planner asks, the plan isn't published, and that letter and those paragraphs exist.
- A step on a row changes just the copies that the request lists, and that are still covered as it says. Whatever the server is sent, one step never touches two different texts, or two plans.
- A step that neither writes nor reuses a response goes through exactly when a planner asks, the plan isn't published, the step suits the row, the responses that it links exist, and a copy is left.
- The list of responses to reuse has just those in the other plans' reports that left their plan unchanged, each as it was published and with its plan's title.
- Choosing from that list goes through exactly when an ordinary link would, the list offers the response, and its title is either free or belongs to a response that has the same text and leaves the plan unchanged. A refused choice adds and covers nothing.
- A choice links exactly the text that the town published, though planners can reword that afterward. It links just that paragraph, or the copies that any other step on that row would. It adds a response only if the title was free, and changes no other.

### Publishing
- No published plan has an uncovered paragraph, whatever changes are made and in whatever order.
- Publishing goes through exactly when a lead asks, the plan isn't published yet, all of it is covered, and their preview is up to date. A preview is out of date once a response is added, edited or deleted, or if a count or the last day is different.
- Once a plan is published, it never changes, and nor do its letters, responses or links.
- A resident's letter has each of its paragraphs, with exactly the responses that it's linked to, as those were saved. A paragraph has none only if it was marked as needing none, or if nothing is published yet.
- The report has each linked response once, and no others, numbered with the most raised first. Each count is the number of different accounts with a paragraph linked to that response.

The rules in src/state.stet, about who may change what and how the saved data fits together, are also checked at every change. A change that broke one would save nothing. The proofs about a resident's letter rest on the data fitting together, so a new release checks that of the data that it starts with.

## What's only tested
Everything else is left to `stet test --scripts`. These are the parts that you might otherwise take to be proved.

- All of the page is only tested, including that it sends what a person saw and chose, and draws what it's sent. So is the order in which a text reads, and no browser but Chromium has been tried.
- Only tests show that the planners' queries are closed to residents and visitors, that those are never sent anyone else's email address, and that a published plan doesn't give away its authors' account ids.
- Who may invite, disable or give a role is only tested, and so is that removing a lead ends the open invitations.
- Where a letter is divided, and when a plan's last day ends, are only tested. So are the limits on a text's length, which are checked as each request is read.
- Only tests show that a merge goes through, and that a response is saved as it was typed.
- For copies, tests alone cover which texts count as copies, that a screen finds them all, that the order of a copy's links doesn't matter, the numbers told to the planner, and that a refused new response isn't saved.
- The order of the responses to reuse is only tested, and so is which titles count as the same.
- The totals above a report, a resident's list of their letters, and the planners' lists of letters, uncovered texts and copies are only tested, along with whose address those show.

Most tests are scenes, which run the real page against the real server for several people at once, with stale screens, races, lost replies and restarts. src/covering_model.tests and src/invitations.tests compare the server with a plain model, for covering and for accounts. src/state.tests breaks each rule on purpose. src/secrets.tests compares all that an outsider is sent with a secret and without it, on every route but the one that sets a password. Nothing checks what the timing of replies or live updates gives away.

The scripts in test/ run the built server. They take 500 letters, a row of 50,000 copies and 300 MB of junk through to publishing, and measure where Chromium draws each letter of a forged copy, name or subject. A few scenes need Chromium too, such as those that print a report. slow/junk_of_every_kind.py tries other junk, and data that an earlier release saved, but it takes minutes and has to be run by hand.

## What it doesn't do
- Nothing checks that an account's owner lives in the town, or has only one account. One mailbox can be many residents, by "+" addresses, and that count can't be corrected.
- Nothing stops a planner from quoting a letter in a response.
- Links that have moved since the lead's preview don't stop publishing, unless a count has changed.
- A mail that the relay refuses, as for a full mailbox, isn't tried again.
- While someone types paragraphs of both directions, such as Dutch and Arabic, the field can only give each line its own direction. A letter's preview shows it as it will be read.

## Finding your way
[AGENTS.md](AGENTS.md) says how to work on the code.

- The server is in src/. Start with records.stet for the data, state.stet and rules.stet for its rules, and access.stet for who may see what. privacy.stet has the proofs about that.
- desk.stet has what planners read, and covering.stet what they do to a paragraph. wording.stet says which paragraphs are copies, copies.stet finds them, uncovered_texts.stet lists them for the Uncovered tab, and copy_rows.stet covers them. reuse.stet finds and copies other plans' responses.
- The page is in site/src/, and starts in app.stet. reading.stet draws what people have typed, and the files that end in _parts.stet have what several screens share. share/ has the plain functions that both the page and the server can use.
- To look at a screen with lifelike data, use `sample_town()` and `screenshot` in `stet eval src/main.stet`.

The page uses Stet's look, data_table, combobox, dialog, menus, tabs, toasts and icons. It leaves out three parts that might have fitted. A paragraph's links use Combobox and not MultiSelect, since each unfolds to show its whole response, which a chip has no room for. A letter and its links aren't in panes, since each paragraph has to stay level with its own. The uncovered texts, a row's letters and the responses to reuse are lists, with only data_table's search or paging, since they have one order and no columns. There are no shortcuts, since the focus is mostly in a text field there.

## Putting it online
Stet's pages are experimental.

For a hosting service, run `stet release --verify --target x86_64-linux-gnu` and then `stet deploy docker`, which adds a Dockerfile and out/backup. Ship everything in out/, and give it these settings. `stet doc DEPLOY BACKUPS` has the rest.
- HOST=0.0.0.0 serves other machines, and PORT is 8080 by default. HOSTS lists the names that people call it by, separated by commas, such as notes.example.com or a router's nas.lan or nas.fritz.box. The server refuses any other, apart from an address or a local name such as localhost.
- STET_BEHIND_PROXY=https says that a proxy in front of it handles TLS. With no proxy, as on a local network, set it to `none`. Passwords and cookies then travel unencrypted.
- DATA is the folder that it saves in, which has to be on a disk that lasts. After the first start, set DATA_THERE=1, so that it won't start empty if that disk is missing. Back it up with `out/backup --from FOLDER --to NEW_FOLDER`, and never with cp.
- ADMIN_EMAIL and ADMIN_PASSWORD add a lead planner. Use an address that's yours, since its mail can reset the password. If no lead can sign in, a new address adds another.
- SMTP is the mail relay's HOST:PORT, and SMTP_LOGIN is user:password@HOST if it needs a login. MAIL_FROM is the sender's address, and SITE_URL is where a mail's links lead.

Withdrawing a letter doesn't erase it. Nobody can open it in the app, but its words may stay in the data folder until the store next rewrites its log, and in every backup that was made before then. So guard those as you would the letters.

Each paragraph is saved with a fingerprint of its wording, by which its copies are found. Letters from a release that had none get theirs at the first start, which takes up to 45 s for 300 MB of junk. That release can't read the data afterward, so take a backup first.

## How much it can take
Opening an answered letter counts its whole plan again, and so does each open letter whenever anyone saves. With 45,000 linked paragraphs that takes 0.1 s. If 300 of those letters are open, two cores stay fully busy, and another letter takes up to 3 s to open.

Finding copies goes through all of a plan's fingerprints, since those are sealed with the words, and an index of them would be open to any query. The length of the letters hardly matters. With 300 MB of junk, a letter, a text's copies and the Uncovered tab each open in about a second. Each planner's open screen asks again every two seconds.

The Uncovered tab gives out at about 550,000 different uncovered texts, or a million uncovered copies of one, which takes 550 or 1,000 accounts. It's then over a request's memory limit, and is refused. Just short of that it takes under a second. Its search reads every uncovered text, which takes a second for 300 MB of junk, and is refused after ten, at about 4 GB. A word with marks that the search doesn't ignore, as in Thai or Hindi, can take twenty times as long.

A letter still opens past those sizes, and can be covered. With three million paragraphs it takes 0.3 s. The list of letters is sent whole, and takes 0.7 s for 60,000.

A step on a row saves each of its copies again, which takes 1.5 s for 50,000 of them, or for 100 MB of text, and other changes wait meanwhile. It also compares their wordings afresh, so a row of 1,500 copies of the longest junk takes 17 s. Its request can hold about 500,000 copies.

Opening "Reuse a response" counts every published plan again, which takes 0.1 s for 50,000 linked paragraphs, and sends the page all of their responses. With 12,000 of the longest, or 120 MB, that takes 1 s. With 16,000 it's over a request's memory limit, and is refused.
