# Every Objection Gets Its Answer

A consultation board for a town's draft zoning plans. Residents write letters. Planners answer each recurring point once, and link it to every paragraph that raises it. They can cover all the copies of a form letter's paragraph at once, and reuse a response that was published for another plan. When the lead planner publishes, each resident gets their own letter back with the answers between its paragraphs, and visitors see the responses and how many residents raised each point.

    ADMIN_EMAIL=you@example.com ADMIN_PASSWORD=a-long-password stet run --watch

Open http://127.0.0.1:8081, sign in with those as the lead planner, and add a plan. Invite planners under People. Residents join by themselves, with a mailed code, which `stet run` prints. It needs Node 22.15 or later.

[NOTES.md](NOTES.md) has the rules. Nothing checks that an account's owner lives in the town, or has only one account. One mailbox can be many residents, by "+" addresses, and that count can't be corrected.

A mail that the relay refuses, as for a full mailbox, isn't tried again.

While someone types paragraphs of both directions, the field can only give each line its own direction. A letter's preview shows it as it will be read.

## What's proved
`stet prove` shows these for the server. Nothing about the page is proved, so it's only tested that the page sends what a person saw and chose, and draws what it's sent. The proofs trust Stet's own store and sign-in, including that each call is given its real caller. They say nothing of a call that panics, runs out of time or memory, or can't be saved.

Who sees what:
- **What a resident or a visitor is sent doesn't depend on anyone else's name, or on the subject or words of anyone else's letter.** So it can't tell them whether anyone wrote the same words, beyond what the published counts suggest. Until a plan is published, it doesn't depend on who else wrote about it, or on the planners' work, either.
  - That's proved of the replies and refusals of the seven queries that are open to them, and of sending and withdrawing a letter (src/privacy.stet). That the planners' queries are closed to them is only tested.
  - It's also only tested that they're never sent anyone else's email address, and that a published plan doesn't give away its authors' account ids.
  - The proof leaves out joining, signing in, passwords, mail, the log, timing, and what stays in a browser.
- **A saved letter can only be opened for its author or a planner,** and only through the eleven calls that src/main.stet lists. Nothing stops a planner from quoting a letter in a response.

Letters:
- **No paragraph is lost on the way in.** Dividing a letter keeps all of its text in order, apart from line breaks, empty lines and the space around each line. Just those paragraphs are saved, and each begins uncovered. None is blank. Where the divisions fall is only tested.
- **A sent letter stays as it was sent.** It belongs to its sender's account, and nobody can reword it, add a paragraph or drop one. Its author alone can withdraw it, until the plan is published, and that leaves every other letter's paragraphs alone.
- **A letter is taken exactly when** it's from a resident, its plan is open, and they have fewer than ten letters about that plan. No paragraph gets in at any other time. The limits on its size, and working out when the last day ends, are only tested.

Answering and publishing:
- **Only a lead opens, edits or publishes a plan, and only planners write responses and cover paragraphs.** Only planners can set someone else's name. Who may invite, disable or give a role is only tested, and so is that removing a lead ends the invitations.
- **A link always leads to a response in the same plan.** Linking, unlinking and marking do what was asked, to that paragraph alone. A merge moves each of a response's links, and changes no others. That a merge goes through, and that a response is saved as it was typed, are only tested.
- **Marking the rest of a letter never removes a link, and only changes paragraphs that the request lists.** Of those, it marks just the ones that have stayed uncovered since the planner was asked. It goes through exactly when a planner asks, the plan isn't published, and that letter and those paragraphs exist.
- **A step on a row of copies changes just the copies that the request lists, and that are still covered as it says.** Whatever the server is sent, one step never touches two different texts, or two plans.
  - A link, an unlink, a mark, an undo or covering like another row goes through exactly when a planner asks, the plan isn't published, the step suits the row, the responses that it links exist, and a copy is left.
  - Only tested: which texts count as copies, that a screen finds them all, that the order of a copy's links doesn't matter, the numbers told to the planner, and that a refused new response isn't saved.
- **Reusing a response links exactly the text that the town published, and a refused choice adds and covers nothing.** Planners can reword it afterward.
  - The list has just the responses in the other plans' published reports that left their plan unchanged, each as it was published and with its plan's title.
  - A choice goes through exactly when an ordinary link would, the list offers it, and its title is free or belongs to a response that has the same text and leaves the plan unchanged.
  - It adds a response only if the title was free, and changes no other. It links just that paragraph, or the copies that any other step on that row would.
  - Only tested: the list's order, and which titles count as the same.
- **No published plan has an uncovered paragraph,** whatever changes are made and in whatever order.
- **Publishing goes through exactly when** a lead asks, the plan isn't published yet, all of it is covered, and their preview is up to date. A preview is out of date once a response is added, edited or deleted, or if a count or the last day is different. Links that have moved without changing a count don't stop it.

What's published:
- **It never changes:** not the plan, its letters, its responses or its links.
- **A resident's letter has each of its paragraphs, with exactly the responses that it's linked to,** as those were saved. A paragraph has none only if it was marked as needing none, or if nothing is published yet.
- **The report has each linked response once, and no others,** numbered with the most raised first. Each count is the number of different accounts with a paragraph linked to that response. The totals above the list are only tested.

## What's checked at run time
The rules in src/state.stet, about who may change what and how rows agree, are proved, and are also checked at every change. One that broke a rule would save nothing. The proofs about a resident's letter rest on those rows agreeing, so a new release checks that of the rows that it starts with. The limits on a text's length are checked as each request is read.

## What's only tested
Everything else is left to `stet test --scripts`. That includes all of the page, a resident's list of their letters, the planners' lists of letters, uncovered texts and copies, and whose address they show. The scenes open the page for several people at once, with stale screens, races, lost replies and restarts. src/state.tests breaks each rule on purpose. src/secrets.tests compares all that an outsider is sent with a secret and without it, on every route but the one that sets a password. src/covering_model.tests compares the figures, the work on rows of copies, reused responses and the answered letters with a plain model, and src/invitations.tests does that for accounts and mailed links. src/report.tests prints the filtered report, which needs Chromium. test/large_consultation.py takes 500 letters, and a row of 50,000 copies, through the built server. Nothing checks what the timing of replies or live updates gives away.

How a text reads is only tested too. test/reading_order.py measures where Chromium draws each letter, with forged copies, names and subjects, and src/reading.tests looks at every screen. No other browser has been tried. test/junk.py times a plan with 300 MB of junk. slow/junk_of_every_kind.py does that for other junk, and for data that an earlier release saved, but it takes minutes and has to be run by hand.

## Finding your way
- src/ is the server. Start with records.stet for the data, state.stet and rules.stet for its rules, and access.stet for who may see what. privacy.stet has the proofs about that. wording.stet says which paragraphs are copies, copies.stet finds them, and copy_rows.stet covers them. reuse.stet finds and copies other plans' responses.
- site/src/ is the page, which starts in app.stet. reading.stet draws what people have typed. share/ has the plain functions that it can use too.
- To look at a screen with lifelike data, use `sample_town()` and `screenshot` in `stet eval src/main.stet`.

The page uses Stet's look, data_table, combobox, dialog, menus, tabs, toasts and icons. It leaves out three parts that might have fitted. A paragraph's links use Combobox and not MultiSelect, since each unfolds to show its whole response, which a chip has no room for. A letter and its links aren't in panes, since each paragraph has to stay level with its own. The uncovered texts, a row's letters and the responses to reuse are lists, with only data_table's search or paging, since they have one order and no columns. There are no shortcuts, since the focus is mostly in a text field there.

## Putting it online
Stet's pages are experimental.

Opening an answered letter counts its whole plan again, and so does each open letter whenever anyone saves. With 45,000 linked paragraphs that takes 0.1 s. If 300 of those letters are open, two cores stay fully busy, and another letter takes up to 3 s to open.

Each paragraph is saved with a fingerprint of its wording, which is sealed with its words. Copies are found by going through the plan's fingerprints, since an index of them would be open to any query. So the length of the letters hardly matters: with 300 MB of junk, a letter, a text's copies and the Uncovered tab each open in about a second. Each planner's open screen asks again every two seconds.
- **The Uncovered tab gives out at about 550,000 different uncovered texts,** or a million uncovered copies of one, which takes 550 or 1,000 accounts. It's then over a request's memory limit, and is refused. Just short of that it takes under a second.
- **Its search reads every uncovered text.** That takes a second for 300 MB of junk, and is refused after ten, at about 4 GB. A word with marks that the search doesn't ignore, as in Thai or Hindi, can take twenty times as long.
- **A letter still opens past those sizes,** and can be covered. With three million paragraphs it takes 0.3 s. The list of letters is sent whole, and takes 0.7 s for 60,000.

Letters that were saved before there were fingerprints get theirs at the first start, which takes up to 45 s for that junk. An earlier release can't read the data after that, so take a backup first.

A change to a row saves each of its copies again, which takes 1.5 s for 50,000 of them, or for 100 MB of text, and other changes wait meanwhile. It also compares their wordings afresh, so a row of 1,500 copies of that junk takes 17 s. Its request can hold about 500,000 copies.

Opening "Reuse a response" counts every published plan again, which takes 0.1 s for 50,000 linked paragraphs, and sends the page all of their responses. With 12,000 of the longest, or 120 MB, that takes 1 s. With 16,000 it's over a request's memory limit, and is refused.

Withdrawing a letter doesn't erase it. Nobody can open it in the app, but its words may stay in the data folder until the store next rewrites its log, and in every backup that was made before then. So guard those as you would the letters.

For a hosting service, run `stet release --verify --target x86_64-linux-gnu` and then `stet deploy docker`, which adds a Dockerfile and out/backup. Ship everything in out/, and give it these settings. `stet doc DEPLOY BACKUPS` has the rest.
- HOST=0.0.0.0 serves other machines, and PORT is 8080 by default. HOSTS lists the names that people call it by, separated by commas, such as notes.example.com or a router's nas.lan or nas.fritz.box. The server refuses any other, apart from an address or a local name such as localhost.
- STET_BEHIND_PROXY=https says that a proxy in front of it handles TLS. With no proxy, as on a local network, set it to `none`. Passwords and cookies then travel unencrypted.
- DATA is the folder that it saves in, which has to be on a disk that lasts. After the first start, set DATA_THERE=1, so that it won't start empty if that disk is missing. Back it up with `out/backup --from FOLDER --to NEW_FOLDER`, and never with cp.
- ADMIN_EMAIL and ADMIN_PASSWORD add a lead planner. Use an address that's yours, since its mail can reset the password. If no lead can sign in, a new address adds another.
- SMTP is the mail relay's HOST:PORT, and SMTP_LOGIN is user:password@HOST if it needs a login. MAIL_FROM is the sender's address, and SITE_URL is where a mail's links lead.
