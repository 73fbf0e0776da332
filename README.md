# Every Objection Gets Its Answer

A consultation board for a town's draft zoning plans. Residents write letters. Planners answer each recurring point once, and link it to every paragraph that raises it. When the lead planner publishes, each resident gets their own letter back with the answers between its paragraphs, and visitors see the responses and how many residents raised each point.

    ADMIN_EMAIL=you@example.com ADMIN_PASSWORD=a-long-password stet run --watch

Open http://127.0.0.1:8081, sign in with those as the lead planner, and add a plan. Invite planners under People. Residents join by themselves, with a mailed code, which `stet run` prints. It needs Node 22.15 or later.

[NOTES.md](NOTES.md) has the rules and the open questions. Leads can demote or disable each other. Nothing checks that an account's owner lives in the town, or has only one account.

## What's proved
`stet prove` shows these for the server, taking Stet's own store and sign-in on trust.

- **No published plan has an uncovered paragraph,** whatever changes are made and in whatever order. The check for that passes exactly when all of the plan's paragraphs are covered. That a letter's paragraphs are all saved, and that publishing then goes through, are only tested.
- **What's published never changes:** not the plan, its letters, its responses or its links.
- **Only one function can open a saved letter's subject or words, and only for its author or a planner.** That each query gives it the real caller, and that nothing else gives away a letter or who wrote it, are only tested. Nothing stops a planner from quoting a letter in a response.
- **A response's count in the report is the number of different accounts with a paragraph linked to it.** Which responses are listed, their order and the other totals are only tested.
- **Each change is made by the right person.** Only a lead opens, edits or publishes a plan. Only planners write responses and cover paragraphs. Only its author sends or withdraws a letter, and nobody rewords it.
- **A link always leads to a response in the same plan.**
- **A letter is only taken while its plan is open.** Working out when the last day ends is only tested.

## What's only tested
Everything else, including all of the page, is left to `stet test --scripts`. Its scenes open the page for several people at once, with stale screens, races, lost replies and restarts. src/secrets.tests compares all that an outsider is sent with a secret and without it, for letters and for unpublished work. src/tally.tests compares the figures with a plain model, and test/large_consultation.py takes 500 letters through the built server.

## Finding your way
- src/ is the server. Start with records.stet for the data, state.stet and rules.stet for its rules, and access.stet for who may see what.
- site/src/ is the page, which starts in app.stet. share/ has the plain functions that it can use too.
- To look at a screen with lifelike data, use `sample_town()` and `screenshot` in `stet eval src/main.stet`.

The page uses Stet's look, data_table, combobox, dialog, menus, tabs, toasts and icons. It leaves out three parts that might have fitted. A paragraph's links use Combobox and not MultiSelect, since each unfolds to show its whole response, which a chip has no room for. A letter and its links aren't in panes, since each paragraph has to stay level with its own. There are no shortcuts, since the focus is mostly in a text field there.

## Putting it online
Stet's pages are experimental.

For a hosting service, run `stet release --verify --target x86_64-linux-gnu` and then `stet deploy docker`, which adds a Dockerfile and out/backup. Ship everything in out/, and give it these settings. `stet doc DEPLOY BACKUPS` has the rest.
- HOST=0.0.0.0 serves other machines, and PORT is 8080 by default. HOSTS lists the names that people call it by, separated by commas, such as notes.example.com or a router's nas.lan or nas.fritz.box. The server refuses any other, apart from an address or a local name such as localhost.
- STET_BEHIND_PROXY=https says that a proxy in front of it handles TLS. With no proxy, as on a local network, set it to `none`. Passwords and cookies then travel unencrypted.
- DATA is the folder that it saves in, which has to be on a disk that lasts. After the first start, set DATA_THERE=1, so that it won't start empty if that disk is missing. Back it up with `out/backup --from FOLDER --to NEW_FOLDER`, and never with cp.
- ADMIN_EMAIL and ADMIN_PASSWORD add a lead planner. Use an address that's yours, since its mail can reset the password. If no lead can sign in, a new address adds another.
- SMTP is the mail relay's HOST:PORT, and SMTP_LOGIN is user:password@HOST if it needs a login. MAIL_FROM is the sender's address, and SITE_URL is where a mail's links lead.
