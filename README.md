# Open Trench

A plumber who finds a water line worse than quoted marks the bad stretch, and offers a patch or a full replacement. The boss approves the method, the owner picks an option and accepts its price, and the tenant agrees to a shutoff. The plumber's phone shows who is holding things up, and the latest moment a yes still gets the water back on tonight. NOTES.md has the rules.

    ADMIN_EMAIL=you@example.com ADMIN_PASSWORD=… stet run --watch    # needs Node 22.15 or later

Open http://127.0.0.1:8081 and sign in. You're the boss: invite people, or load the sample jobs and sign in as their plumber, owner and tenant. Mail is printed until a relay is set. With no settings the server starts, but nobody can sign in. Bosses can demote or disable each other.

## What's proved
`stet prove` shows these, taking the store's library on trust.
- The step that starts work succeeds exactly when the job is open and all three approvals stand, and no mutation starts a job without them. That the Start button reaches that step is only tested.
- When work starts, the owner has accepted that price, the boss has approved that method, and its hours fit in what's left of the shutoff that the tenant agreed to.
- A revision clears the answers that it touches and no others, as in the table in NOTES.md.
- Nobody saves an answer for someone else, or to terms that aren't the current ones. That those are the terms that were on their screen is only tested.
- Only a job's plumber or a boss changes more of it than an answer, and what was agreed can't change once work has started.
- Each change to a job adds to its history, and no entry is changed or removed. What the entry says is only tested.
- The function that unlocks a saved job gives a customer only one where they're the owner or the tenant, and queries have no other way to look inside one.
- A tenant's view of a job has no price, no note and nobody else's reason. The same for their history is only tested.

A boss's sample jobs are the exception: they're saved with made-up answers, and some have already started.

## What's only tested
`stet test --scripts` covers the rest: everything on the page, including its deadlines and totals, time zones, mail, and accounts. Scenes try old screens, people acting at once, lost replies and a restart. Others compare every reply that a tenant gets under two sets of prices, and try each route as another customer.

## The code
- share/terms.stet has the parts of a request. src/answers.stet says which answers outlast a revision, src/job.stet when an approval stands, and src/steps.stet what can happen next.
- src/state.stet and src/job_rules.stet hold every change to the rules. src/access.stet says who may see and do what.
- site/ is the page. Its scenes are in src/, and src/cast.tests has their helpers.

The page uses Stet's look, data tables, range slider, combobox, menus, dialogs, toasts and icons. It's always light, to be read outdoors. It leaves out relative_time, since "in 4 hours" is too coarse for a deadline, and tabs, since a job fits on one screen that scrolls.

## Putting it online
Stet's pages are experimental, and `stet doc KNOWN.pages` lists their known bugs.

For a hosting service, run `stet release --verify --target x86_64-linux-gnu` and then `stet deploy docker`, which adds a Dockerfile and out/backup. Ship everything in out/, and give it these settings. `stet doc DEPLOY BACKUPS` has the rest.
- HOST=0.0.0.0 serves other machines, and PORT is 8080 by default. HOSTS lists the names that people call it by, separated by commas, such as notes.example.com or a router's nas.lan or nas.fritz.box. The server refuses any other, apart from an address or a local name such as localhost.
- STET_BEHIND_PROXY=https says that a proxy in front of it handles TLS. With no proxy, as on a local network, set it to `none`. Passwords and cookies then travel unencrypted.
- DATA is the folder that it saves in, which has to be on a disk that lasts. After the first start, set DATA_THERE=1, so that it won't start empty if that disk is missing. Back it up with `out/backup --from FOLDER --to NEW_FOLDER`, and never with cp.
- ADMIN_EMAIL and ADMIN_PASSWORD add a boss. Use an address that's yours, since its mail can reset the password. If no boss can sign in, a new address adds another.
- SMTP is the mail relay's HOST:PORT, and SMTP_LOGIN is user:password@HOST if it needs a login. MAIL_FROM is the sender's address, and SITE_URL is where a mail's links lead.
