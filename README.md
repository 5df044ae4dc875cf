# Open Trench

A plumber who finds a water line worse than quoted marks the bad stretch, and offers a patch or a full replacement. The boss approves the method, the owner picks an option and accepts its price, and each household on the line agrees to a shutoff. That's up to eight tenants, and the owner if she lives there or the house is empty. The plumber's phone shows who is holding things up, and the latest moment a yes still gets the water back on tonight. NOTES.md has the rules, and REVIEWS.md the bugs that a review found.

    ADMIN_EMAIL=you@example.com ADMIN_PASSWORD=… stet run --watch    # needs Node 22.15 or later

Open http://127.0.0.1:8081 and sign in. You're the boss: invite people, or load the sample jobs and sign in as their plumber, owner and tenant, who see only the samples. The duplex among them waits on ravi@sample.example. Mail is printed until a relay is set, prices and reasons included. With no settings the server starts, but nobody can sign in. Bosses can demote or disable each other.

The program can't tell a typo from another house. So any change to a job's address, however small, clears everyone's answers, and they're asked again.

Nor can it know who lives at a house. It asks only the people whom the job names, so the boss should check who is named before approving.

## What's proved
`stet prove` shows these of the server. It trusts the store's library, and who has signed in. It says nothing of a call that panics, or of what the page does with a reply, including the times that it shows. A *household* is a tenant, or an owner who is asked about the shutoff because the job has the *tick*.

The samples are the one exception. They're saved with made-up answers and a made-up past, some have already started, and nobody sees them once they're put away.

**Starting and approving**
- A job's plumber or a boss can start it exactly when it's open, every approval stands, and they confirm its current address, method, stretch and shutoff. Nothing else starts a job without the approvals.
- When work starts, the owner has accepted that price, and a boss has approved that method. There's at least one household, each has said yes itself, and the work fits in what's left of the shutoff that it agreed to.
- A revision clears the answers that it touches and no others, as in the table in NOTES.md. Every answer that's kept holds for the current request, and is from someone who is still asked.
- Adding a tenant or setting the tick clears no answer. Removing a tenant or clearing the tick drops just that answer to the shutoff. Replacing the owner clears just her answers.
- A change of address clears every answer, and an answer that's sent for the old address is refused.
- The repair of an earlier release's data only clears an open job's answers, and says so in its history. Finding which to clear is only tested.
- Once a request has been sent, only a boss replaces the owner, removes or replaces a tenant, or clears the tick.
- Nobody answers for someone else. An answer is accepted, and saved as given, exactly when it's a valid one to this person's current question.
- A valid request from an up-to-date form is accepted, and saved as typed. One for a day that's over 365 days away is refused. A job's plumber or a boss can always finish it once it's started, or call it off while it's open. Turning the typed times into moments at the house is only tested, and so is that a job can be opened or corrected.
- Only a job's plumber or a boss changes more of it than an answer. What was agreed can't change once work has started.
- When a boss disables someone or changes their role, handing over a job only makes that boss its plumber or its boss. It changes no answer, and no job that's started or called off, or where that boss is a customer. Finding the jobs to hand over is only tested, and so is that only a boss disables or enables someone.

**The plumber's screen**
- Each option's latest moment for a yes is the last at which it gets the water back in time. If everyone says yes, in any order, work can start up to that moment and not after it. Once the owner has picked, that's for her pick.
- An open request is reported as expired exactly when that moment has passed for the pick, or for every option if there's no pick.
- Each answer that's needed is reported as waiting, yes or no, just as it was given. Whose name goes with each is only tested.
- The prices, stretch and shutoff that someone is sent are those in the question that they answer.

**History**
- Each change to a job adds an entry, and no entry is changed or removed.
- An entry records who made the change and when, and the request, details, answer or stage that was saved. That it tells all of the change is only tested. So are its wording, the names that it shows and the reason for calling off.

**Mail**

These are about choosing whom to ask, and writing the text. The rest is only tested: that a change queues its mail, that it's sent and in what order, its subject, first sentence and layout, when the plumber is mailed, and that a person gets one mail at most and none for their own change.
- When a job comes to wait for a yes that it wasn't waiting for, that person is chosen. Nobody is asked for a yes that would be refused. Asking someone again after a revision or a new address, when they hadn't answered, is only tested. Asking a new owner or boss, when the last one hadn't answered, is neither proved nor tested.
- A household that hasn't changed its answer is chosen for "The shutoff is back on" exactly when its yes comes to stand again.
- Nobody is passed over as having nothing to hear when a job that has a request is called off, and nor is the plumber when the pick on a ready job changes. That they're then mailed, and that nobody else is, are only tested.
- A mail is written exactly when its reader can still see the job, and isn't disabled.
- The change that's looked up for a mail is a line of its reader's own history, or else the bare heading of a request or a revision. That it's the change that caused the mail is only tested.

**Who sees what**
- A customer can read a job or its history exactly when they're its owner or a tenant. Their home list has all of those jobs, and no others.
- The office's list has every job that its reader may see, and no others.
- Asking about someone else's job gets the same refusal as asking about one that doesn't exist. No query can look inside a job but through src/access.stet.
- A sample person can't see, open or change a real job, whatever their role, and can't be put on one. That they can't list or change people, and that a sample's details can't be corrected, are only tested.
- No tenant is sent a price for their home, on its screen or in a list, even if they've joined the company. An address or a name is shown as it was typed.
- A tenant's job, history and refusals, and the change that's told in their mail, are the same whatever the prices, the note and other people's reasons are. They can still tell that the owner has been asked again.
- An owner is given nobody else's reason in a job's approvals. The same for her history and her mail is only tested.
- That a customer's history and mail say only which detail was corrected, with no old or new address or name, is only tested.
- The only phone number that a customer is given with a job is its plumber's, and only while he's on the staff and isn't disabled.
- These go by a saved copy of who is a sample person and who is on the staff. That it matches the accounts is only tested.

**Times on the page**
- The compiler checks that no screen turns a moment into a time or a day through `locale`, which has the device's time zone rules. The exceptions are deciding whether to say "Times are those at the house", and Office and People, whose data tables could. That the times shown are right is only tested.

## What's checked as it runs
- Every change is checked for setting someone else's name or phone, which only staff may do.
- Whenever a job's details are set, it's checked that its owner and each of its tenants have no other place on it. Details with over eight tenants, or with no tenant and no tick, can't be read or made.
- That each answer holds for the current proposal, and that a household's is its own, is checked of the samples as they're loaded, and of jobs that an earlier build saved when a new one starts.

## What's only tested
`stet test --scripts` covers the rest.
- **The page,** including which deadlines it draws, how it writes them, whose name is on each reason, its totals, its labels for samples, its warnings, that a name which wasn't picked stops a form, when Start asks first, whom it names and counts, and that its buttons send back what was on the screen. Chromium checks that the deadline and the button to a person's questions are on a phone's first screen. Its correction for a phone whose clock is wrong is tested against a fake server.
- **That mutations and other routes keep the secrets.** Scenes compare every reply that an outsider gets in two worlds. Those differ in the prices and note, in the boss's, the owner's, a tenant's or a neighbor's reason, in the reason for calling off, in an email address or a neighbor's phone number, or in whether a job exists that's another customer's, or that a sample person may not see. Others try each route as another customer, and each kind of answer from each kind of person.
- **Races and failures.** Scenes make seven moves on a ready job two at a time, give three answers or eight households' at once, and disable a plumber as he's put on a job. Others try old screens, an old form that lacks a new tenant, lost replies and a restart.
- **Mail, time zones and accounts,** including that a price, note or reason is mailed only to those who may see it and isn't logged, and that mail which waited for the relay tells of its own change, and goes only to those who can still see the job. The mail's order is tried through outages, deferrals, hangs, crashes and an upgrade. Times are read back in a browser that has Node's time zone rules, which differ from the server's for Vancouver only if they're from before the 2026 change.
- **Data from an earlier release.** Scenes start this build on a store that the last release with one tenant to a job wrote, which is in src/before_households/. Others stop the server, save what an earlier release allowed or queued, and start it again.

## The code
- share/terms.stet has the parts of a request, and `Party` in share/words.stet is one answer that a job needs. src/answers.stet says which answers outlast a revision, src/job.stet when an approval stands, and src/steps.stet what can happen next.
- src/state.stet and src/job_rules.stet hold every change to the rules. src/access.stet says who may see and do what.
- src/handover.stet passes on a leaver's jobs. src/standing.stet has what's copied from each account, and src/old_data.stet mends an earlier release's data at each start.
- src/history_view.stet puts each change into words, for the page and for src/job_mail.stet, which also keeps each person's mail in order.
- Most claims are beside the code that they're about. src/deadlines.stet and src/privacy.stet have those that compare several calls.
- site/ is the page, and site/src/clock.stet writes its times. Its scenes are in src/, and src/helpers/ has their helpers. site/src/clock.tests has the fake server.

The page uses Stet's look, data tables, range slider, combobox and its MultiSelect, menus, dialogs, toasts and icons. It's always light, to be read outdoors. It leaves out relative_time, since "in 4 hours" is too coarse for a deadline, and tabs, since a job fits on one screen that scrolls.

## Putting it online
Stet's pages are experimental, and `stet doc KNOWN.pages` lists their known bugs.

Back up before you upgrade, since an earlier release may not open the data once a later one has started on it. None from before jobs had several tenants will, and none from before mail was kept in order will while any is waiting.

The server and the page both use the time zone rules that came with the Stet that built them. So when a place changes its clocks, build again with a newer one.

For a hosting service, run `stet release --verify --target x86_64-linux-gnu` and then `stet deploy docker`, which adds a Dockerfile and out/backup. Ship everything in out/, and give it these settings. `stet doc DEPLOY BACKUPS` has the rest.
- HOST=0.0.0.0 serves other machines, and PORT is 8080 by default. HOSTS lists the names that people call it by, separated by commas, such as notes.example.com or a router's nas.lan or nas.fritz.box. The server refuses any other, apart from an address or a local name such as localhost.
- STET_BEHIND_PROXY=https says that a proxy in front of it handles TLS. With no proxy, as on a local network, set it to `none`. Passwords and cookies then travel unencrypted.
- DATA is the folder that it saves in, which has to be on a disk that lasts. After the first start, set DATA_THERE=1, so that it won't start empty if that disk is missing. Back it up with `out/backup --from FOLDER --to NEW_FOLDER`, and never with cp.
- ADMIN_EMAIL and ADMIN_PASSWORD add a boss. Use an address that's yours, since its mail can reset the password. If no boss can sign in, a new address adds another.
- SMTP is the mail relay's HOST:PORT, and SMTP_LOGIN is user:password@HOST if it needs a login. MAIL_FROM is the sender's address, and SITE_URL is where a mail's links lead.
