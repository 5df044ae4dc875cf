# Open Trench

A plumber who finds a water line worse than quoted marks the bad stretch, and offers a patch or a full replacement. The boss approves the method, the owner picks an option and accepts its price, and each household on the line agrees to a shutoff. That's up to eight tenants, and the owner if she lives there or the house is empty. The plumber's phone shows who is holding things up, and the latest moment a yes still gets the water back on tonight. NOTES.md has the rules.

    ADMIN_EMAIL=you@example.com ADMIN_PASSWORD=… stet run --watch    # needs Node 22.15 or later

Open http://127.0.0.1:8081 and sign in. You're the boss: invite people, or load the sample jobs and sign in as their plumber, owner and tenant, who see only the samples. The duplex among them waits on ravi@sample.example. Mail is printed until a relay is set, prices and reasons included. With no settings the server starts, but nobody can sign in. Bosses can demote or disable each other.

The program can't tell a typo from another house. So any change to a job's address, however small, clears everyone's answers, and they're asked again.

Nor can it know who lives at a house. It asks only the people whom the job names, so the boss should check who is named before approving.

## What's proved
`stet prove` shows these of the server. It takes the store's library on trust, and who has signed in. A proof says nothing about a call that panics, or about what the page does with a reply.

**Starting and approving**
- A job's plumber or a boss can mark it started exactly when it's open, every approval stands, and the address, method, stretch and shutoff that they send back are the current ones. No other mutation starts a job without the approvals.
- When work starts, the owner has accepted that price, the boss has approved that method, and someone was asked about the shutoff. Each tenant, and a ticked owner, has said yes to it themselves, and the work's hours fit in what's left of the shutoff that they agreed to.
- A revision clears the answers that it touches and no others, as in the table in NOTES.md, going by the hours that each household agreed to. Every answer that stays saved holds for the current proposal, and is to a question that's still asked.
- Adding a tenant or setting the tick clears no answer. Removing a tenant or clearing the tick drops just that answer to the shutoff, and replacing the owner clears just her two.
- No mutation keeps an answer through a change of address, and an answer is only accepted if it's sent with the job's current address. The repair of those that an earlier release kept is held to the same rules as any change, except that it may clear an open job's answers. It does nothing else but add its line to the history. Finding which to clear is only tested.
- Once a request has been sent, only a boss replaces a job's owner, removes or replaces a tenant, or clears the tick. That only a boss disables or enables someone is only tested.
- Nobody saves an answer for someone else. An answer is accepted, and saved as it was given, exactly when it's a valid one to a question that this person is now asked.
- A valid request from an up-to-date form is accepted, and saved as it was typed. So are finishing work that has started, and calling off an open job. Turning the house's clock times into moments is only tested, and so is that a job can be opened or corrected.
- Only a job's plumber or a boss changes more of it than an answer, and what was agreed can't change once work has started.
- Handing over a leaver's job only makes the boss who removed them its plumber or its boss. It changes no answer, and no job that has been started or called off, or where that boss is a customer. Finding the jobs to hand over is only tested.

**The plumber's screen**
- The latest moment for a yes that's sent with each option is the last at which that option gets the water back in time. For the owner's pick, or for either option until there's a pick, everyone's yeses in any order let work start up to that moment, and not after it.
- An open request is reported as expired exactly when that moment has passed for the pick, or for every option if there's no pick.
- Each answer that's needed is reported as waiting, yes or no, just as it was given. Whose name goes with each is only tested. The prices, stretch and shutoff that someone is sent are those in the question that they answer.

**History**
- Each change to a job adds to its history, and no entry is changed or removed. An entry names who made the change and when, and its proposal, details, answer or stage is what was saved. Its wording, the names that it shows and the reason for calling off are only tested. The rules don't stop a later mutation from changing more than its entry tells.
- A customer is sent a correction's heading, and none of the old and new details under it. That the heading names nobody is only tested.

**Mail**
- The test for whom to ask picks everyone who has no answer and whose yes a change has made possible, and nobody whose yes would be refused.
- When a change leaves a household's answer alone, they're picked for the mail that the shutoff is back on exactly when it makes their yes stand again.
- The change that a mail tells of is a line of its reader's own history, as they may read it when the mail is written, or else the heading of a request or a revision with no facts under it. That it's the change that caused the mail, and how that line is laid out as text, are only tested.
- The text that's written for a tenant is the same whatever the prices, the note and other people's reasons are. A text is written exactly when its reader can see the job and isn't disabled.
- That mutations ask whom to mail, that a person gets one mail at most and none for their own change, the plumber's mail, and that the mail is sent, are only tested.

**Who sees what**
- A real customer can read a job or its history exactly when they're its owner or one of its tenants, and their home list has all of those jobs and no others. The five queries about one job refuse a stranger in the same way whether or not it exists. No query can look inside a saved job but through src/access.stet.
- The office's list has every job that its reader may see, and no others.
- A sample person is a stranger to every real job, whatever their role or their place on it, and neither of their lists has one. No mutation lets them open or change a real job, or puts them on one. That they can't list or change people, and that a sample's details can't be corrected, are only tested.
- No tenant of a job is sent a price for it, on its own screen, in the home list or, if they've joined the company, in the office's list. An address or a name is shown as it was typed.
- The job and the history that a tenant is sent, and those five queries' refusals, are the same whatever the prices, the note and other people's reasons are, including a neighbor's. A tenant can still tell that the owner has been asked again.
- An owner is given nobody else's reason in a job's approvals. The same for their history is only tested.
- The only phone number that a customer is given with a job is its plumber's, and they get it exactly when he's on the staff and isn't disabled.
- These go by a saved copy of who is a sample person and who is on the staff. That it matches the accounts is only tested.

There's one exception. A boss's sample jobs are saved with made-up answers and a made-up past, some have already started, and nobody sees them once they're put away.

## What's checked as it runs
- Every change is checked for setting someone else's name or phone, which only staff may do.
- Whenever a job's details are set, it's checked that its owner and each of its tenants have no other place on it. Details with over eight tenants, or with no tenant and no tick, can't be read or made.
- That each answer holds for the current proposal, and that a household's is its own, is checked of the samples as they're loaded, and of jobs that an earlier build saved when a new one starts.

## What's only tested
`stet test --scripts` covers the rest.
- **The page,** including which deadlines it draws, how it writes them, whose name is on each reason, its totals, its warnings, when Start asks first, whom it names and counts, and that its buttons send back what was on the screen. Chromium checks that the deadline and the button to a person's questions are on a phone's first screen. Its correction for a phone whose clock is wrong is tested against a fake server.
- **That mutations and other routes keep the secrets.** Scenes compare every reply that an outsider gets in two worlds. Those differ in the prices and note, in the boss's, the owner's, a tenant's or a neighbor's reason, in the reason for calling off, in an email address or a neighbor's phone number, or in whether a job exists that's another customer's, or that a sample person may not see. Others try each route as another customer, and each kind of answer from each kind of person.
- **Races and failures.** Scenes make seven moves on a ready job two at a time, give three answers or eight households' at once, and disable a plumber as he's put on a job. Others try old screens, an old form that lacks a new tenant, lost replies and a restart.
- **Mail, time zones and accounts,** including that a price, note or reason is mailed only to those who may see it and isn't logged, and that mail which waited for the relay tells of its own change, and goes only to those who can still see the job.
- **Data from an earlier release.** Scenes start this build on a store that the last release with one tenant to a job wrote, which is in src/before_households/. Others stop the server, save what an earlier release allowed or queued, and start it again.

## The code
- share/terms.stet has the parts of a request, and `Party` in share/words.stet is one answer that a job needs. src/answers.stet says which answers outlast a revision, src/job.stet when an approval stands, and src/steps.stet what can happen next.
- src/state.stet and src/job_rules.stet hold every change to the rules. src/access.stet says who may see and do what.
- src/handover.stet passes on a leaver's jobs. src/standing.stet has what's copied from each account, and src/old_data.stet mends an earlier release's data at each start.
- src/history_view.stet puts each change into words, for the page and for src/job_mail.stet.
- Most claims are beside the code that they're about. src/deadlines.stet and src/privacy.stet have those that compare several calls.
- site/ is the page. Its scenes are in src/, and src/cast.tests has their helpers. site/src/clock.tests has the fake server.

The page uses Stet's look, data tables, range slider, combobox and its MultiSelect, menus, dialogs, toasts and icons. It's always light, to be read outdoors. It leaves out relative_time, since "in 4 hours" is too coarse for a deadline, and tabs, since a job fits on one screen that scrolls.

## Putting it online
Stet's pages are experimental, and `stet doc KNOWN.pages` lists their known bugs.

Back up before you upgrade, since an earlier release may not open the data once a later one has started on it. None from before jobs had several tenants will.

For a hosting service, run `stet release --verify --target x86_64-linux-gnu` and then `stet deploy docker`, which adds a Dockerfile and out/backup. Ship everything in out/, and give it these settings. `stet doc DEPLOY BACKUPS` has the rest.
- HOST=0.0.0.0 serves other machines, and PORT is 8080 by default. HOSTS lists the names that people call it by, separated by commas, such as notes.example.com or a router's nas.lan or nas.fritz.box. The server refuses any other, apart from an address or a local name such as localhost.
- STET_BEHIND_PROXY=https says that a proxy in front of it handles TLS. With no proxy, as on a local network, set it to `none`. Passwords and cookies then travel unencrypted.
- DATA is the folder that it saves in, which has to be on a disk that lasts. After the first start, set DATA_THERE=1, so that it won't start empty if that disk is missing. Back it up with `out/backup --from FOLDER --to NEW_FOLDER`, and never with cp.
- ADMIN_EMAIL and ADMIN_PASSWORD add a boss. Use an address that's yours, since its mail can reset the password. If no boss can sign in, a new address adds another.
- SMTP is the mail relay's HOST:PORT, and SMTP_LOGIN is user:password@HOST if it needs a login. MAIL_FROM is the sender's address, and SITE_URL is where a mail's links lead.
