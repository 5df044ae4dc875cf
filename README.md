# Open Trench

Open Trench is a web app for a plumber who has dug up a water line and found it worse than quoted. From the yard, he marks the bad stretch and offers a patch or a full replacement. His boss approves the method, the owner picks an option and accepts its price, and each household on the line agrees to a shutoff. His phone shows who is holding things up, and the latest moment at which a yes still gets the water back on tonight. Work can start once everyone has said yes.

A *household* is each of a job's tenants, of whom there can be up to eight. The owner is one too if the job has the *tick*, "Ask the owner about the shutoff", which is for an owner who lives there or an empty house. SPEC.md is the brief, and NOTES.md has the rules that aren't given there or here.

## Try it
You need Stet, and Node 22.15 or later. Run this in the project's folder:

    ADMIN_EMAIL=boss@example.com ADMIN_PASSWORD=dig-a-deep-trench stet run

When it prints `ready 8080`, open http://127.0.0.1:8080, and take a sample job through to its start:

1. Sign in as `boss@example.com`, with the password `dig-a-deep-trench`.
2. Type the same password under "Password for the sample people", and press **Load sample jobs**.
3. Press **Account** and then **Sign out**. Sign in as `owner@sample.example`, and open **14 Alder Street**. It says "Waiting on you", because the plumber has raised a price since she accepted it. The boss's yes and the tenant's still stand.
4. Press **Accept the patch at $2,150**. The job now says "All three said yes".
5. Sign out, sign in as `plumber@sample.example`, and open **14 Alder Street**.
6. Press **Start the patch**. If you loaded the samples after about 3:00 PM, the shutoff is tomorrow, so it asks first, and you press **Start now**. The job says "Work is under way".

Sign in as `tenant@sample.example` to see the same job without its prices. The duplex among the samples waits on `ravi@sample.example`. For a real job, the boss invites people under **People**, and the boss or a plumber presses **Open a job**. Nobody can sign up without an invitation. Until you set a mail relay, the server prints each mail in the terminal, with any prices and reasons in it. It saves everything in the folder data/, so stop it and delete that folder to start over.

## What's proved
`stet prove` shows the following of the server, for every input. It trusts Stet's store, and who has signed in. It says nothing of a call that panics, or of what the page does with a reply. The samples are an exception, since they're saved with made-up answers and a made-up past, and nobody sees them once they're put away.

**Starting work.** A job's plumber or a boss can start it exactly when it's open, every approval stands, and they confirm its current address, method, stretch and shutoff. Nothing starts a job without the approvals. When it starts, the owner has accepted that price, and a boss has approved that method. There's at least one household, each has said yes itself, and the work fits in what's left of the shutoff. After that, nothing that was agreed can change.

**Requests and answers.** A valid request from an up-to-date form is accepted and saved as typed, and one for a day over 365 days away is refused. An answer is accepted, and saved as given, exactly when it's a valid one to that person's current question. Nobody answers for someone else. A job's plumber or a boss can always call it off while it's open, or finish it once it has started.

**Changes.** A revision clears the answers that it touches and no others, as in the table in NOTES.md. A new address clears them all, and a new owner clears just the last one's. Adding a household clears nothing, and removing one drops just its answer. Only a job's plumber or a boss changes more of it than an answer, and once there's a request, only a boss can stop someone from being asked.

**Handovers and repairs.** When a boss takes over from someone who has left, that only makes the boss an open job's plumber or its boss, and never where the boss is a customer. The repair of an earlier release's data only clears an open job's answers, and says so in its history.

**Deadlines and holdouts.** Each option's deadline is the last moment at which it gets the water back in time. If everyone says yes, in any order, work can start up to the deadline of the owner's pick, and not after it. An open request is reported as expired exactly when that has passed, or every option's has if there's no pick. Each answer is reported as waiting, yes or no, just as it was given. The prices, stretch and shutoff that someone is sent are those in the question that they answer.

**History.** Each change to a job adds an entry, and no entry is changed or removed. An entry records who made the change and when, and the request, details, answer or stage that was saved.

**Who sees a job.** A customer can read a job or its history exactly when they're its owner or a tenant, and their list has just those jobs. The office's list has just the jobs that its reader may see. Asking about someone else's job gets the same refusal as asking about one that doesn't exist. A sample person can't see, open or change a real job, or be put on one.

**What customers are told.** No tenant is sent a price for their home, even if they've joined the company. Their job, history and refusals, and the change that's told in their mail, are the same whatever the prices, the note and other people's reasons are. A job's approvals give an owner nobody else's reason. The only phone number that a customer gets with a job is its plumber's, and only while he works for the company.

**Who has news.** A person is mailed when a change is *news* to them, and these are about deciding that. When a job comes to wait for a yes that it wasn't waiting for, that's news to whoever is asked. Nobody is asked for a yes that would be refused. A household that hasn't changed its answer has the news that the shutoff is back on exactly when its yes comes to stand again. Calling off a job that has a request is news to everyone on it. The plumber has news whenever the owner's new answer changes a ready job's pick. Starting or finishing the work is news to nobody.

**A mail's text.** A mail is written exactly when its reader can still see the job and isn't disabled. The change that's looked up for it is a line of their own history, or else the bare heading of a request or a revision.

## What's checked
The compiler checks that no query looks inside a job except through src/access.stet. It also checks that no screen writes a time by the device's time zone rules. That check lets off the data tables on Office and People, and deciding whether to say "Times are those at the house".

The server checks a few rules as it runs, and saves nothing that breaks one. Only staff set someone else's name or phone. A job's owner and tenants have no other place on it. A job has at most eight tenants, and at least one household. In the samples, and in jobs that an earlier build saved, each answer holds for the current request, and a household's is its own.

## What's only tested
`stet test --scripts` runs the tests. Most are *scenes*, which run the real page against the real server, with a simulated network and clock. Whatever isn't named above is at most tested, and these are the main parts.

- **The page** is tested screen by screen, including its times, its totals, its warnings, whom it names, and that its buttons send back what was shown. Chromium checks that the deadline is on a phone's first screen.
- **Opening and correcting a job** are tested to work, and so is turning typed times into moments at the house.
- **The history's wording** is tested, with its names, and that an entry tells all of its change. So is that an owner's history and mail have nobody else's reason, and that customers are told only which detail was corrected.
- **That mutations and other routes keep the secrets** is tested by playing a scene twice with a different price, reason, phone number or job, and comparing every reply that an outsider gets.
- **Mail** is tested from the news onward: that each person's is queued, once and never for their own change, that it tells of the right change, and that it's sent in order through outages and crashes. So are its subject and layout, when else the plumber is mailed, and asking someone who hadn't answered again, or asking their successor.
- **Accounts** are tested, including who may invite or disable whom, what else a sample person is refused, and finding the jobs to hand over. The proofs go by a saved copy of who is a sample person and who is on the staff, and it's only tested that this matches the accounts.
- **Races and failures** are tested with moves that are made at once, old screens, lost replies and restarts.
- **An earlier release's data** is tested to open, and so is finding which of its answers to clear. One such store is in src/before_households/.

## Known limits
**Approvals**
- The program can't know who lives at a house, so the boss should check who is named. A plumber can get around a tenant's no by opening a second job there with another tenant.
- Any change to the address clears every answer, even a space at its end.
- The owner isn't asked again when only an option's hours change.
- A dig that needs no extra work can't be finished, only called off.

**People**
- A disabled tenant's yes still counts, though they can't take it back. If they haven't answered, the job waits with nothing to say why, and their mail is dropped.
- If a boss declines and is then disabled, the crew is still offered a call to that boss, and none to one who can change the answer.
- An invitation that has run out still reads "invited", and its person has to be invited again.
- A plumber can undo the disabling of a customer who hasn't accepted and is on no job, by withdrawing the invitation and sending another.
- A new owner can read the job's whole history, with its earlier prices and notes. A price that's typed into a name or an address reaches the tenants.

**Mail**
- Nobody is mailed when time runs out, or when they become a job's plumber.
- A mail's subject can seem to contradict its change, as when "Your request was declined" tells of the pick that revived a request which a tenant had declined.
- A tenant can be mailed "Pete revised the request" about a revision that their history leaves out.

**Screens and times**
- A job's time zone is that of the device that opened it, and can't be corrected.
- On a phone whose clock is wrong, a newly loaded request form can suggest the wrong day.
- A reload loses the request form once its slider has been moved, and loses a tenant who was picked but not saved.
- The details form shows an account's id in place of an owner who has joined the company.
- The office's search doesn't go by the time that's shown under Expires.

**Samples**
- Samples that are loaded in the early afternoon show the finished one's water coming back the next morning.
- Someone who is invited with capitals in the sample domain, as z@Sample.Example, counts as a real person.

## Putting it online
Run `stet release --verify --target x86_64-linux-gnu`, which builds the server and its page into out/. Then run `stet deploy docker`, which adds a Dockerfile and out/backup, and says what to do with them. Verifying and deploying need tools that some copies of Stet leave out. Ship everything in out/, and start out/main with these settings in its environment.

- HOST=0.0.0.0 serves other machines, and PORT is 8080 by default.
- HOSTS lists the names that people call it by, separated by commas, such as trench.example.com. The server refuses any other, apart from an address or a local name such as localhost.
- STET_BEHIND_PROXY=https says that a proxy in front of it handles TLS. With no proxy, as on a local network, set it to `none`. Passwords and cookies then travel unencrypted.
- DATA is the folder that it saves in, which has to be on a disk that lasts. After the first start, set DATA_THERE=1, so that it won't start empty if that disk is missing.
- ADMIN_EMAIL and ADMIN_PASSWORD add a boss, and without them nobody can sign in to a new server. Use an address that's yours, since its mail can reset the password. If no boss can sign in, a new address adds another.
- SMTP is the mail relay's HOST:PORT, and SMTP_LOGIN is user:password@HOST if it needs a login. MAIL_FROM is the sender's address, and SITE_URL is where a mail's links lead. Nobody can be invited until these are set.

Back up with `out/backup --from FOLDER --to NEW_FOLDER`, and never with cp. Do that before each upgrade, since an earlier release may not open the data once a later one has started on it.

The server and the page use the time zone rules of the Stet that built them, so build again with a newer one when a place changes its clocks. Stet's support for web pages is still experimental.

## The code
The server is in src/, the page in site/, and what both use in share/. AGENTS.md says what to keep in mind when you change them.

- share/terms.stet has the parts of a request, and share/approvals.stet says who is holding one up. src/answers.stet says which answers outlast a revision, src/job.stet when an approval stands, and src/steps.stet what can happen next.
- src/access.stet says who may see and do what, and src/saving.stet saves a change to a job.
- src/state.stet has the tables. src/state_rules.stet and src/job_rules.stet have the rules that every change is held to.
- src/history_view.stet puts each change into words. src/job_mail.stet decides who is mailed about it, src/mail_text.stet words the mail, src/mail_queue.stet keeps it in order, and src/mail_sender.stet sends it.
- src/handover.stet passes on a leaver's jobs, and src/old_data.stet mends an earlier release's data at each start.
- Most claims are beside the code that they're about. src/deadlines.stet and src/privacy.stet have those that compare several calls, and src/loop_facts.stet has what the proofs need to know of loops.
- The scenes are the .tests files in src/, and their helpers are in src/helpers/.

The page uses Stet's look, data tables, range slider, combobox and its MultiSelect, menus, dialogs, toasts and icons. It's always light, to be read outdoors. It leaves out relative_time, since "in 4 hours" is too coarse for a deadline, and tabs, since a job fits on one screen that scrolls.
