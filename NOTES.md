# Notes

## Rules that always hold
1. Work can be marked started exactly when the approvals of the method, the price and the shutoff all stand for the current proposal. The shutoff's stands only while everyone who is asked about it, and there's always someone, has a standing yes of their own.
2. Nobody answers for someone else, or says yes to terms that they weren't shown. The samples' made-up answers are the one exception.
3. A revision clears the answers that it touches, and no others.
4. Work never starts at a price that the owner didn't accept, or too late to have the water back by the time that each household agreed to.
5. Once work has started, nothing that was agreed can change.
6. No tenant sees a price, or anyone else's reason, on a screen or in a mail.
7. Customers see only their own property.
8. Every change to a job is in its history, with who made it and when, and nobody can rewrite that.
9. Once a request has been sent, only a boss can stop someone from being asked.
10. Work never starts on a yes that was given for another address.
11. A sample person learns nothing of a real job.
12. A mail never words a change differently from the history.
13. A form never saves while dropping someone whom it shows.
14. Everyone is shown the shutoff that the plumber typed, on any device.
15. Nobody's mails about a job go out in a different order from its history.

| Who | Sees | Does |
|-|-|-|
| Boss | Every job | Approves or declines the method. Runs any job as its plumber would, and after the request can replace its owner, remove or replace a tenant, or clear the tick. Gives out roles, disables and enables people, and loads the samples |
| Plumber | Every job | Opens jobs and invites customers. On their own jobs, sends and revises the request, corrects the details, adds a tenant or sets the tick, and starts, finishes or calls off the work |
| Owner | Their own properties, with prices | Picks an option and accepts its price, or declines. With the tick, also agrees to the shutoff, or declines |
| Tenant | Their own home, without prices | Agrees to the shutoff for their household, or declines |

## Other rules
README.md says what a *household* and the *tick* are.

### Requests and answers
| A revision that changes | Goes back to |
|-|-|
| The bad stretch, the line's length, or which options are offered | The boss and the owner |
| The price of either option | The owner |
| The shutoff's day or times | Every household |
| The longest time without water | Each household, unless it's still within the hours that they themselves agreed to |
| The plumber's note | Nobody |

- A request offers a patch, a full replacement or both. Prices are in US dollars, and can be zero.
- A shutoff is a window within one day, and each option has to fit in it. Each household agrees to the window, and to the longest option's hours.
- A request that would already have expired, or a revision that changes nothing, can't be sent. Nor can one whose day is more than 365 days after today at the house, which gets "Choose a day within a year."
- People can answer in any order, and change their answers until work starts. A cleared answer doesn't come back if the change is undone. A ticked owner answers the price and the shutoff separately.
- Each job names the boss who is asked, but any boss can answer, even one who does the digging.
- A no needs a reason, and holds the job up until that person changes their mind, their part is revised, they're no longer asked, or the job is called off.
- While a request has expired, no household's yes stands, and they can only say no. If the owner's pick is changed or cleared while the quicker option still fits, their yeses stand again. The answers to the method and the price don't expire.
- A start can't be undone, so before the shutoff's day at the house, Start first asks for confirmation. A job that's finished or called off stays so, and more work at the same house is a new job.

### Who is on a job
- A job has one owner. Its tenants' order means nothing, so a save that only reorders them changes nothing.
- Someone who is a job's owner or tenant is only that on that job, even if they later join the company.
- A household that's added after the request is asked, and the job waits for them.
- Someone who stops being a job's tenant or its owner loses their answers and their access, and answers afresh if they come back or change places. A new owner keeps the tick. If a plumber's save would stop someone from being asked after the request, none of it is saved.
- Changing the plumber or the boss clears nothing, and an answer outlasts its giver's role or account.
- Once there's a request, the details form warns that a new address clears every answer. While its Tenants field holds text that hasn't been picked, it saves nothing and says "Choose one of the options." An old form never drops a tenant whom someone else has added since.
- If an earlier release kept an open job's answers through a change of address, they're cleared as the server starts, and those people are asked again. The history puts that down to Open Trench.

### Accounts
- Bosses can demote or disable each other. Inviting someone again replaces the name, phone and role in their invitation, even with a blank phone.
- When a boss disables someone or changes their role, each place as plumber or boss that they can no longer fill on an open job passes to that boss, with one line in its history. That includes inviting someone again with another role, and putting the samples away. Enabling someone gives nothing back. A job isn't handed over if that boss is its customer, or if it would still have a customer in a second place.

### Screens and history
- Anything typed might mention a price. So tenants don't see the plumber's note, and a reason is shown only to the company and to whoever wrote it. A tenant may see that the owner is being asked again.
- Neighbors see each other's names and whether they've said yes or no, but no email address.
- The large lettering names each holdout once, with those who said no first, and counts the rest after three people. Up to three reasons are below the deadline, each with its giver's name. The approvals have a row for each answer, with every reason that the reader may see.
- Until a job is called off, the office's list names each holdout once, and the crew can call them. For an expired request, the list names the plumber instead.
- Anyone with a question to answer has a button on a phone's first screen that leads to it, unless it's about an expired shutoff. "Your jobs" prompts nobody to answer an expired request.
- "All three said yes" is only for a job with one tenant and no tick. Any other says "Everyone said yes".
- For a correction, the history gives the company the old and new address, who was added, removed or replaced, and whether the tick was set or cleared.
- The history says "the tenant" only if the job had just one both before and after the change, and otherwise names them. A ticked owner's no to the shutoff reads "declined the shutoff".
- People can change their own names. The history gives the name that they had at the time, and in a heading the current one too, if it differs. An entry that was saved without names has only the current ones.

### Times
- Times are those at the house, by the server's rules for its zone. So are "today", "tomorrow" and the shutoff that a new request suggests, which is from the next half hour until 8:00 PM, or after 6:00 PM, from 8:00 AM tomorrow.
- A time that the clocks skip when they go forward is refused. One that they repeat counts the first time.
- Deadlines go by the server's clock. A phone whose own is wrong, or is changed, catches up within a minute.

### Mail
| Who is mailed | When |
|-|-|
| Whoever is asked | They have a new question. A household isn't asked while the request has expired, and is asked again if it revives before they've answered |
| A household | Its expired yes comes to stand again, even if the job still waits on someone else |
| The plumber | A change makes the job ready, declined or too late, or the owner picks the other option on a job that stays ready |
| Everyone on the job | It's called off, if it has a request |

- One change sends a person one mail at most, and none if they made it. A ticked owner who is asked about the price just as her shutoff is back on is told both in that mail.
- Between its sentence and its link, a mail tells of the one change that caused it, however long it has waited. It has the history's heading and then each fact on a line of its own, as its reader may see them when it goes out, without the time or "Went back to". A line break in a note, a reason or a name becomes a space. One that was queued before mail told of its change has only its sentence and its link.
- A mail waits only for the same person's earlier ones about that job. It's given up, and that's logged, if the relay refuses it for good, or if it still fails three days after its turn came.

### Samples
- The samples can be loaded once, and are hidden for good when a boss puts them away. One is a duplex. They send no mail, their details can't be corrected, and they're labeled "Sample" wherever they're listed. The office's totals leave them out, except for a sample person, and say which.
- A sample person is anyone whose address ends in @sample.example. Whatever their role, they can't list, invite or change other people, or put the samples away. If saved data has one on a real job, their yes stands, and without one the job waits until a boss removes or replaces them.
