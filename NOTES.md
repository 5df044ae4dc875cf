# Notes

## Open questions
None.

## Rules that always hold
1. Work can be marked started exactly when the approvals of the method, the price and the shutoff all stand for the current proposal. The shutoff's stands only while everyone who is asked about it, and there's always someone, has a standing yes of their own.
2. Nobody answers for someone else, or says yes to terms that they weren't shown.
3. A revision clears the answers that it touches, and no others.
4. Work never starts at a price that the owner didn't accept, or too late to have the water back by the time that each household agreed to.
5. Once work has started, nothing that was agreed can change.
6. No tenant sees a price, or anyone else's reason, on a screen or in a mail.
7. Customers see only their own property.
8. Every change to a job is in its history, with who made it and when, and nobody can rewrite that.
9. Once a request has been sent, only a boss can stop someone from being asked.
10. Work never starts on a yes that was given for another address.
11. A sample person learns nothing of a real job.
12. A mail never words a change differently from the history.
13. A form never saves while dropping someone whom it shows.
14. Everyone is shown the shutoff that the plumber typed, on any device.
15. Nobody's mails about a job go out in a different order from its history.

| Who | Sees | Does |
|-|-|-|
| Boss | Every job | Approves or declines the method. Runs any job as its plumber would, and after the request can replace its owner, remove or replace a tenant, or clear the tick. Gives out roles, disables and enables people, and loads the samples |
| Plumber | Every job | Opens jobs and invites customers. On their own jobs, sends and revises the request, corrects the details, adds a tenant or sets the tick, and starts, finishes or calls off the work |
| Owner | Their own properties, with prices | Picks an option and accepts its price, or declines. With the tick, also agrees to the shutoff, or declines |
| Tenant | Their own home, without prices | Agrees to the shutoff for their household, or declines |
| Anyone else | The sign-in form | Nothing. People join by invitation |

## Other rules
A *household* is someone who is asked about the shutoff: each tenant, and the owner if the job has the *tick*, "Ask the owner about the shutoff". That's for an owner who lives there, or an empty house.

| A revision that changes | Goes back to |
|-|-|
| The bad stretch, the line's length, or which options are offered | The boss and the owner |
| The price of either option | The owner |
| The shutoff's day or times | Every household |
| The longest time without water | Each household, unless it's still within the hours that they themselves agreed to |
| The plumber's note | Nobody |

- People can answer in any order, and can change their answers any number of times until work starts. A cleared answer doesn't come back if the revision is undone.
- New hours don't clear the owner's pick.
- A tenant may see that the owner is being asked again.
- A job has one owner, and from zero to eight tenants, one for each household on the line. Each is a different customer, with no other place on the job. A job with no tenant and no tick is refused.
- The tenants' order means nothing, so a save that only reorders them changes nothing.
- A ticked owner's answers to the price and to the shutoff are separate, and she still sees prices.
- A request offers a patch, a full replacement or both. Prices are in US dollars, and can be zero.
- A shutoff is a window within one day: the water goes off no earlier than one time, and is back by another. Each option has to fit in it. Each household agrees to the window, and to the longest option's hours.
- The latest moment for a yes is the window's end, less the option's hours. Until the owner picks, each option has its own.
- A request expires once that moment has passed for the owner's pick, or for every option if there's no pick. No household's yes then stands, and they can only say no, until the plumber offers a new time. If the owner's pick is changed or cleared while the quicker option still fits, their yeses stand again. The answers to the method and the price don't expire.
- A request or a revision is refused if its day is more than 365 days after today at the house, with "Choose a day within a year." One that's already saved stays as it is.
- A time that the clocks skip when they go forward is refused. One that they repeat counts the first time.
- A request that would already have expired, or a revision that changes nothing, can't be sent.
- A no needs a reason, and holds the job up until that person changes their mind, their part is revised, they're no longer asked, or the job is called off.
- Anything typed might mention a price. So tenants don't see the plumber's note, and a reason is shown only to the company and to whoever wrote it.
- Someone who is a job's owner or tenant is only that on that job, even if they later join the company. They can't be named as its plumber or its boss.
- Any change of address clears everyone's answers, and those people are asked again. Once there's a request, the form warns of that first. An answer or a Start from a screen with the old address is refused.
- If an earlier release kept an open job's answers through a change of address, they're cleared as the server starts, and those people are asked again. The history puts that down to Open Trench. That repair may only clear an open job's answers and add its line to the history.
- Until work starts, a job's plumber or a boss may add a tenant or set the tick. That clears no answer. If there's a request, the newcomer is asked, and the job waits for them.
- If a plumber's save would replace the owner, remove or replace a tenant, or clear the tick after the request, none of it is saved.
- Before the first request, a plumber may name any customers. He may also open a second job at the same house with other tenants, whatever was said on the first. The boss still has to approve the method, and sees who is named.
- While Tenants holds text that hasn't been picked, other than spaces, its form saves nothing and keeps what was entered. The field says "Choose one of the options."
- Saving an old form never drops a tenant whom someone else has added since.
- Removing or replacing a tenant, or clearing the tick, drops only that person's answer to the shutoff, for good. A removed tenant loses access. Replacing the owner clears both of their answers, ends their access and keeps the tick. Someone who goes from tenant to owner, or back, answers afresh.
- Changing the plumber or the boss clears nothing. An answer outlasts its giver's role or account.
- For a correction, the history gives the company the old and new address, who was added, removed or replaced, as they were then named, and whether the tick was set or cleared. One that was saved without names has the current ones. Customers are told only which detail changed.
- Where a job has several tenants, the history names those whom a change went back to. A ticked owner's no to the shutoff reads "declined the shutoff".
- The approvals have a row for each answer that's needed. The crew can call each holdout, and the office's list names each once.
- The large lettering names each holdout once, and counts the rest after three people. Those who said no come first. Up to three reasons are below the deadline, each labeled with its giver's name, and the approvals have them all.
- Anyone with a question to answer has a button on a phone's first screen that leads to it.
- "All three said yes" is only for a job with one tenant and no tick. Any other says "Everyone said yes".
- A start can't be undone. Pressing Start before the shutoff's day, by the house's clocks, first asks for confirmation. The question gives that day, and says that nobody can change an answer afterwards. On the day itself it's one tap.
- A job that's finished or called off stays so. More work at the same house is a new job.
- Times are those at the house. Its time zone is that of the device that opened the job. Every screen goes by the server's rules for that zone, whatever the device has, and so do "today", "tomorrow" and the shutoff that a new request suggests.
- Sample jobs are the one exception to rule 2: they come with made-up answers, and are labeled as samples. One is a duplex. They send no mail, can be loaded once, and are hidden for good when a boss puts them away.
- The office labels each sample's row "Sample". Its four totals count only real jobs, and say so while samples are listed. A sample person's count the samples, and say that.
- A sample person is anyone whose address ends in @sample.example. They see only sample jobs, whatever their role, even where saved data has them on a real one. They can't open jobs, list, invite or change other people, or put the samples away. They can't be put on a real job, and a sample's details can't be corrected. Real staff see both kinds.
- A sample person's saved yes on a real job stands, and they can't take it back. If they haven't answered, the job waits until a boss removes or replaces them.
- Each job names the boss who is asked, but any boss can answer. A boss who does the digging may approve their own method.
- When a boss disables someone or changes their role, each place as plumber or boss that they can no longer fill passes to that boss, with one line in the job's history. That includes inviting someone again with another role, and putting the samples away. It's only for jobs, real or sample, that haven't been started or called off, and it clears no answer, so a former boss's no stays in their name until another boss changes it. Enabling someone gives nothing back.
- The jobs of someone who left before jobs were handed over stay as they were, until a boss corrects the details, changes their role, or enables and disables them.
- A job whose owner or tenant is that boss stays as it is. So does one that an earlier release saved with its owner or tenant in a second place, if they'd still have it.
- People are emailed when they're asked something new. A household isn't asked while the request has expired, and is asked again if a quicker pick revives it before they've answered. Whenever an expired yes comes to stand again, its giver is emailed that the shutoff is back on, even if the job still waits on someone else. The plumber is emailed when a change makes the job ready, declined or too late, so not when a removal leaves a ready job ready. Nobody is emailed when time simply runs out, or about a job that they can't see by the time that the mail goes out.
- When a job that has a request is called off, its plumber, its boss, its owner and each tenant are emailed "The work is called off", whether or not they've answered.
- When the owner picks the other option, and the job was ready and stays ready, the plumber is emailed "The owner picked another option".
- One change sends a person one mail at most, and none if they made it. A ticked owner who is asked about the price just as her shutoff is back on is told both in that mail.
- Between its sentence and its link, a mail about a job tells of the one change that caused it. It has the history's heading, and then each fact on a line of its own, without the time of the change or "Went back to". A line break in a note, a reason or a name becomes a space, as it does in the history.
- A mail has only what its reader may see in the history by the time that it goes out. So a tenant's has no price or note, and a customer's has no details of a correction, and nobody else's reason.
- A new price alone can put a tenant's shutoff back on, though their history has no line for that revision. Their mail then has the history's heading, such as "Pete revised the request", and no facts.
- A mail that waits for the relay tells of its own change, whatever has happened since. One that was left waiting by a release whose mail told of no change has only its sentence and its link.
- A mail waits until the same person's earlier ones about that job have been sent, dropped or given up. It doesn't wait for anyone else's, or for theirs about another job. It's given up, and that's logged, if the relay refuses it for good, or if it still fails three days after its turn came.
- Neighbors see each other's names and whether they've said yes or no, but no reason, phone number or email address.
- Customers are given the plumber's phone number, but not each other's. On no job are they given that of a plumber who is disabled or has left the company.
- Deadlines go by the server's clock. A phone whose own is wrong, or is changed, catches up within a minute.
- People can change their own names. The history gives the name that they had at the time, and the current one if it differs. An entry that was saved without a name, as a sample's past is, has only the current one.
- Inviting someone again replaces the name, phone and role in their invitation, even with a blank phone.
