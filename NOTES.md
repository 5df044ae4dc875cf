# Notes

## Open questions
- **Should a second job at the same house need a boss?** Here a plumber whose tenant said no can call the job off, or leave it, and open another at that address with a different tenant. He can also name an account of his own before the first request. The boss still has to approve the method, and sees who is named.
- **Who takes over from someone who left before jobs were handed over?** Here their jobs stay as they were, until a boss corrects the details, changes their role, or enables and disables them.
- **Should a sample person's yes on a real job be cleared?** Here it stands, like any answer that outlasts its giver's account, and they can no longer take it back. If they haven't answered, the job waits until a boss replaces them.

## Rules that always hold
1. Work can be marked started exactly when the boss's, the owner's and the tenant's approvals all stand for the current proposal.
2. Nobody answers for someone else, or says yes to terms that they weren't shown.
3. A revision clears the answers that it touches, and no others.
4. Work never starts at a price that the owner didn't accept, or too late to have the water back by the time that the tenant agreed to.
5. Once work has started, nothing that was agreed can change.
6. Tenants never see prices.
7. Customers see only their own property.
8. Every change to a job is in its history, with who made it and when, and nobody can rewrite that.
9. Once a request has been sent, only a boss changes who answers as owner or tenant.
10. Work never starts on a yes that was given for another address.
11. A sample person learns nothing of a real job.

| Who | Sees | Does |
|-|-|-|
| Boss | Every job | Approves or declines the method. Runs any job as its plumber would, and can replace its owner or tenant after the request. Gives out roles, disables and enables people, and loads the samples |
| Plumber | Every job | Opens jobs and invites customers. On their own jobs, sends and revises the request, corrects the details, and starts, finishes or calls off the work |
| Owner | Their own properties, with prices | Picks an option and accepts its price, or declines |
| Tenant | Their own home, without prices | Agrees to the shutoff, or declines |
| Anyone else | The sign-in form | Nothing. People join by invitation |

## Other rules
| A revision that changes | Goes back to |
|-|-|
| The bad stretch, the line's length, or which options are offered | The boss and the owner |
| The price of either option | The owner |
| The shutoff's day or times | The tenant |
| The longest time without water | The tenant, unless it's still within the hours that they agreed to |
| The plumber's note | Nobody |

- The three can answer in any order, and can change their answers any number of times until work starts. A cleared answer doesn't come back if the revision is undone.
- New hours don't go back to the owner.
- A tenant may see that the owner is being asked again.
- For now, a job has one owner and one tenant, who are different people.
- A request offers a patch, a full replacement or both. Prices are in US dollars, and can be zero.
- A shutoff is a window within one day: the water goes off no earlier than one time, and is back by another. Each option has to fit in it. The tenant agrees to the window, and to the longest option's hours.
- The latest moment for a yes is the window's end, less the option's hours. Until the owner picks, each option has its own.
- A request expires once that moment has passed for the owner's pick, or for every option if there's no pick. The tenant's yes then no longer stands, and they can only say no, until the plumber offers a new time. If the owner's pick is changed or cleared while the quicker option still fits, the tenant's yes stands again. The boss's and the owner's answers don't expire.
- A request that would already have expired, or a revision that changes nothing, can't be sent.
- A no needs a reason, and holds the job up until that person changes their mind, their part is revised, or the job is called off.
- Anything typed might mention a price. So tenants don't see the plumber's note, and a reason is shown only to the company and to whoever wrote it.
- Someone who is a job's owner or tenant is only that on that job, even if they later join the company. They can't be named as its plumber or its boss.
- Any change of address clears all three answers, and those people are asked again. Once there's a request, the form warns of that first. An answer or a Start from a screen with the old address is refused.
- If an earlier release kept an open job's answers through a change of address, they're cleared as the server starts, and those people are asked again. The history puts that down to Open Trench.
- If a plumber's save would replace the owner or the tenant after the request, none of it is saved.
- Replacing a job's owner or tenant clears that person's answer and ends their access. Changing the plumber or the boss clears nothing. An answer outlasts its giver's role or account.
- For a correction, the history gives the company the old and new address, or the old and new person as they were then named. One that was saved without names has the current ones. Customers are told only which detail changed.
- A start can't be undone. Pressing Start before the shutoff's day, by the house's clocks, first asks for confirmation. The question gives that day, and says that nobody can change an answer afterwards. On the day itself it's one tap.
- A job that's finished or called off stays so. More work at the same house is a new job.
- Times are those at the house. Its time zone is that of the device that opened the job.
- Sample jobs are the one exception to rule 2: they come with made-up answers, and are labeled as samples. They send no mail, can be loaded once, and are hidden for good when a boss puts them away.
- A sample person is anyone whose address ends in @sample.example. They see only sample jobs, whatever their role, even where saved data has them on a real one. They can't open jobs, list, invite or change other people, or put the samples away. They can't be put on a real job, and a sample's details can't be corrected. Real staff see both kinds.
- Each job names the boss who is asked, but any boss can answer. A boss who does the digging may approve their own method.
- When a boss disables someone or changes their role, each place as plumber or boss that they can no longer fill passes to that boss, with one line in the job's history. That includes inviting someone again with another role, and putting the samples away. It's only for jobs, real or sample, that haven't been started or called off, and it clears no answer, so a former boss's no stays in their name until another boss changes it. Enabling someone gives nothing back.
- A job whose owner or tenant is that boss stays as it is. So does one that an earlier release saved with its owner or tenant in a second place, if they'd still have it.
- People are emailed when they're asked something new. A tenant isn't asked while the request has expired, and is asked again if a quicker pick revives it before they've answered. Whenever an expired yes comes to stand again, the tenant is emailed that the shutoff is back on, even if the job still waits on someone else. The plumber is emailed when someone's answer makes the job ready, declined or too late. Nobody is emailed when time simply runs out, or about a job that they can't see by the time that the mail goes out.
- Customers are given the plumber's phone number, but not each other's. On no job are they given that of a plumber who is disabled or has left the company.
- Deadlines go by the server's clock. A phone whose own is wrong, or is changed, catches up within a minute.
- People can change their own names. The history gives the name that they had at the time, and the current one if it differs. An entry that was saved without a name, as a sample's past is, has only the current one.
- Inviting someone again replaces the name, phone and role in their invitation, even with a blank phone.
