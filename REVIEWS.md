# Reviews

## 2027-01-08, at 5d24eff
I found three bugs. None starts work without a yes, shows a tenant a price or loses data. The people and the job below are those of the ticket's cases: Pete the plumber, Bea the boss, Olga the owner and Tom the tenant, on Monday, March 1, with a patch ($1,850, 2 hours) or a replacement ($6,400, 6 hours), and the water off from noon and back by 8:00 PM.

### Bugs, worst first
1. **The office passes sample jobs off as real, and adds their money to the real total.**
   - Input: start one real job at $1,850. As a boss, load the samples and open Office.
   - Right: NOTES.md says that sample jobs "are labeled as samples", as they are on the first screen and on their own. "Extra work begun" should stay at $1,850, or say that it includes made-up work.
   - Seen: it goes from $1,850 to **$4,330**. The other totals go from 0, 0 and 0 to 2 declined or expired, 3 waiting and 1 ready. The word "sample" is nowhere on the screen, and the list has two rows for 14 Alder Street, one real and one made up. It stays so until a boss puts the samples away.
2. **A device with out-of-date time zone rules shows the shutoff and the deadline an hour off.**
   - Input: open the job in America/Vancouver, whose rules changed in 2026, and send the request. Look at it in a browser that has the earlier rules, as a phone that's no longer updated does. A scene's browser under Node 22.23.2 (tz 2026a) is one, and the server has 2026f. Chromium 156 has the new rules.
   - Right: noon to 8:00 PM, as Pete typed it, and a yes by 6:00 PM for the patch. NOTES.md says "Times are those at the house", and already allows for a phone whose clock is wrong.
   - Seen: Tom is asked to agree to "**11:00 AM** today or later, for up to 6 hours, and be back by **7:00 PM**". The history on the same screen says "from 12:00 PM, back by 8:00 PM". Pete's deadline reads "a yes by 5:00 PM". America/Edmonton does the same.
3. **The details form shows an account's id in place of an owner who has joined the company.**
   - Input: Bea makes Olga a plumber, and then opens the Details of Olga's job.
   - Right: "Olga (olga@example.com)", since NOTES.md says that she's still its owner.
   - Seen: the Owner field reads `m0668a13e0e03283ba05bb0af4e7763fd`. The form still saves.

### For the owner to decide
I saw each of these. They break no written rule, but could hurt someone. The first five aren't spelled out in NOTES.md.
- **Mail that waited can arrive in the wrong order, so the newest has the old terms.** With the relay down, Pete moves the end to 9:00 PM, and 20 seconds later to 10:00 PM. When it's back, Tom gets "back by 10:00 PM", and ten seconds later "back by 9:00 PM". Each is dated as it's sent, and has no time of its change, so he can't tell which holds. The job's screen is right.
- **A mail's sentence and its change can contradict each other.** Olga picks the replacement, and it expires. Tom declines, which mails nobody, and Olga then picks the patch. Pete's mail says "Your request was declined" and "Olga accepted the patch at $1,850", with nothing of Tom or his reason. Likewise, if Olga declines a ready job whose replacement has expired, Tom is told "The shutoff is back on" and "Olga declined".
- **Nobody is mailed when a job is called off,** so Tom still expects to be without water. Nor is Pete when Olga changes a ready job from the patch to the replacement, which moves his deadline from 6:00 PM to 2:00 PM.
- **A new owner reads the whole earlier history.** If Bea corrects a job to another house, owner and tenant, the new owner sees the first house's note and prices, and "Olga accepted the patch at $1,850".
- **A plumber can undo a boss's disabling** of an invited customer who hasn't accepted and is on no job. He withdraws the invitation, and invites them again.
- **A job's time zone is that of the device that opened it,** and no form can correct it. One that's opened from New York has New York's times, which its screen calls "those at the house".
- **A plumber can get around a tenant's no** by opening a second job at the same address with another tenant. It starts once the boss, the owner and that tenant say yes.
- **A disabled tenant's yes still starts the work,** though they can no longer take it back.
- **A space typed after the address clears every answer.** The history then reads "14 Alder Street (was 14 Alder Street)".
- **Nobody is mailed when time runs out,** and Olga isn't asked again when her patch goes from 2 hours to 6.
- **A price typed into a name reaches the tenant,** as in "Olga $1,850".
- **NOTES.md's open question stands.** Tom's mail says "Pete revised the request", and his history has no such line.

### What else I tried, with nothing found
- **The built server, with a relay of my own.** Eleven job and office routes from a visitor, another customer and the tenant. A repeated call, and Start against a no, 40 times. Mail with dots, line breaks and emoji, and an address that's refused, deferred or hangs among good ones.
- **Size and restarts.** 2,000 jobs with eight tenants, the tick and the longest note, killing the server twice on the way. No job or mail was lost, 2 of the 20,000 mails went twice, and each list took under 0.2 s.
- **The page, in scenes.** Odd prices, hours and dates up to 9999, and the night that the clocks go forward. Two people in one form, an old form, and a change under an open question or the Start dialog. A double press with a lost reply, a restart after a change of address, the longest name on a phone, and random steps as each person.

### What's called proved
In a copy, I planted three slips, and the claims about mail, history and access all still passed: a new owner isn't mailed if the last one hadn't answered, the note goes in every mail's subject, and an owner gets the company's version of the history. The program has none of them. README.md's words ruled out part of each, so they now say less. The mail's tests pass with the first slip too, so it needs a test. By hand, a new owner and a new boss are each mailed.

## 2027-01-08, again, at 9cf30f3
I found two more bugs, and the first can leave a household unasked. The code hasn't changed since the review above, so its bugs stand. This time I drove the built server from a real Chromium, and tried the accounts and the samples. The people and the job are as above, and Nell is another customer.

### Bugs, worst first
1. **A tenant whose name is typed, but not picked from the list, is dropped without a word, and the work starts without her.**
   - Input: on a ready job, Pete opens Details and types "Nell" in Tenants, beside Tom. He leaves the field, which still shows "Nell", and presses Save.
   - Right: Nell is added and asked, or else the form refuses and says why. NOTES.md says that "the newcomer is asked, and the job waits for them". The same typing in Owner is refused, with "Choose one of the options."
   - Seen: the form closes as it does after a save, with no message. The job still says "All three said yes", and **Start works**. Nell gets no mail and can't see the job, and the history has no line. "Open a job" drops her too, even with her whole label typed, "Nell (nell@example.com)". A scene shows it as well, by `tab.type("Tenants", "Nell")`, `tab.press("tab")` and `tab.click("Save")`.
2. **Samples that are loaded in the early afternoon show a house left without water overnight.**
   - Input: load the samples at 1:20 PM on Monday, March 1, and open 410 Cedar Avenue, the finished one.
   - Right: its 1.5-hour patch ends within the shutoff that its tenant agreed to, as it does when they're loaded at other hours.
   - Seen: the shutoff is "Fri, Feb 26, from 2:00 PM, back by 9:00 PM", and the work starts at 2:05 PM. Dana "turned the water back on" at **9:30 AM on Feb 27**. No real job is affected.

### For the owner to decide
I saw each of these, and none is in the list above.
- **A reload loses the request form once the slider has been moved.** Pete slides the stretch, types the note and prices, and reloads. The form starts over at 20 to 30 ft, and a notice quotes his text. If he typed the feet instead, all of it comes back. A stretch that was only slid, or a tenant picked in Details but not yet saved, goes with no notice.
- **The crew can wait on a tenant who is disabled, with nothing to say so.** Bea disables Nell, and Pete then sends the request. His screen says just "Waiting on Nell". Her mail is dropped, and isn't sent when she's enabled again.
- **An invitation that has run out looks like one that works.** After eight days People still says "invited", and "Forgot your password?" sends nothing. The customer can't answer until staff invite them again, and nothing tells the staff.
- **A job's new plumber isn't mailed.** Bea gives a ready job to Dana, who hears nothing while its deadline runs.
- **The crew is sent to a boss who has left.** Bo, a second boss, declines and is then disabled. Pete's screen offers "Call Bo", and no way to call Bea, who alone can change that answer.
- **A dig that needs no extra work can't be finished.** It stays on the first screen until it's called off, which is then what its customers read.
- **A phone's wrong clock can set a request's day.** With the clock 14 hours fast at 6:30 AM, loading the request form afresh suggests tomorrow at 8:00 AM, though the job's deadlines are right.
- **Capitals make a sample address real.** A plumber who is invited as z@Sample.Example signs in as z@sample.example, sees real jobs, and isn't disabled when the samples are put away.

### What else I tried, with nothing found
- **Chromium, at phones' sizes.** Double taps on "Change my answer", and on a ticked owner's two questions. Prices and hours in seven locales, the longest note in Russian, Chinese and emoji, and the slider after the line's length changes. Going offline and back, signing out and then Back, two people in one browser, and being removed or disabled with the job open. Sorting the office's list.
- **Accounts.** Inviting again, or above one's own role, odd addresses, and a link after a disabling. A restart with ADMIN_EMAIL naming a demoted boss or a customer. Two bosses demoting each other at once, 60 times, and withdrawing an owner as her job is opened, 40 times.
- **About 2,900 random answers, revisions, corrections and changes of role,** among eight people, with 1,392 mails. After each, I checked everyone's job, history and mail. No price or reason leaked, nobody got two mails or one for their own change, each customer with a new question was mailed, and each mail matched its reader's history, apart from NOTES.md's open question.
- **Size and files.** With 4,000 customers and 2,000 open jobs, the first screen took 1.6 s, and the office, People and the job form 0.2 s or less. A second server on the same data waits, and one whose data is cut short refuses to start. Old names of time zones, such as Asia/Calcutta, are accepted.
