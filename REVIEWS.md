# Reviews

## 2027-01-08, at 5d24eff
I found three bugs. None starts work without a yes, shows a tenant a price or loses data. The people and the job below are those of the ticket's cases: Pete the plumber, Bea the boss, Olga the owner and Tom the tenant, on Monday, March 1, with a patch ($1,850, 2 hours) or a replacement ($6,400, 6 hours), and the water off from noon and back by 8:00 PM.

### Bugs, worst first
1. **The office passes sample jobs off as real, and adds their money to the real total.**
   - Input: start one real job at $1,850. As a boss, load the samples and open Office.
   - Right: NOTES.md says that sample jobs "are labeled as samples", as they are on the first screen and on their own. "Extra work begun" should stay at $1,850, or say that it includes made-up work.
   - Seen: it goes from $1,850 to **$4,330**. The other totals go from 0, 0 and 0 to 2 declined or expired, 3 waiting and 1 ready. The word "sample" is nowhere on the screen, and the list has two rows for 14 Alder Street, one real and one made up. It stays so until a boss puts the samples away.
2. **A device with out-of-date time zone rules shows the shutoff and the deadline an hour off.**
   - Input: open the job in America/Vancouver, whose rules changed in 2026, and send the request. Look at it in a browser that has the earlier rules, as a phone that's no longer updated does. A scene's browser under Node 22.23.2 (tz 2026a) is one, and the server has 2026f. Chromium 156 has the new rules.
   - Right: noon to 8:00 PM, as Pete typed it, and a yes by 6:00 PM for the patch. NOTES.md says "Times are those at the house", and already allows for a phone whose clock is wrong.
   - Seen: Tom is asked to agree to "**11:00 AM** today or later, for up to 6 hours, and be back by **7:00 PM**". The history on the same screen says "from 12:00 PM, back by 8:00 PM". Pete's deadline reads "a yes by 5:00 PM". America/Edmonton does the same.
3. **The details form shows an account's id in place of an owner who has joined the company.**
   - Input: Bea makes Olga a plumber, and then opens the Details of Olga's job.
   - Right: "Olga (olga@example.com)", since NOTES.md says that she's still its owner.
   - Seen: the Owner field reads `m0668a13e0e03283ba05bb0af4e7763fd`. The form still saves.

### For the owner to decide
I saw each of these. They break no written rule, but could hurt someone. The first five aren't spelled out in NOTES.md.
- **Mail that waited can arrive in the wrong order, so the newest has the old terms.** With the relay down, Pete moves the end to 9:00 PM, and 20 seconds later to 10:00 PM. When it's back, Tom gets "back by 10:00 PM", and ten seconds later "back by 9:00 PM". Each is dated as it's sent, and has no time of its change, so he can't tell which holds. The job's screen is right.
- **A mail's sentence and its change can contradict each other.** Olga picks the replacement, and it expires. Tom declines, which mails nobody, and Olga then picks the patch. Pete's mail says "Your request was declined" and "Olga accepted the patch at $1,850", with nothing of Tom or his reason. Likewise, if Olga declines a ready job whose replacement has expired, Tom is told "The shutoff is back on" and "Olga declined".
- **Nobody is mailed when a job is called off,** so Tom still expects to be without water. Nor is Pete when Olga changes a ready job from the patch to the replacement, which moves his deadline from 6:00 PM to 2:00 PM.
- **A new owner reads the whole earlier history.** If Bea corrects a job to another house, owner and tenant, the new owner sees the first house's note and prices, and "Olga accepted the patch at $1,850".
- **A plumber can undo a boss's disabling** of an invited customer who hasn't accepted and is on no job. He withdraws the invitation, and invites them again.
- **A job's time zone is that of the device that opened it,** and no form can correct it. One that's opened from New York has New York's times, which its screen calls "those at the house".
- **A plumber can get around a tenant's no** by opening a second job at the same address with another tenant. It starts once the boss, the owner and that tenant say yes.
- **A disabled tenant's yes still starts the work,** though they can no longer take it back.
- **A space typed after the address clears every answer.** The history then reads "14 Alder Street (was 14 Alder Street)".
- **Nobody is mailed when time runs out,** and Olga isn't asked again when her patch goes from 2 hours to 6.
- **A price typed into a name reaches the tenant,** as in "Olga $1,850".
- **NOTES.md's open question stands.** Tom's mail says "Pete revised the request", and his history has no such line.

### What else I tried, with nothing found
- **The built server, with a relay of my own.** Eleven job and office routes from a visitor, another customer and the tenant. A repeated call, and Start against a no, 40 times. Mail with dots, line breaks and emoji, and an address that's refused, deferred or hangs among good ones.
- **Size and restarts.** 2,000 jobs with eight tenants, the tick and the longest note, killing the server twice on the way. No job or mail was lost, 2 of the 20,000 mails went twice, and each list took under 0.2 s.
- **The page, in scenes.** Odd prices, hours and dates up to 9999, and the night that the clocks go forward. Two people in one form, an old form, and a change under an open question or the Start dialog. A double press with a lost reply, a restart after a change of address, the longest name on a phone, and random steps as each person.

### What's called proved
In a copy, I planted three slips, and the claims about mail, history and access all still passed: a new owner isn't mailed if the last one hadn't answered, the note goes in every mail's subject, and an owner gets the company's version of the history. The program has none of them. README.md's words ruled out part of each, so they now say less. The mail's tests pass with the first slip too, so it needs a test. By hand, a new owner and a new boss are each mailed.
