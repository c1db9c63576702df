# Reviews

## 2027-01-09, at aba98c5

### Bug: a preview says that nobody would take over a person's job, when someone would
Maria is the manager. Ann leaves at 10:30 PM and Bo at 11:00. The Oven closes at 10:00, takes nobody, and has Brush (25 minutes) and Mop (20, not before 10:15). Ann claims Brush at 9:00 and doesn't start it. At 10:10 the list says of Brush, "Ann has it, but leaves at 10:30 PM", and Maria previews sending Ann home now.

- **Right:** "Who inherits their jobs" lists Bo with Brush, which was Ann's. It's her claim, and sending her home is what takes it from her and gives it to him. SPEC.md has the manager preview "who would inherit their jobs".
- **Seen:** under that heading, "Nobody would take over a job of theirs." Brush is below, under "Other jobs that would move", as "was unplaced". Nothing on the screen says that it's Ann's, or that she loses her claim.

It's the same for a job that she's working on: she starts Brush at 10:00, changes her leaving time to 10:20 at 10:05, and Maria previews then. Confirming takes it from her, and Bo begins it again. The new plan, and whether she can be spared, are right in both cases.

### For the owner to decide
These follow the rules as they're written, so they aren't counted as bugs. Each begins at 9:00 PM.

1. **Should someone be told to go when a swap would let them do a job that doesn't fit?** Ann leaves at 10:00 and Bo at 9:30. Scrape (20 minutes) is available now, and Brush (50) at 9:05. The plan gives Ann Scrape, Brush doesn't fit, and both cards say "Can go now". If Ann renames herself Zoe, the tie falls the other way: Bo has Scrape, she has Brush, and she's needed until 9:55. So the order of two names decides whether the oven is cleaned. Brush is shown as not fitting, but nothing points to the swap.
2. **Should a usual job be claimed when that keeps another job from being done?** Ann and Bo leave at 10:30, and no station takes anyone. The jobs are Scrape (20 minutes, available now), Brush (25, from 10:00), Mop (20, from 10:15) and Mixer (15, from 10:15), which is usually Cy's. Cy enters 10:40 and gets Mixer. Mop then doesn't fit, and all three cards say "Can go now". If he gives Mixer back, everything fits. Claiming by hand would do the same, but here nobody chose it.
3. **Should one more person on the crew be able to make a claim stop fitting?** The Oven closes at 10:00 and takes 2, and the Counter closes at 9:10 and takes 1. Ann leaves at 10:30, Bo at 10:35 and Di at 9:30. Ann claims Mixer (30 minutes, available now), and Bo claims Scrape (20, available now) and Brush (25, from 10:00). All three fit. Cy, who has no usual job, joins until 9:15. Mixer moves up to 9:00 and takes the cover that Scrape had, Scrape moves to 10:00, and Bo's Brush no longer fits.

### What was tried
- **On the built server:** about 127,000 random requests on 5,000 small nights, with the plan, cover, claims and usual jobs checked by a separate script. In about 7,000 previews, none contradicted a card that said someone could go, and confirming gave the plan that was shown. The board was the same after the server was killed.
- **Also there:** a stranger, crew calling managers' routes, 200 races between two joinings and a claim, and odd names, times, dates and zones. With 100 jobs, 20 or 40 crew and a station in use until 5:45 AM, the slowest board took 0.7 s.
- **On the page:** two managers editing a usual person, a lost reply and a restart while joining, ticking and unticking on a bad line, removing a job as its row goes, undoing a tick, 6:00 AM, and long names and markup on a phone.
- **The gaps that the owner has already settled** are as NOTES.md says: the repeated hour, a new time zone, disabling someone who has worked, and times that aren't tried. The last can show "Needed to the end" for someone due to leave at 9:30, whom a preview can spare at 9:16.

## 2027-01-09, a second review, at cba5160

### Bug: ticking a job off on time can make another job stop fitting
It's 9:00 PM. Ann and Cy leave at 11:00 and Bo at 10:30, and no station takes anyone. The jobs are Scrape (20 minutes, available now), Brush (25, from 10:00) and Mop (40, from 10:15). Maria's preview says "Cy can be spared now" and "Every job would still get done", so she sends him home. The plan then has Ann on Scrape and Mop, and Bo on Brush, all done by 10:55. Ann starts Scrape at 9:00 and ticks it off at 9:20, just as planned.

- **Right:** Bo keeps Brush, Ann keeps Mop, and everything fits, as it did at 9:19. Nothing has changed except that work got done on time, and Maria sent Cy home on the strength of that plan. NOTES.md gives a tie to "the one with less work", and Bo has done none.
- **Seen:** at the tick, Brush moves to Ann, and Mop "Doesn't fit. Everyone who stays late enough is busy." Bo has nothing to do, and both cards say "Can go now". His preview says that he can be spared, and that Mop "Already doesn't fit".

It happens on the typical list too. At 8:30, with Ann, Bo, Cy and Di leaving at 10:00, 10:30, 11:00 and 11:15, everything fits. They start and tick off each job in the minute that the plan says, and at 9:10 "Mop the kitchen" stops fitting for good. Of the 1,149 crews of four that leave on quarter hours from 10:00 to 11:30 and whose plan fits at 8:30, 34 leave a job undone by following it exactly.

Each of these plans keeps the proved rules. The first review's question 1 is about a plan that never fitted, whereas here one that fits is lost.

### Bug: someone is told that they've no time for a job that the plan has them doing
It's 9:00 PM. The Oven closes at 10:00 and takes 2. Ann leaves at 10:20, Bo at 10:00 and Di at 9:35. The jobs are Tables (15 minutes, whose station closed at 8:30) and Mixer (30, whose station closed at 9:00). Ann claims Mixer. "Your jobs" shows her Mixer at 9:00 and Tables at 10:00, all done by 10:15. She presses Claim on Tables.

- **Right:** it becomes her claim. NOTES.md asks that she has time for it and for her other claims, and the plan on her screen shows that she has, with cover kept. Nobody else has a claim.
- **Seen:** it's refused. Maria's "Give to Ann" is refused too, with "Ann doesn't have time for that before leaving at 10:20 PM, and is needed for cover." The plan still gives Ann both jobs.

### For the owner to decide
1. **Should "Someone would have to stay until…" give a time that's enough?** In the ticket's kitchen without Bo, Mop says "Someone would have to stay until 10:35 PM". Ann, the only one on the crew, changes her time to 10:35, and now it says "Everyone who stays late enough is busy", with no time. It takes 10:45, since she has Brush first.
2. **Should a job still say "Usually Cy" once his invitation has been withdrawn and sent again?** Maria invites Cy at a mistyped address and makes Mop usually his. She withdraws that, and invites him at the right one. When he enters 11:30, Mop says "Usually Cy" but isn't claimed, and its form offers two people called Cy with nothing to tell them apart. NOTES.md does keep a withdrawn name on tonight's jobs.
3. **Should the first list's form begin from a time zone that has already been saved?** The owner saves America/Chicago under Your account. A manager whose browser is on New York time opens the first list's form, which shows America/New_York, and starting the list replaces the owner's choice.
4. **Should a manager be told that an invitation couldn't be sent?** If the mail relay refuses the address, inviting still succeeds and the person is added as invited. Only the server's log says that it gave up.

### What was tried
Nothing else turned up in these, which the first review doesn't list.
- **Accounts and mail, on the built server:** inviting again, across ranks and at odd addresses, links after a withdrawal, a disabling or a new password, ADMIN_EMAIL naming a member or an invitation, and a restart while the relay was down.
- **Upgrades:** a night in progress that was saved by 8f0172e, and one by 2231470, each came back with the same claims, ticks and plan. A form that was left open in the old page overwrote nothing.
- **In Chromium:** double clicks and taps on a tick, Claim and Start, typing a preview's time on a slow line, half-typed times, a dialog whose card moves, a server that's down or hung, a second person signing in on the same browser, being disabled or demoted with a page open, odd addresses, dark mode, and accepting an invitation over plain HTTP by a local name.
- **In a scene:** 380 nights, each copied from the last, and their Past nights.

Backups and the Docker release weren't tried.
