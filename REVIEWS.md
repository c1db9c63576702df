# Reviews

## 2027-01-09, at aba98c5

### Bug: a preview says that nobody would take over a person's job, when someone would
Maria is the manager. Ann leaves at 10:30 PM and Bo at 11:00. The Oven closes at 10:00, takes nobody, and has Brush (25 minutes) and Mop (20, not before 10:15). Ann claims Brush at 9:00 and doesn't start it. At 10:10 the list says of Brush, "Ann has it, but leaves at 10:30 PM", and Maria previews sending Ann home now.

- **Right:** "Who inherits their jobs" lists Bo with Brush, which was Ann's. It's her claim, and sending her home is what takes it from her and gives it to him. SPEC.md has the manager preview "who would inherit their jobs".
- **Seen:** under that heading, "Nobody would take over a job of theirs." Brush is below, under "Other jobs that would move", as "was unplaced". Nothing on the screen says that it's Ann's, or that she loses her claim.

It's the same for a job that she's working on: she starts Brush at 10:00, changes her leaving time to 10:20 at 10:05, and Maria previews then. Confirming takes it from her, and Bo begins it again. The new plan, and whether she can be spared, are right in both cases.

### For the owner to decide
These follow the rules as they're written, so they aren't counted as bugs. Each begins at 9:00 PM.

1. **Should someone be told to go when a swap would let them do a job that doesn't fit?** Ann leaves at 10:00 and Bo at 9:30. Scrape (20 minutes) is available now, and Brush (50) at 9:05. The plan gives Ann Scrape, Brush doesn't fit, and both cards say "Can go now". If Ann renames herself Zoe, the tie falls the other way: Bo has Scrape, she has Brush, and she's needed until 9:55. So the order of two names decides whether the oven is cleaned. Brush is shown as not fitting, but nothing points to the swap.
2. **Should a usual job be claimed when that keeps another job from being done?** Ann and Bo leave at 10:30, and no station takes anyone. The jobs are Scrape (20 minutes, available now), Brush (25, from 10:00), Mop (20, from 10:15) and Mixer (15, from 10:15), which is usually Cy's. Cy enters 10:40 and gets Mixer. Mop then doesn't fit, and all three cards say "Can go now". If he gives Mixer back, everything fits. Claiming by hand would do the same, but here nobody chose it.
3. **Should one more person on the crew be able to make a claim stop fitting?** The Oven closes at 10:00 and takes 2, and the Counter closes at 9:10 and takes 1. Ann leaves at 10:30, Bo at 10:35 and Di at 9:30. Ann claims Mixer (30 minutes, available now), and Bo claims Scrape (20, available now) and Brush (25, from 10:00). All three fit. Cy, who has no usual job, joins until 9:15. Mixer moves up to 9:00 and takes the cover that Scrape had, Scrape moves to 10:00, and Bo's Brush no longer fits.

### What was tried
- **On the built server:** about 127,000 random requests on 5,000 small nights, with the plan, cover, claims and usual jobs checked by a separate script. In about 7,000 previews, none contradicted a card that said someone could go, and confirming gave the plan that was shown. The board was the same after the server was killed.
- **Also there:** a stranger, crew calling managers' routes, 200 races between two joinings and a claim, and odd names, times, dates and zones. With 100 jobs, 20 or 40 crew and a station in use until 5:45 AM, the slowest board took 0.7 s.
- **On the page:** two managers editing a usual person, a lost reply and a restart while joining, ticking and unticking on a bad line, removing a job as its row goes, undoing a tick, 6:00 AM, and long names and markup on a phone.
- **The gaps that the owner has already settled** are as NOTES.md says: the repeated hour, a new time zone, disabling someone who has worked, and times that aren't tried. The last can show "Needed to the end" for someone due to leave at 9:30, whom a preview can spare at 9:16.
