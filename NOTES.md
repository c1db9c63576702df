# Notes

README.md explains the terms that are used here.

## Open questions
There are none.

## Rules that must always hold

### Who may see and do what
- A visitor sees only the sign-in form. Nobody gets an account without a manager's invitation.
- **Crew** see tonight's list, its plan and earlier nights. They enter their own leaving time, claim free jobs, and start, tick off or give back their own.
- **Only a manager** can start the night's list, change its stations or what a job is, set someone else's leaving time, send people home, invite crew or see an email address. "The manager" is anyone with the role of manager or owner, since shifts have different managers.
- Only a manager can reassign, or otherwise change, a job that someone else has claimed or ticked off, or put one in someone else's name.
- Only a manager can undo sending someone home, whether that was for now or for later. Crew who've been sent home may move their time earlier, and stay marked as sent home, but can't move it later again or drop out. A manager's change or removal of anyone's time, including their own, ends the mark.
- **Only an owner** can give out roles.

### The plan
- The plan never starts a job before its station closes, before the job's own earliest time, or in the past, and never runs one past its person's leaving time.
- Nobody is given two jobs at once. That includes a started job that no longer fits: until it's ticked off, given back or reassigned, nothing else is planned for its person.
- Every unfinished job is either placed once or shown as unplaced. It's only unplaced if nobody who may do it has a long enough gap that keeps enough cover.
- A claimed job is never planned for anyone else. One that stops fitting, as when its claimer moves their leaving time earlier, is shown to everyone as unplaced, and stays claimed until its claimer or a manager lets it go.
- Jobs that are under way are placed first, and then the other claimed jobs, beginning with those of whoever leaves first. The rest fill the gaps in order of availability, with the longer first in a tie, each with whoever can finish it first.
- If nobody is late, then once the jobs that are due have been ticked off, the rest of the plan is as it was a minute before.

### Cover
In each minute from now, the kitchen needs the sum of the numbers of the stations still in use. Cover is whoever on the crew hasn't left and isn't on a job. A minute is short if there's too little cover even with nobody cleaning but those whose jobs are under way, whether or not those fit.
- The plan never takes someone away from the stations: in every minute in which it has a job that isn't under way, enough people are left to run them.
- Every short minute is shown, to everyone.
- Cover never refuses a tick, a leaving time, dropping out or a change to a station, and never stops a job that's under way.

### Working on the list
- An unfinished job is only ever claimed by someone on the crew, and nobody ever has two started jobs on a night's list.
- Nobody is told that they've no time for a job that the plan has them doing.
- A job can't be started or ticked off before its own earliest time, or while its station is still in use, since the station would get dirty again. A manager can close the station early.
- A started job stops exactly when a manager's change makes its earliest start later than the present minute: undoing an early close, a later closing time, a later "not before", a move to a station that's in use, or another time zone. It stays claimed by the same person, and needs all its minutes until it's started again, even if the station closes again or the change is taken back. A job that's ticked off stays so.
- Joining the crew claims someone's unfinished usual jobs, and no others, whether they join by themselves, are added by a manager, or come back after dropping out. The jobs are tried one at a time, in the order in which the plan places free jobs, and each becomes an ordinary claim exactly when they could then claim it by hand. No job ever keeps someone from joining.
- A night that's over never changes. It shows the names that people had, and its ticks in the time zone that the kitchen had, when it ended.

### Going home
- Someone "can go" at a time only if, while everyone else stays, it passes three tests. No job that fits would stop fitting. Nor would one that would fit once every stuck claim was freed at once. And on the night as it is, no minute from then until they're due to leave would be short without them. Their card gives the first time that passes, out of now, the end of each of their jobs with or without the stuck claims freed, each closing of a station that needs people, and each quarter hour on the clock until the last of those closings.
- A preview says that the person can be spared only if all three tests pass. It names each job that fails either of the first two, and lists every short stretch that there would be. It lists as inherited, with "was Ann", exactly those of the person's jobs that someone else would take over. A job is theirs if they've claimed it, even if that claim is stuck, or if the plan has them doing it. Every other job that would go to someone new is listed apart, with who the plan had on it, or as "was unplaced". That includes a stuck claim that would come to fit with its own claimer.
- A manager who has seen the preview may send someone home even if a job then wouldn't fit or the kitchen would be short. The job stays on the list as unplaced.
- Sending someone home does what its preview showed. If its jobs or stretches have changed since, nothing is saved. A stretch may begin or end while the manager decides, but one that grows because a job is running over is a change, so the manager has to press again.

## Other rules

### Nights and times
- A night runs from 6:00 AM to 6:00 AM in the kitchen's time zone, so 12:30 AM comes after 11:00 PM.
- When the clocks change, a time that comes twice means the first, and one that's skipped means the jump. So during the repeated hour, a leaving time in it is refused as past, a station that closes in it counts as closed, someone whose last job ends in it is shown as needed, and cover is tested from the first of the two times.
- The first list's form also sets the time zone, but only if it does start the list. It begins from the saved zone, or from the browser's while the saved one is UTC, and follows the saved one until the manager picks another.
- Once any list has been started, the time zone can't be changed at a moment when that would change which night it is.
- A new time zone leaves every entered time as the wall clock showed it, including a "now" at which someone was sent home or a station was closed. So it can bring back someone who has gone.
- A new list is empty, a typical kitchen's, or a copy of an earlier night's. A copy keeps the stations' numbers, and each job's usual person unless their account is disabled or withdrawn by then. It leaves out the crew, claims, ticks, early closes and jobs marked "tonight only".
- Tonight's list shows a new name at once. A night that ended before former names were saved has the names that it showed at that upgrade.
- Past nights lists the latest 366 nights. Older ones are kept, and open by their address.

### Stations and jobs
- A night has up to 100 jobs, of 1 to 240 minutes each. Its stations have different names, and one can't be removed while it has jobs.
- A station takes from 0 to 9 people to run, and nobody is named for one. A new station's form begins at 1, and one that was saved before there were numbers has 0. The typical list has 1 for Make line, Counter and Oven, and otherwise 0. Everyone sees each station's number on the Closing list.
- Giving a station another closing time takes back its early close, and changing its number doesn't.
- A manager can remove a job that's claimed or ticked off, and the past night then has no record of it.
- A job's usual person can be anyone whose account isn't disabled, on the crew or not, even if they're only invited. Everyone sees it with the job tonight, as "Usually Cy", and a past night doesn't show it. The typical list has nobody, and nor has a job that was saved before there were usual people.
- Changing a job's usual person, or a leaving time, claims nothing and frees nothing. The plan takes no notice of usual people.
- Disabling an account, or withdrawing an invitation, leaves that person's name on tonight's jobs, and those jobs can still be edited.

### The crew and their work
- A leaving time can't be one that has passed. Someone counts as being in the kitchen from when it's entered.
- Taking someone off the crew, or disabling their account, frees their unfinished jobs and erases tonight's shift, even one that they've worked. Their ticks stay.
- Claiming, starting or assigning a job is refused if it wouldn't fit, or if a claim that fits now would stop fitting, leaving aside those of whoever the job is taken from. Giving a job back, or leaving it to the plan, never is. The refusal only says that someone has no time if the job itself wouldn't fit. Otherwise it names a claim that would stop fitting: the person's own before anyone else's, and then the first in the plan's order.
- Starting a job claims it. It's refused if any of its minutes would be short, and the refusal says so.
- A started job needs only the minutes that are left of it, or one more if it's running over. If it changes hands, it begins again, but not if its person leaves and then enters a later time.
- A claimed job counts as its claimer's work even when a manager ticks it off. Anyone who is signed in can tick off a free job, whether or not they're on the crew.
- Undoing a tick gives the job back to its claimer, with all its minutes, or to the plan if they've come off the crew.
- Of two people who would finish a job together, the one with less work for the whole night gets it, and then the first by name. Their work is each job that shows as done by them, the one that they have under way, and those placed with them so far, all at their full minutes. So undoing a tick, or removing its job, takes that work away.
- Someone can be sent home now or at a later time. They put down a started job that they couldn't finish, keep the claims that then fit, and the rest go back to the plan. Those who inherit a job haven't claimed it, so it can move again.

### What the screens say
- An unplaced job's reason names cover if, when its turn came, there was a gap for it but for cover.
- Each short stretch is shown above the cards and on the timeline, with its start, its end and how many are missing. A new one begins wherever that number changes, and one that has begun runs from "now". The timeline reaches every stretch, and every station in use that needs people, even if no job is planned.
- A card says that its person is needed for cover if going now would fail the test for cover.
- While any claim is stuck, a line above the cards says so. Someone with nothing planned can then be "needed to the end", if sending them home would free a stuck claim that pushes out another job.
- Someone who has been sent home gets a banner, which states their time without saying who chose it.
