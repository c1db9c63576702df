# Notes

## Open questions
There are none.

## Rules that must always hold

### Who may see and do what
- A visitor sees only the sign-in form. Nobody joins without a manager's invitation.
- **Crew** see tonight's list, its plan and earlier nights. They enter their own leaving time, claim free jobs, and start, tick off or give back their own.
- **Managers** also start the night's list, edit its stations and jobs, set anyone's leaving time, reassign any job, send people home, and invite crew.
- **Owners** also give out roles.
- "The manager" is anyone with the role of manager or owner, since shifts have different managers.
- Staff may move their own leaving time earlier. Their claims stay theirs, and whatever no longer fits is shown to everyone.
- Only a manager can undo sending someone home, whether that was for now or for later. Crew who've been sent home can't enter a later time or drop out.
- Only managers and owners see email addresses.

### The plan
- The plan never starts a job before its station closes, before the job's own earliest time, or in the past.
- The plan never runs a job past the leaving time of the person who has it.
- Nobody is given two jobs at once. That includes a started job that no longer fits: until it's ticked off, given back or reassigned, nothing else is planned for its person.
- A started job that had to stop for its station or its earliest time needs all its minutes until it's started again.
- Every unfinished job is either placed once or shown as unplaced. None disappears.
- A claimed job is never planned for anyone else.
- A claim outranks the plan. Claimed jobs are placed first, with whoever claimed them, and the remaining jobs fill the gaps. A claimed job that stops fitting is shown as unplaced, and stays claimed until its claimer or a manager lets it go.
- The remaining jobs are placed in order of availability, each with whoever can finish it first.
- If nobody is late, then once the jobs that are due have been ticked off, the rest of the plan is as it was a minute before.
- A job is only unplaced if nobody who may do it has a long enough gap that keeps enough cover.
- Nobody is told that they've no time for a job that the plan has them doing.
- Nobody is told that they can go if that would lose a job that fits now, or one that would fit once the stuck claims were freed. A claim is stuck when its job is unfinished and doesn't fit.

### Cover
In each minute from now, the kitchen needs the sum of the numbers of the stations still in use. Cover is whoever on the crew hasn't left and isn't on a job. A minute is short if there's too little cover even with nobody cleaning but those whose jobs are under way, whether or not those fit.
- The plan never takes someone away from the stations: in every minute in which it has a job that isn't under way, enough people are left to run them.
- Nobody is told that they can go at a time if any minute from then until they're due to leave would be short without them.
- Every short minute is shown, to everyone.
- Cover never refuses a tick, a leaving time, dropping out or a change to a station, and never stops a job that's under way.

### The list
- Only a manager can reassign, or otherwise change, a job that someone else has claimed or ticked off.
- Crew can't claim a job in someone else's name, or set someone else's leaving time.
- Only a manager can change the stations, including how many people each takes, or what a job is, including its usual person.
- Nobody ever has two started jobs on a night's list.
- An unfinished job is only ever claimed by someone on the crew.
- A job can't be ticked off while its station is still in use, since the station would get dirty again. A manager can close the station early.
- A manager may send someone home when a job then wouldn't fit or the kitchen would be short, after seeing which and when. The job stays on the list as unplaced.
- A preview shows, as inherited, every job of the person's that someone else would take over, and no other. A job is theirs if they've claimed it or the plan has them doing it.
- Sending someone home does what its preview showed. If the outcome has changed since, nothing is saved.
- A night that's over never changes, and that includes its names.

### Usual people
- Nobody is ever kept from joining the crew because of a usual job.
- Someone who joins gets each of their usual jobs that they can have when its turn comes, and no other job.
- With no usual people, every answer is as it would be without this feature.

## Other rules
- A night runs from 6:00 AM to 6:00 AM in the kitchen's time zone, so 12:30 AM comes after 11:00 PM.
- Once any list has been started, the time zone can't be changed at a moment when that would change which night it is.
- A new time zone leaves every entered time as the wall clock showed it, including a "now" at which someone was sent home or a station was closed. So it can bring back someone who has gone.
- The first list's form also sets the time zone, but only if it does start the list. It begins from the saved zone, or from the browser's while the saved one is UTC, and follows the saved one until the manager picks another.
- A past night shows its ticks in the time zone that the kitchen had when that night ended.
- A past night shows the names that people had when it ended, and tonight's list shows a new name at once. A night that ended before former names were saved has the names that it showed at that upgrade.
- When the clocks change, a time that comes twice means the first, and one that's skipped means the jump. So during the repeated hour, a leaving time in it is refused as past, a station that closes in it counts as closed, someone whose last job ends in it is shown as needed, and cover is tested from the first of the two times.
- A station takes from 0 to 9 people to run, and nobody is named for one. A new station's form begins at 1, and one that was saved before there were numbers has 0. The typical list has 1 for Make line, Counter and Oven, and otherwise 0. Everyone sees each station's number on the Closing list.
- Each short stretch is shown above the cards and on the timeline, with its start, its end and how many are missing. A new one begins wherever that number changes, and one that has begun runs from "now". The timeline reaches every stretch, and every station in use that needs people, even if no job is planned.
- Of the claimed jobs that aren't under way, those of whoever leaves first are placed first.
- An unplaced job's reason names cover if, when its turn came, there was a gap for it but for cover.
- Of two jobs that are available together, the longer is placed first.
- Of two people who would finish a job together, the one with less work for the whole night gets it, and then the first by name. Their work is each job that shows as done by them, the one that they have under way, and those placed with them so far, all at their full minutes. Undoing a tick takes that work away.
- A night has up to 100 jobs, of 1 to 240 minutes each. Its stations have different names, and one can't be removed while it has jobs.
- A leaving time can't be one that has passed. Someone counts as being in the kitchen from when it's entered.
- Taking someone off the crew, or disabling their account, frees their unfinished jobs and erases tonight's shift, even one that they've worked. Their ticks stay.
- Undoing a tick gives the job back to its claimer, with all its minutes, or to the plan if they've come off the crew.
- A started job needs only the minutes that are left of it, or one more if it's running over. If it changes hands, it begins again, but not if its person leaves and then enters a later time.
- A started job stops when a manager's change makes its earliest start later than the present minute: undoing an early close, a later closing time, a later "not before", a move to a station that's in use, or another time zone. It stays claimed by the same person, and stays stopped when the station closes again or the change is taken back.
- A change that leaves a started job available now doesn't interrupt it, and a job that's ticked off stays ticked off.
- Nobody can claim, start or be assigned a job unless they have time for it, and for those of their other claims that fit now.
- Claiming, starting or assigning a job is also refused if someone else's claim would stop fitting, leaving aside whoever the job is taken from. Giving a job back, or leaving it to the plan, never is.
- Those refusals only say that someone has no time if the job itself wouldn't fit. Otherwise they name a claim that would stop fitting: the person's own before anyone else's, and then the first in the plan's order.
- Starting a job claims it. It's refused if any of its minutes would be short, and the refusal says so.
- A job can't be started or ticked off before its own earliest time either.
- A claimed job counts as its claimer's work even when a manager ticks it off. Anyone who is signed in can tick off a free job, whether or not they're on the crew.
- A manager can remove a job that's claimed or ticked off, and the past night then has no record of it.
- Giving a station another closing time takes back its early close, and changing its number doesn't.
- A job may have a usual person, who can be anyone whose account isn't disabled, on the crew or not, even if they're only invited. Everyone sees it with the job tonight, as "Usually Cy", and a past night doesn't show it. The typical list has nobody, and nor has a job that was saved before there were usual people.
- Disabling an account, or withdrawing an invitation, leaves that person's name on tonight's jobs, and those jobs can still be edited.
- When someone joins the crew, by entering their leaving time or by a manager adding them, their unfinished usual jobs become ordinary claims of theirs. That happens again if they drop out and come back.
- Those jobs are tried one at a time, in the order in which the plan places free jobs. Each is left as it is if they couldn't then claim it by hand: someone else has claimed it, they've no time for it, they're needed for cover, or it would push out another claim. That's so even if a manager adds them.
- Only joining claims a usual job. Changing a leaving time or a job's usual person claims nothing and frees nothing, and the plan treats a free job like any other.
- A new list is empty, a typical kitchen's, or a copy of an earlier night's. A copy keeps the stations' numbers, and each job's usual person unless their account is disabled or withdrawn by then. It leaves out the crew, claims, ticks, early closes and jobs marked "tonight only".
- Someone "can go" if no job that fits would stop fitting, while everyone else stays. That's tested twice: on the night as it is, and as it would be with every stuck claim freed at once. They also have to pass the test for cover, on the night as it is, and a card says that its person is needed for cover if going now would fail that. A stretch that's over by then doesn't keep them.
- The times that are tried are now, the end of each of their jobs in either plan, each closing of a station that needs people, and each quarter hour on the clock until the last of those. So some earlier minute might do too.
- A preview names each job that fails either of the first two tests, and lists every short stretch that there would be. If any test fails, it doesn't say that the person can be spared. Those jobs and stretches are part of the outcome that's confirmed, though a stretch may begin or end while the manager decides.
- An inherited job is listed as "was Ann", even if her claim was stuck. Every other job that would go to someone new is listed apart, with who the plan had on it, or as "was unplaced". That includes a stuck claim that would come to fit with its own claimer.
- A preview doesn't outlast a minute in which a job that's running over keeps the kitchen short. The stretch then ends a minute later, so the manager has to press again.
- While any claim is stuck, a line above the cards says so. The claim isn't freed, and the plan that's shown doesn't change.
- Someone with nothing planned can be "needed to the end", if sending them home would free a stuck claim that pushes out another job. Their card agrees with the preview, and the line about stuck claims points to the cause.
- Someone can be sent home now or at a later time. They put down a started job that they couldn't finish, keep the claims that then fit, and the rest go back to the plan. Those who inherit a job haven't claimed it, so it can move again.
- Crew who've been sent home may move their time earlier, but not back again, and stay marked as sent home. Their banner just states the time. A manager's change or removal of anyone's time, including their own, ends the mark.
- Past nights lists the latest 366 nights. Older ones are kept, and open by their address.
