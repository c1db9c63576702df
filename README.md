# Who Can Go Home

A pizza kitchen's closing list that shows who can leave early. A manager enters the stations, when each closes, how many people it takes to run, and its jobs. The crew say when they leave, claim jobs and tick them off, and the app places the rest with whoever can finish them first, while keeping enough people on the stations that are still in use. A job can have a usual person, who claims it by joining the crew. Before sending someone home, the manager sees who would inherit their jobs, what wouldn't fit, and when the kitchen would be short. NOTES.md has the rules, and any question that's open.

    ADMIN_EMAIL=you@example.com ADMIN_PASSWORD=a-long-password stet run --watch

Open http://127.0.0.1:8081, sign in as that owner, and start tonight's list. Invite the crew under People. `stet run` prints their invitations in place of mailing them. It needs Node 22.15 or later, and one test script needs Python 3.

    stet prove --thorough
    stet test --thorough --scripts

## Limits of the plan
- Finishing a job on time moves no other, but starting one can, even at the minute that the plan says. A job that's under way is placed first, so a tie can then fall the other way, and another job can stop fitting.
- In "Someone would have to stay until at least 10:35 PM", the time is the soonest that the job could end. It doesn't allow for other jobs or for cover, so staying until then may not be enough.
- Claims are placed in a fixed order, so a claim can be refused although another order would fit them all. That can happen even to a job that the plan has the person doing. The refusal names the claim that would stop fitting.

## What's proved
Of tonight's plan, as the server sends it (src/board.stet, src/schedule.stet, src/closing.stet, src/cover.stet and src/planner.stet):
- Each of tonight's jobs is listed once, with its usual person, as done, placed or unplaced, just as the plan has it. The plan is made from all of tonight's stations, jobs and leaving times, and no others.
- No job is planned before its station closes, before its own earliest time or in the past, or runs past its person's leaving time.
- A claimed job is never placed with anyone else, and the plan gives nobody two jobs at once. It doesn't count on someone while they're on a started job, even one that doesn't fit.
- A job that's under way is given the minutes that are left of it, and at least one. Any other job, such as one that had to stop, is given all its minutes.
- Jobs that are under way are placed first. Other claimed jobs come next, beginning with those of whoever leaves first. The rest follow in order of availability, with the longer first in a tie.
- In every minute in which the plan has a job that isn't under way, enough people are left to run the stations that are in use. Nobody is counted who has left, is on a planned job, or is on one that's under way, whether or not that fits.
- When a job's turn comes, it gets the earliest gap that keeps enough cover, among the people who may do it. It's only unplaced if there's none. Sharing the jobs out differently might still fit more of them.
- Everyone is sent every minute from now on in which the kitchen is short of people, with the right number missing.
- Someone is marked as needed for cover exactly when a minute between now and their leaving time would be short without them.

Of who can go home (src/leaving.stet):
- Nobody is told that they can go at a time if any minute from then until they're due to leave would be short without them.
- Someone who is still there can go now exactly when no such minute would be short, and every job that fits would still fit without them. The jobs are tested twice: as they are, and with every stuck claim freed. A claim is stuck when its job is unfinished and doesn't fit.
- Otherwise they're given the first of these times that passes the same tests: the ends of their jobs in either of those two plans, each closing of a station that needs people, and each quarter hour until the last of those closings. If none before their leaving time passes, they're needed to the end.

So "can go" doesn't mean that every job will be done, since one that fits in neither plan keeps nobody. And no other times are tried, so someone might be spared sooner than their card says.

Of sending someone home (src/send_home.stet):
- A preview's plan keeps the same rules as tonight's, and the leaving time that it shows is the one that confirming would save at that moment.
- It lists exactly the jobs that the plan would give to someone new, and those that wouldn't fit.
- It marks as inherited exactly those of the person's jobs that someone else would take over. A job is theirs if they've claimed it, even if that claim is stuck, or if the plan has them doing it.
- It lists exactly the jobs that their leaving would lose if the stuck claims were freed first.
- It lists exactly the minutes that would be short, and says whether the person is needed for cover between that time and when they were due to leave.
- The person loses only a started job that they couldn't finish, and any claim that doesn't fit once they've put that down. No job is dropped, and nobody else's claims or leaving time change.
- A confirmation is accepted exactly when a new preview would list the same jobs, people and short minutes, and the person's leaving time hasn't changed. It then saves just what that new preview shows. Short minutes that have passed don't count as a change, and nor do the jobs' planned times, which move with every minute.

Of joining the crew (src/crew.stet and src/usual_jobs.stet):
- No job can keep someone from joining. They can join exactly when there's a list, they or a manager asked, they still work here, they aren't on the crew yet, and their time hasn't passed. Telling who still works here is only tested.
- Their usual jobs that are unfinished and free are tried one at a time, in order of availability, with the longer first in a tie. Each becomes their claim exactly when it would fit without pushing out another claim.
- They get no other job, and all those that they get fit together.

Joining can still make a job stop fitting. A usual job can push out a job that nobody has claimed. And one more person changes the cover, which moves the plan and can make someone else's claim stop fitting. REVIEWS.md has examples.

Of every change that the server saves (src/state.stet):
- Only a manager can change a job that someone else has claimed or ticked off, or put one in someone else's name.
- Only a manager can set someone else's leaving time, start a night, or change the time zone, the stations or what a job is, including its usual person.
- Once someone has been sent home, only a manager can remove that mark, give them a later minute to leave, or take them off the crew.
- Only tonight's stations, jobs and leaving times can change.
- Once any list has been started, a new time zone can't change which night it is. The time zone and the names that earlier nights ended with are kept for good.
- A job is only ticked off once its station has closed and its own earliest time has come.
- A started job stops if its station is put back in use, or its earliest time is moved past the present minute. Stopping it keeps its claim, and changes no other job.
- A tick or a start can't be backdated, so a job that stopped never gets its old start back.
- Nobody is given a second started job on tonight's list.
- No unfinished job is given to, or left with, someone who isn't on the crew.

### Where the proofs stop
- They take the kitchen's clock at its word: which night it is, which minute a time on the wall means, and that its quarter hours are UTC's.
- They end at what the server sends, so they don't cover how the page words or groups it, such as the heading that a preview puts each job under. Of what's sent, they leave out people's names, the list of stations, the timeline's marks, which boxes can be ticked, the times shown for a tick and for a job's earliest start, who is marked as sent home, the time that the leaving form begins from, and the reason that's given for an unplaced job.
- They're about requests that get an answer, so they don't rule out a crash or a timeout. They assume that Stet's store works as it says.
- The rules about changes don't cover data that an earlier release saved.

## What's only tested
- The kitchen's clock, including every night of 2027 on which any zone's clocks change.
- The other ties, such as which of two people gets a job, and the rest of the order among claimed jobs or among someone's usual ones. Drawn, crowded and busy nights are compared with a plain model (src/plain_night.tests), which also checks the short minutes, which unplaced jobs are put down to cover, who can go, what would be lost with the stuck claims freed, and which jobs someone gets by joining.
- That if nobody is late, then once the jobs that are due have been ticked off, the rest of the plan is as it was a minute before. Drawn nights are played a minute at a time (src/steady_plan.tests).
- That a disabled account can't join the crew or be made a job's usual person, what a copied list keeps, that nothing but joining claims a usual job, and that the plan takes no notice of usual people.
- That a job which says that someone would have to stay until at least some time wouldn't fit with a shorter stay (src/schedule.tests).
- That neighboring minutes which are equally short make one stretch.
- That what's saved by sending someone home, or by joining, is read back in the same order, so that ties fall as they did when it was worked out.
- That a change which leaves a started job available doesn't interrupt it. Drawn series of changes are compared with a plain model.
- That a past night picks the right one of the saved names, everywhere that it shows one. Drawn series of renames and nights are compared with a plain record (src/past_names.tests).
- That nobody can claim, start or be assigned a job that they have no time for, or that would push out someone else's claim, and that no job starts if one of its minutes would be short. These refusals, and the claim that each names, are compared with the plain model too.
- That nobody is told that they've no time for a job that the plan has them doing. On drawn nights, everyone claims and starts each job that's planned for them.
- That other valid requests are accepted, every other refusal, the history, and the whole page, including that it draws every unplaced job, every short stretch, each station's number, each job's usual person, the line about stuck claims, and when a preview says that someone can be spared. The scenes include stale screens, forms that stay open while the night changes, forms that are sent untouched from another time zone, races, lost replies and crashes.
- That someone who has signed out or been disabled is refused by every route that needs an account.
- That only managers can learn an email address. One scene is played with two addresses, and what crew and visitors are sent has to be the same.

## What's checked as it runs
That a job's station exists, that a station with jobs isn't removed, and that only a manager sets someone else's name, are checked on every change.

No table is private, since everyone in the kitchen may see all of them. Email addresses are kept with the accounts. Any owner can demote or disable another.

## Finding your way
Start at src/state.stet for the data and its rules, src/planner.stet for the plan, and src/cover.stet for who is left on the stations. src/access.stet says who may do what, and the files that src/routes.stet lists are what the page calls. The page starts in site/src/app.stet.

The page uses Stet's look, icons, avatars, dialogs, menus, toasts, tooltips, combobox and data table. It leaves out extra/sortable, because the planner decides the order of the jobs, and a menu is easier than a drag with wet hands. It leaves out tabs too, since each screen has an address. A person is picked from a plain select, and not a combobox, since a kitchen has few enough to scroll through. The timeline is drawn by hand, as there's no part for charts.

## Putting it online
Stet's pages are experimental.

For a hosting service, run `stet release --verify --target x86_64-linux-gnu` and then `stet deploy docker`, which adds a Dockerfile and out/backup. Ship everything in out/, and give it these settings. `stet doc DEPLOY BACKUPS` has the rest.
- HOST=0.0.0.0 serves other machines, and PORT is 8080 by default. HOSTS lists the names that people call it by, separated by commas, such as notes.example.com or a router's nas.lan or nas.fritz.box. The server refuses any other, apart from an address or a local name such as localhost.
- STET_BEHIND_PROXY=https says that a proxy in front of it handles TLS. With no proxy, as on a local network, set it to `none`. Passwords and cookies then travel unencrypted.
- DATA is the folder that it saves in, which has to be on a disk that lasts. After the first start, set DATA_THERE=1, so that it won't start empty if that disk is missing. Back it up with `out/backup --from FOLDER --to NEW_FOLDER`, and never with cp.
- ADMIN_EMAIL and ADMIN_PASSWORD add an owner. Use an address that's yours, since its mail can reset the password. If no owner can sign in, a new address adds another.
- SMTP is the mail relay's HOST:PORT, and SMTP_LOGIN is user:password@HOST if it needs a login. MAIL_FROM is the sender's address, and SITE_URL is where a mail's links lead.
