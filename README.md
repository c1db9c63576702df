# Who Can Go Home

This is a closing list for a pizza kitchen. It shares out the night's cleaning among the people who are working, and shows who can leave early. Before sending someone home, a manager can see who would take over their jobs, and what would be left undone.

## How it works
- A **station** is a part of the kitchen, such as the oven. It's in use until its closing time, and takes some number of people to run until then.
- A **job** is a piece of cleaning at a station, which takes a set number of minutes. It's **available** once its station has closed, and once its own "not before" time has come, if it has one.
- A **manager** starts each night's list of stations and jobs. An **owner** is a manager who can also give out roles.
- The **crew** are the people who are working tonight. Someone **joins** the crew by entering the time that they leave, or a manager enters it for them.
- The **plan** says who will do each job, and when. The app takes the jobs in the order that they become available, and gives each to whoever can finish it first. A job that the plan finds no time for **doesn't fit**, and stays on the screen as **unplaced**.
- Someone can **claim** a job, which keeps it for them. They start it, which puts it **under way**, and tick it off when it's done. A claim is **stuck** when its job is unfinished and doesn't fit, as when its person has left. Giving the job back to the plan **frees** the claim.
- A job can have a **usual person**, who claims it just by joining the crew.
- **Cover** is the people who are there and aren't on a job, and so can run the stations. The kitchen is **short** in any minute in which there are too few of them, even if no more jobs are started.
- Each of the crew has a **card**, which says when they **can go**: when they could leave without costing a job or leaving the kitchen short.
- A **preview** shows a manager what sending someone home would do. Whoever would take over one of that person's jobs **inherits** it.

NOTES.md has the exact rules, and any question that's open.

## Try it
You need Stet, and Node 22.15 or later. This command starts the server with an empty kitchen, in a temporary folder.

    DATA=$(mktemp -d) ADMIN_EMAIL=you@example.com ADMIN_PASSWORD=a-long-password stet run --watch

1. Open http://127.0.0.1:8081, and sign in with that address and password. You're now an owner, whose name is Owner.
2. Pick a time zone in which the evening is still to come, so that you see the same times as below. Run `date -u +%H`. If it prints a number from 06 to 17, set "The kitchen's time zone" to UTC, and otherwise set it to Pacific/Auckland. That leaves you over an hour for the rest.
3. Leave "Begin with" at "A typical pizza kitchen's list", and press **Start tonight's list**. The screen says "13 jobs don't fit", since there's no crew yet.
4. Under **People**, invite Ann, Bo and Cy as crew, at ann@example.com, bo@example.com and cy@example.com. The server prints their invitations in place of mailing them, and they needn't accept for this example.
5. Go back to **Tonight**, and use **Add someone** to add each of these four. Once they're all there, their cards say when they can go.

   | Who | Leaves at | Their card says |
   |-|-|-|
   | Ann | 10:30 PM | Can go at 8:55 PM |
   | Bo | 11:00 PM | Can go at 9:45 PM |
   | Cy | 11:15 PM | Can go at 9:45 PM |
   | Owner | 11:30 PM | Can go at 9:50 PM |

6. On Bo's card, press **Send home early…**, and enter 9:30 PM beside "Or at". The preview says "1 job would no longer fit.", and lists "Mop the kitchen" under "What wouldn't fit".
7. Change that time to 10:00 PM. The preview now says "Bo can be spared at 10:00 PM." and "Every job would still get done." It lists these two under "Who inherits their jobs", and then four other jobs that would move.

       Owner: Cover and chill toppings  10:00 PM to 10:20 PM · was Bo
       Cy: Run the last dishes          10:30 PM to 10:55 PM · was Bo

8. Press **Send Bo home at 10:00 PM**. You're told "Bo can go home at 10:00 PM.", and his card says "Going home early, at 10:00 PM".

Press Ctrl-C to stop the server. For a kitchen that you want to keep, leave out `DATA=…`, so that it's saved in data/, and pick your own time zone.

## Limits of the plan
- The plan places one job at a time, and never goes back. Sharing the jobs out differently might fit more of them.
- "Can go" doesn't mean that every job will be done, since a job that doesn't fit anyway, even with the stuck claims freed, keeps nobody. A card also tries only certain times, so someone might be spared sooner than it says.
- Finishing a job on time moves no other, but starting one can, even at the minute that the plan says. A job that's under way is placed first, so a tie between two people can then fall the other way, and another job can stop fitting.
- In "Someone would have to stay until at least 10:35 PM", the time is the soonest that the job could end. It doesn't allow for other jobs or for cover, so staying until then may not be enough.
- Claims are placed in a fixed order, so a claim can be refused although another order would fit them all. That can happen even to a job that the plan has the person doing. The refusal names the claim that would stop fitting.
- Someone's joining the crew can make a job stop fitting, in two ways. Their usual job becomes a claim even if it takes time that an unclaimed job needed. And one more person means more cover, which moves the plan: one claimed job may move earlier and use up the cover that another had, so that the other is pushed too late to fit.

## What's proved, and what's only tested
A rule that's proved holds for every night and every request, while one that's tested has only been tried on examples. These commands check both kinds, and the second needs Python 3.

    stet prove --thorough
    stet test --thorough --scripts

### What's proved
The files that are named here have the exact statements.
- **The plan is safe to follow** (src/board.stet and src/closing.stet). Each of tonight's jobs is listed once. None is planned in the past or before it's available, is given too few minutes, or runs past its person's leaving time. A claimed job never goes to anyone else, and nobody has two jobs at once.
- **Jobs take their turns** (src/planner.stet). Those under way are placed first, then the other claimed ones, and then the rest as they become available. Each gets the earliest gap that keeps enough cover, and is only unplaced if there's none.
- **The plan keeps people on the stations** (src/cover.stet). Unless a job is already under way, it's never planned for a minute in which that would leave too few. Every short minute is reported, with the right number missing.
- **A card's answer is right** (src/leaving.stet). Someone can go at a time only if no minute before they're due to leave would be short, and every job that fits would still fit, both as things are and with the stuck claims freed. They're given the first such time among those that are tried.
- **A preview is exact** (src/send_home.stet). It lists just the jobs that would be inherited, would move or wouldn't fit, and the minutes that would be short. Confirming succeeds exactly when a new preview would have the same outcome, and saves just what that shows. The person keeps the claims that still fit, and nobody else's claims or leaving time change.
- **No job keeps anyone from joining the crew** (src/crew.stet and src/usual_jobs.stet). They get each of their unclaimed usual jobs that fits, when its turn comes, without pushing out another claim. They get no other job.
- **Some things are only for a manager** (src/state.stet). Nobody else can start a night, change its stations, its time zone or what a job is, touch another person's job or leaving time, or undo being sent home.
- **The list stays true** (src/state.stet). Only tonight's can change, and earlier nights keep their time zone and their names. A job is only ticked off while it's available, a started job stops when it no longer is, and neither a start nor a tick can be backdated. Nobody has two started jobs, and only someone on the crew has an unfinished one.

### Where the proofs stop
- They take the kitchen's clock at its word: which night it is, which minute a time on the wall means, and that its quarter hours are UTC's.
- They end at what the server sends, so they don't cover how the page words or groups it, such as the heading that a preview puts each job under. Of what's sent, they leave out people's names, the list of stations, the timeline's marks, which boxes can be ticked, the times shown for a tick and for a job's earliest start, who is marked as sent home, the time that the leaving form begins from, and the reason that's given for an unplaced job.
- They're about requests that get an answer, so they don't rule out a crash or a timeout. They assume that Stet's store works as it says.
- The rules about changes don't cover data that an earlier release saved.

### What's only tested
Everything else is only tested, often by comparing the app with a slow, plain model on nights that are drawn at random.
- The kitchen's clock is tried on every night of 2027 on which any zone's clocks change.
- Tests check which of two people gets a job in a tie, that it falls the same way once a change has been saved, and that ticking a job off on time leaves the rest of the plan alone.
- They check that nobody can claim, start or be given a job that they've no time for or that would push out another claim, and that a job doesn't start if that would leave the kitchen short. They check the reason that's given for each refusal, and for each job that doesn't fit.
- They check that nobody gets an account without an invitation, that someone who has signed out or been disabled is refused, and that only managers can learn an email address.
- They cover copied lists, past nights and the whole page, including when a preview says that someone can be spared. They play out stale screens, races, lost replies, crashes, and the example above.

### What's checked as it runs
On every change, the server checks that a job's station exists, that a station with jobs isn't removed, and that only a manager sets someone else's name.

No table is private, since everyone in the kitchen may see all of them. Email addresses are kept with the accounts. Any owner can demote or disable another.

## Finding your way
Start at src/state.stet for the data and its rules, src/planner.stet for the plan, and src/cover.stet for who is left on the stations. src/leaving.stet works out who can go, and src/fitting.stet whether someone has time to claim a job. src/access.stet says who may do what, and the files that src/routes.stet lists are what the page calls. The page starts in site/src/app.stet. AGENTS.md says where each rule's tests are.

The page uses Stet's look, icons, avatars, dialogs, menus, toasts, tooltips, combobox and data table. It leaves out extra/sortable, because the planner decides the order of the jobs, and a menu is easier than a drag with wet hands. It leaves out tabs too, since each screen has an address. A person is picked from a plain select, and not a combobox, since a kitchen has few enough to scroll through. The timeline is drawn by hand, as there's no part for charts.

## Putting it online
Stet's pages are experimental.

For a hosting service, run `stet release --verify --target x86_64-linux-gnu` and then `stet deploy docker`, which adds a Dockerfile and out/backup. Ship everything in out/, and give it these settings. `stet doc DEPLOY BACKUPS` has the rest.
- HOST=0.0.0.0 serves other machines, and PORT is 8080 by default. HOSTS lists the names that people call it by, separated by commas, such as notes.example.com or a router's nas.lan or nas.fritz.box. The server refuses any other, apart from an address or a local name such as localhost.
- STET_BEHIND_PROXY=https says that a proxy in front of it handles TLS. With no proxy, as on a local network, set it to `none`. Passwords and cookies then travel unencrypted.
- DATA is the folder that it saves in, which has to be on a disk that lasts. After the first start, set DATA_THERE=1, so that it won't start empty if that disk is missing. Back it up with `out/backup --from FOLDER --to NEW_FOLDER`, and never with cp.
- ADMIN_EMAIL and ADMIN_PASSWORD add an owner. Use an address that's yours, since its mail can reset the password. If no owner can sign in, a new address adds another.
- SMTP is the mail relay's HOST:PORT, and SMTP_LOGIN is user:password@HOST if it needs a login. MAIL_FROM is the sender's address, and SITE_URL is where a mail's links lead.
