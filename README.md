# Who Can Go Home

A pizza kitchen's closing list that shows who can leave early. A manager enters the stations, when each closes, and its jobs. The crew say when they leave, claim jobs and tick them off, and the app places the rest with whoever can finish them first. Before sending someone home, the manager sees who would inherit their jobs and what wouldn't fit. NOTES.md has the rules.

    ADMIN_EMAIL=you@example.com ADMIN_PASSWORD=a-long-password stet run --watch

Open http://127.0.0.1:8081, sign in as that owner, and start tonight's list. Invite the crew under People. `stet run` prints their invitations in place of mailing them. It needs Node 22.15 or later, and one test script needs Python 3.

    stet prove --thorough
    stet test --thorough --scripts

## What's proved
Of every plan (src/closing.stet and src/planner.stet):
- No job starts before its station closes or before its own earliest time, or runs past its person's leaving time.
- Every unfinished job is in the plan, placed or unplaced, and a claimed job is never placed with anyone else.
- A job that isn't started, such as one that had to stop, is only ever placed for all its minutes.
- Of the jobs that the planner is given, none starts in the past, and nobody has two at once.
- Claimed jobs are placed first, and the rest in order of availability. When a job's turn comes, nobody could finish it sooner, and it's only left unplaced if nobody who may do it has a gap. Some other order might still fit more jobs.

Of every change that the server saves (src/state.stet):
- Only a manager can change a job that someone else has claimed or ticked off, or put one in someone else's name.
- Only a manager can set someone else's leaving time, start a night, or change the time zone, the stations or what a job is.
- Only tonight's rows change.
- If it puts a started job's station back in use, or its earliest time later than the present minute, the job stops being started.
- A job only becomes started as of that moment, so one that stopped never gets its old start back.
- Nobody is given a second started job on tonight's list.

Stopping those jobs keeps their claims, and changes no job that isn't started.

Working out a preview also never drops a job, or changes another person's claims or leaving time (src/leaving.stet).

## What's only tested
- Reading tonight's rows into the planner, and turning its plan into what the screens show.
- The kitchen's clock, on which the proofs rest: which night it is, times after midnight, and the nights that the clocks change.
- How much is left of a started job, and how ties are broken.
- That a change which leaves a started job available doesn't interrupt it. Drawn series of changes are compared with a plain model.
- Who can go and when, and that sending someone home saves what its preview showed.
- Every refusal, the history, who sees email addresses, and the whole page. The scenes include stale screens, races, lost replies and crashes.

That a job's station exists, and that only a manager sets someone else's name, are checked on every change.

No table is private, since everyone in the kitchen may see all of them. Email addresses are kept with the accounts. Any owner can demote or disable another.

## Finding your way
Start at src/state.stet for the data and its rules, and src/planner.stet for the plan. src/access.stet says who may do what, and the files that src/routes.stet lists are what the page calls. The page starts in site/src/app.stet.

The page uses Stet's look, icons, avatars, dialogs, menus, toasts, tooltips, combobox and data table. It leaves out extra/sortable, because the planner decides the order of the jobs, and a menu is easier than a drag with wet hands. It leaves out tabs too, since each screen has an address. The timeline is drawn by hand, as there's no part for charts.

## Putting it online
Stet's pages are experimental.

For a hosting service, run `stet release --verify --target x86_64-linux-gnu` and then `stet deploy docker`, which adds a Dockerfile and out/backup. Ship everything in out/, and give it these settings. `stet doc DEPLOY BACKUPS` has the rest.
- HOST=0.0.0.0 serves other machines, and PORT is 8080 by default. HOSTS lists the names that people call it by, separated by commas, such as notes.example.com or a router's nas.lan or nas.fritz.box. The server refuses any other, apart from an address or a local name such as localhost.
- STET_BEHIND_PROXY=https says that a proxy in front of it handles TLS. With no proxy, as on a local network, set it to `none`. Passwords and cookies then travel unencrypted.
- DATA is the folder that it saves in, which has to be on a disk that lasts. After the first start, set DATA_THERE=1, so that it won't start empty if that disk is missing. Back it up with `out/backup --from FOLDER --to NEW_FOLDER`, and never with cp.
- ADMIN_EMAIL and ADMIN_PASSWORD add an owner. Use an address that's yours, since its mail can reset the password. If no owner can sign in, a new address adds another.
- SMTP is the mail relay's HOST:PORT, and SMTP_LOGIN is user:password@HOST if it needs a login. MAIL_FROM is the sender's address, and SITE_URL is where a mail's links lead.
