# Before the Bins Run Short

Queensland cane growers send their cane to the mill in railway bins, which sometimes run short. This web app lets them agree before harvest how the bins will be shared. Each grower sees what three methods would give them in a bad week, and approves those that they could live with. The traffic officer records the most approved. When bins really do run short, the app shares them by that method, emails the growers, and gives the officer a run sheet to print.

## From the first start to a run sheet
Start the server from this folder, with Node 22.15 or later installed. It saves in data/, and prints its emails in the terminal.

    ADMIN_EMAIL=you@example.com ADMIN_PASSWORD=a-long-password stet run

1. Open http://127.0.0.1:8080 and sign in with that address and password. You're an admin, which includes being a traffic officer.
2. Under People, invite Cy, Ann and Bo, at cy@example.com, ann@example.com and bo@example.com. Open the link in each one's email, choose a password, and sign in. Use a private window for the growers, and sign out between them.
3. As the officer, go to Ballots, press "New ballot", and start one called North. Press "Add a shortage", and add "Loco down" with 120 bins available.
4. As each grower, open North and save a daily need: 40 for Cy, 100 for Ann and 60 for Bo.
5. As the officer, reload North, so that the app knows that you've seen those needs. Press "Open voting" and then "Lock and open". Nobody can change a need after that.
6. As each grower, tick "Approve proportional shares" and press "Save my vote".
7. As the officer, press "Count the votes", "End voting and count" and "Record proportional shares".
8. Press "Post a short day", keep tomorrow's date, enter a cause and 120 bins, and press "Share the bins".
9. Open that day's "Run sheet", and press "Print". It shares the 120 bins like this:

| Grower | Need | Send |
|-|-|-|
| Ann | 100 | 60 |
| Bo | 60 | 36 |
| Cy | 40 | 24 |

A grower who can't fill their bins sets a *limit*, and the rest are passed on. If Bo presses "Set a limit" and saves 20 for that day, the run sheet sends Ann 71, Bo 20 and Cy 29.

Next season, start a new ballot. Once that's decided, it *replaces* each decided ballot that was started before it and has a grower in common with it. A replaced ballot keeps its short days, but takes no new ones. One grower in common is enough, so a line that loses a grower to a newer ballot has to vote again.

NOTES.md has the rest of the rules, and their known limits.

## What's proved
`stet prove --thorough` proves these for every input.
- **Sharing.** With up to a million growers, no method crashes. In a shortage each hands out exactly the available whole bins, and nobody gets more than they need or less than zero. Before any bins are handed back, each method is what it says to within one bin.
- **The figures.** Each figure that's sent for a grower's forecasts, chart or short days, or for the officer's comparison, is that grower's own bins under the named method. A run sheet lists each grower once, with the same bins that they're sent. It goes by the recorded method, and adds up to the day's bins, or to all that can be filled if that's less.
- **Handing back.** Nobody gets more than their limit, and everyone keeps as much as they can fill of the share that they'd get if nobody had one. From the *changeover*, the day on which the current way of handing back first ran on your data, a limit only caps what its grower would have got.
- **Ballots.** Only an officer changes a ballot, and it never skips a stage or goes back one. Only the grower sets their own need or vote. No need or possible shortage changes once voting has opened.
- **Keeping a vote.** Voting doesn't open while a need that was sent back is still awaited, or while anyone with a need is disabled, an officer or an admin. Nor can they then be disabled or promoted until the result is recorded or the ballot is called off. Nothing protects a grower who has no need in the ballot.
- **The result.** Only someone with a need votes, and only while voting is open. The votes are counted only once the last day has ended or everyone has voted, and the count is of the saved approvals. Only a winner can be recorded, a tie takes a reason, and a recorded result never changes.
- **Short days.** Only an officer posts, changes or removes one, and never for a day that has passed. A new one never puts a grower on two run sheets for one date, and is never added to a replaced ballot.
- **Limits.** Only its grower or an officer sets one, and no call changes the limits of a day that has passed. A limit replaces others on just its own days. The lists give the saved limits, and offer to clear only dates that the server accepts.
- **Names.** No invitation gives someone a name that another person has, unless they already shared it, or gives an account a different name. The list of voters has just those with a need.
- **Valid calls work.** Entering a need, voting, counting, recording and setting a limit accept whatever the rules allow, unless the screen was stale.
- **How someone voted is hidden.** Changing one saved vote changes nothing that anyone else is sent in a ballot's overview, forecasts, short days or limits, or in the officer's comparison, readiness check or run sheet. The exception is the count, which can give votes away.

The proofs go from the saved rows to what a call returns, so they don't cover the page. They trust Stet's store and sign-in, that ballots' ids sort in the order they were started, and that the clock is between 1970 and late in 9999. They cover the changes that this build makes, and not rows that got there another way. Apart from the three methods, they say nothing of a call that crashes or can't be saved.

## What's only tested
`stet test --thorough --scripts` tests these.
- Who gets an odd bin, and who gets the bins that are handed back, are compared with dealing out bins one at a time.
- Needs, limits, reasons and email addresses are tested for secrecy by changing one and comparing every route's replies. That doesn't compare timing, or change who has voted.
- Who may call what, beyond the changes above, is tested for each route. The generated test can't try opening a vote as a grower, and has no limit to look for, so other tests do that.
- Withdrawing invitations when an admin is removed is compared with a model, and refusing a second farm at a waiting address is tested by examples.
- The other bounds and refusals, the names that a refusal gives, and the alphabetical order of voters are tested by examples. So are saving the changeover, and opening what earlier builds saved.
- The emails are tested, including when the mail relay is slow or down.
- The page is tested in a simulated browser. That includes the example above, that each figure is beside the right grower, and that an open form keeps its typing.
- A vote is tried with every single fault that Stet simulates. Some races are tried in only some of their orders, and `stet test` says which.

## Finding your way
- share/ has the arithmetic, which the server and the page both use. Start at methods.stet, and then handing_back.stet.
- src/ is the server. Start at state.stet for what's saved, rules.stet for how it may change, and access.stet for who may see it. facts.stet has the terms that claims use.
- site/src/ is the page. Start at ballot_screen.stet. `stet run --watch` serves it at http://127.0.0.1:8081, and takes each edit while it's open.
- Each file of tests in src/ is named after its subject, and what they share is in src/helpers/.

The page uses Stet's look, data table, combobox, tabs, menus, dialogs, toasts and icons. The chart and the trains are drawn by hand, since Stet has no part for charts. Tooltips were left out, because growers will mostly be on phones, so each figure is printed beside its drawing.

## Putting it online
Stet's pages are experimental. For a hosting service, run `stet release --verify --target x86_64-linux-gnu` and then `stet deploy docker`, which adds a Dockerfile and out/backup. `stet help deploy` lists the other kinds of host. Ship everything in out/, and give it these settings.
- HOST=0.0.0.0 serves other machines, and PORT is 8080 by default. HOSTS lists the names that people call it by, separated by commas, such as bins.example.com. The server refuses any other, apart from an address or a local name such as localhost.
- STET_BEHIND_PROXY=https says that a proxy in front of it handles TLS. With no proxy, as on a local network, set it to `none`. Passwords and cookies then travel unencrypted.
- DATA is the folder that it saves in, which has to be on a disk that lasts. After the first start, set DATA_THERE=1, so that it won't start empty if that disk is missing. Back it up with `out/backup --from FOLDER --to NEW_FOLDER`, and never with cp.
- ADMIN_EMAIL and ADMIN_PASSWORD add an admin. Use an address that's yours, since its mail can reset the password. If no admin can sign in, a new address adds another. Any admin can demote or disable the others, which withdraws every unaccepted invitation to be an officer or an admin.
- SMTP is the mail relay's HOST:PORT, or `log` to print each email. SMTP_LOGIN is user:password@HOST if the relay needs a login. MAIL_FROM is the sender's address, and SITE_URL is where a mail's links lead.

### Upgrading
Back up the data first, since a build from before the changeover refuses it once this one has started on it. Afterwards, look under People for invitations to be an officer or an admin that you don't expect. An upgrade withdraws none, so an admin who was removed under an earlier build may have left some.
