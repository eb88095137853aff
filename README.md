# Before the Bins Run Short

Cane growers vote before harvest on how railway bins will be shared when there aren't enough. Growers enter their daily need, and the traffic officer enters possible shortages. Each grower sees what three methods would give them, and approves those that they could live with. The officer records the most approved. When bins really do run short, the app shares them by that method, emails the growers, and gives the officer a run sheet to print. A grower who can't fill their bins sets a limit, and the rest are passed on.

A decided ballot is *replaced* once one that was started after it, and has a grower in common with it, is decided. It keeps its short days, but takes no new ones. One grower in common is enough, so a line that loses a grower to a newer ballot has to vote again.

    ADMIN_EMAIL=you@example.com ADMIN_PASSWORD=a-long-password stet run --watch

Open http://127.0.0.1:8081 and sign in. You're an admin, which includes being a traffic officer. Invite two or more growers under People, and start a ballot. Their invitations are printed in the terminal, as they are by a built server if you set SMTP=log. `stet run --watch` and `stet test` need Node 22.15 or later.

NOTES.md has the rules and their known limits.

## What's proved
- **Sharing.** Given any needs of up to a million growers, no method crashes. In a shortage each hands out exactly the available whole bins, and nobody gets more than they need or less than zero.
- **Each method is what it says, to within one bin.** In proportion, everyone is less than a bin from their exact share. With equal bins, nobody left short is more than a bin behind anyone. With equal cuts, nobody loses over a bin more than a grower who still gets some. That's before any bins are handed back, so it needn't hold of a run sheet with limits.
- **The figures that people are sent.** Each figure in a grower's forecasts, chart and short days, and in the officer's comparison, is that grower's own bins under the named method. It comes from all of that ballot's saved needs. Only a short day's figure also uses limits. The chart runs from no bins up to enough for everyone.
- **A run sheet** lists each of the ballot's growers once, with their limit and the same bins that they're sent for their own page. It goes by the recorded method, and adds up to the day's bins, or to all that can be filled if that's less.
- **Handing back.** Nobody gets more than their limit or need. Everyone keeps as much as they can fill of the share that they'd get if nobody had a limit. If nobody has a bin to hand back, no share changes. Passing bins on always comes to an end, but who gets them is only tested.
- **A limit only caps.** With everyone else's limits the same, a grower gets the smaller of their own limit and what they'd get without one. That holds from the *changeover*, the day on which this rule first ran on your data, and no call moves that day. On earlier days a limit could cost its grower bins. Saving the changeover, and keeping those earlier days as they were, are only tested.
- **The lock.** No call adds, changes or removes a need or a possible shortage once voting has opened, or unlocks them again.
- **The stages.** A ballot never skips a stage or goes back one, is never deleted, and isn't revived once it's called off. Its last day is never brought forward.
- **Who changes what.** Only an officer changes a ballot. Only the grower sets their own need or vote, and nobody removes a vote. An officer can't enter a need, but can send one back, with a reason that's saved for its grower.
- **Once voting opens, everyone with a need keeps their vote.** Voting never opens while anyone with a need is disabled, an officer or an admin. Nor can they be disabled, promoted or removed from then until the result is recorded or the ballot is called off.
- **A need that's sent back is waited for.** Voting can't open until its grower enters another, or the third day after the send-back has ended. Nothing protects a grower who has no need in the ballot, so an officer can disable them during that wait, and then open voting without them.
- **The list of voters** has the name of each grower with a need in the ballot, and no others, just while it's being voted on, counted or decided. It's sorted by the names alone, and is the same whatever votes are saved.
- **Names.** No invitation gives someone a name that another person has, ignoring case and spaces at either end, unless they already shared it. Nor does one give an existing account a different name. That a second farm at a waiting address is refused, and leaves the first one's account and link, is only tested. Names that only look alike count as different.
- **Voting.** Only someone with a need in a ballot votes in it, from its opening until it's counted or called off, and never after its last day has ended in Queensland. Until the count, an officer can move that day later, even once it has passed. A ballot can be counted when its last day has ended or everyone has voted, and no sooner.
- **The result.** The count is the number of that ballot's saved votes that approve each method. Only a method that won it can be recorded, and one that tied takes a reason, whichever call records it. A count with a winner can't be called off, and a recorded result never changes. Everyone is sent the count and the result as they were saved.
- **Short days.** Only an officer posts, changes or removes one, only in a decided ballot, and never for a day that has passed. It has fewer bins than are needed, and a new one never puts a grower on two run sheets for one date.
- **Replaced ballots.** No call adds a short day to a replaced ballot, and everyone is sent a notice just when a ballot is replaced. Recording a result changes no need, limit, short day or other ballot, so no posted day's bins move. Which ballot was started later is taken from the order of the store's ids. The names in the notice are only tested.
- **Limits.** Only its grower or an officer sets a limit, and only in a decided ballot where that grower has a need. No call changes the limits of a day that has passed, or someone else's limit without a reason.
- **Setting a limit.** It has to be within the need, and start tomorrow or later (today or later for an officer). Its last day, if it has one, can't be before its first, and neither can be over 90 days ahead. Any such limit is accepted, and replaces that grower's limit and reason on its own days and no others. Giving the locked need clears the limit.
- **The lists of limits.** A grower's list gives their saved limit and reason for each day from today on. The officer's list does the same for every grower, under their name. Each run of a limit comes with days to clear just if it has a day that the caller may change now. Those lie within the run, include each of its days that they may change, and are dates that setting a limit accepts. A short day gives a grower no limit or reason but their own.
- **Valid calls work.** The calls that enter a need, cast a vote, count and record accept whatever these rules allow, unless the screen was stale, and save what was asked for.
- **How someone voted is hidden.** Changing one saved vote changes nothing that anyone else is sent about a ballot: its entry in the list, its overview, forecasts, short days, lists of limits and any notice that it's replaced, or the officer's comparison, readiness check and run sheet. The exception is the count, which everyone sees once it's made, and which can give votes away. That needs and limits stay secret is only tested.

### Where the proofs stop
- They go from the saved rows to what a query or a mutation returns. They trust Stet's store, and its sign-in to say who is calling and in what role. They don't cover the page.
- Only the three methods are proved never to crash. The other proofs say nothing of a call that crashes, or that the store can't save.
- They cover the changes that this build makes, and not rows that got there another way. The rules in `State.rules` are also checked on every change, but old rows aren't checked at a start.
- Those that involve the time take the server's clock to be between 1970 and late in 9999.

## What's only tested
- **Who gets an odd bin,** and that changing a need keeps a grower's turn. The methods are also compared with dealing out bins one at a time, and are run on a million growers.
- **Who gets the bins that are handed back.** That's compared with doing the steps by hand, a bin at a time, for days on both sides of the changeover. The current steps are also run on a million growers. That limits are listed in order, with neighbouring days joined, is compared with a calendar.
- **The rest of secrecy.** src/secrets.tests changes a secret and compares every route's replies. It swaps two growers' needs in a ballot that's collecting, voting, counted, called off, or decided with a short day. It changes votes in the last four of those, and also a send-back's reason, an email address, and who has what limit and why. It doesn't compare timing, or change *who* has voted, which is proved hidden only from the list of voters. NOTES.md says what totals and counts give away.
- **Who may call what,** beyond the changes above. The generated access test can't try opening a vote as a grower, and `stet test` says so. src/opening.tests does that by hand. It also has no limit to look for, since setting one would stop it from trying the count and the result, so src/secrets.tests covers those.
- **The other calls and bounds,** such as the rest of what it takes to open voting, the 90 days for a vote or a short day, stale screens and accounts. So is that an opening, a short day, an invitation or a change to an account goes through when nothing is in its way, and that a refusal names the right people, day or ballot and mails nobody.
- **That removing an admin withdraws the waiting invitations to be an officer or an admin.** Drawn runs of changes to accounts are compared with a model of who stays, and whose link works.
- **That the voters' order is alphabetical.**
- **What earlier builds saved:** a send-back with no wait, a shared name, a day that was posted twice, limits from before the changeover, and an open ballot with a disabled or promoted grower.
- **The emails,** including who is told when a limit changes, and that the last one about a ballot or a short day is its latest news, when the relay has been slow or down.
- **The page,** including that each figure is drawn beside the right grower and method, and a run sheet's "Short by" and spare bins. So is that "Clear" follows the lists of limits past midnight. That an open form keeps its typing is tried on each of a ballot's forms, while others make drawn changes.
- **Crashes and races.** A vote is tried with every single fault that Stet simulates. Some races are tried in only some of their orders, and `stet test` says which. For thousands, give one more time, as in `stet test src/results.tests --only races --for 1m`.

## Finding your way
- share/ has the arithmetic, which the server and the page both use. Start at methods.stet, and then handing_back.stet.
- src/ is the server. state.stet has what's saved, rules.stet how it may change, and access.stet who may see it. schedule.stet has how one grower's limits are kept, changeover.stet which days are shared the earlier way, facts.stet the terms that claims use, and secret_ballot.stet the proof that votes are hidden.
- site/src/ is the page. Start at ballot_screen.stet.

The page uses Stet's look, data table, combobox, tabs, menus, dialogs, toasts and icons. The chart and the trains are drawn by hand, since Stet has no part for charts. Tooltips were left out, because growers will mostly be on phones, so each figure is printed beside its drawing.

## Putting it online
Stet's pages are experimental, and `stet doc KNOWN.pages` lists their known bugs.

For a hosting service, run `stet release --verify --target x86_64-linux-gnu` and then `stet deploy docker`, which adds a Dockerfile and out/backup. Ship everything in out/, and give it these settings. `stet doc DEPLOY BACKUPS` has the rest.
- HOST=0.0.0.0 serves other machines, and PORT is 8080 by default. HOSTS lists the names that people call it by, separated by commas, such as notes.example.com or a router's nas.lan or nas.fritz.box. The server refuses any other, apart from an address or a local name such as localhost.
- STET_BEHIND_PROXY=https says that a proxy in front of it handles TLS. With no proxy, as on a local network, set it to `none`. Passwords and cookies then travel unencrypted.
- DATA is the folder that it saves in, which has to be on a disk that lasts. After the first start, set DATA_THERE=1, so that it won't start empty if that disk is missing. Back it up with `out/backup --from FOLDER --to NEW_FOLDER`, and never with cp. Do that before an upgrade too, since a build from before the changeover refuses the data once this one has started on it.
- ADMIN_EMAIL and ADMIN_PASSWORD add an admin. Use an address that's yours, since its mail can reset the password. If no admin can sign in, a new address adds another. Any admin can demote or disable the others, which withdraws every unaccepted invitation to be an officer or an admin.
- SMTP is the mail relay's HOST:PORT, and SMTP_LOGIN is user:password@HOST if it needs a login. MAIL_FROM is the sender's address, and SITE_URL is where a mail's links lead.

After an upgrade, look under People for invitations to be an officer or an admin that you don't expect. An upgrade withdraws none, so an admin who was removed under an earlier build may have left some.
