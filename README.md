# Before the Bins Run Short

Cane growers vote before harvest on how railway bins will be shared when there aren't enough. Growers enter their daily need, and the traffic officer enters possible shortages. Each grower sees what three methods would give them, and approves those that they could live with. The officer records the most approved. When bins really do run short, the app shares them by that method, emails the growers, and gives the officer a run sheet to print.

    ADMIN_EMAIL=you@example.com ADMIN_PASSWORD=a-long-password stet run --watch

Open http://127.0.0.1:8081 and sign in. You're an admin, which includes being a traffic officer. Invite two or more growers under People, and start a ballot. Their invitations are printed in the terminal, as they are by a built server if you set SMTP=log. `stet run --watch` and `stet test` need Node 22.15 or later.

NOTES.md has the rules, and the questions that the brief left open.

## What's proved
- **Sharing.** Given any needs of up to a million growers, no method crashes. In a shortage each hands out exactly the available whole bins, and nobody gets more than they need or less than zero.
- **Each method is what it says, to within one bin.** In proportion, everyone is less than a bin from their exact share. With equal bins, nobody left short is more than a bin behind anyone. With equal cuts, nobody loses over a bin more than a grower who still gets some.
- **The lock.** No call adds, changes or removes a need or a possible shortage once voting has opened, or unlocks them again.
- **Who changes what.** Only an officer changes a ballot. Only the grower sets their own need or vote, though an officer can send a need back. Only someone with a need in a ballot votes in it, and only while its voting is open.
- **The result.** Only a method that won the saved count can be recorded. A count with a winner can't be called off, and a recorded result never changes.

The last three trust Stet's store, and cover the changes that this build makes.

## What's only tested
- That the right needs go into a method, that each grower is shown their own share of the answer, and who gets an odd bin. The methods are also compared with dealing out bins one at a time.
- Working out when voting is over, and finding a ballot's votes. Adding up the votes that are found is proved.
- That no grower is shown another's need, and nobody another's vote. Those tables are private, and two tests change a secret and compare the replies. They can't find arguments for every mutation, and `stet test` lists those.
- That a call which should work does, the rules for short days, the emails, and everything on the page. Scenes cover stale screens, races, lost replies, deadlines and crashes.

## Finding your way
- share/ has the arithmetic, which the server and the page both use. Start at methods.stet.
- src/ is the server. state.stet has what's saved, rules.stet how it may change, and access.stet who may see it.
- site/src/ is the page. Start at ballot_screen.stet.

The page uses Stet's look, data table, tabs, menus, dialogs, toasts and icons. The chart and the trains are drawn by hand, since Stet has no part for charts. Tooltips were left out, because growers will mostly be on phones, so each figure is printed beside its drawing.

## Putting it online
Stet's pages are experimental, and `stet doc KNOWN.pages` lists their known bugs.

For a hosting service, run `stet release --verify --target x86_64-linux-gnu` and then `stet deploy docker`, which adds a Dockerfile and out/backup. Ship everything in out/, and give it these settings. `stet doc DEPLOY BACKUPS` has the rest.
- HOST=0.0.0.0 serves other machines, and PORT is 8080 by default. HOSTS lists the names that people call it by, separated by commas, such as notes.example.com or a router's nas.lan or nas.fritz.box. The server refuses any other, apart from an address or a local name such as localhost.
- STET_BEHIND_PROXY=https says that a proxy in front of it handles TLS. With no proxy, as on a local network, set it to `none`. Passwords and cookies then travel unencrypted.
- DATA is the folder that it saves in, which has to be on a disk that lasts. After the first start, set DATA_THERE=1, so that it won't start empty if that disk is missing. Back it up with `out/backup --from FOLDER --to NEW_FOLDER`, and never with cp.
- ADMIN_EMAIL and ADMIN_PASSWORD add an admin. Use an address that's yours, since its mail can reset the password. If no admin can sign in, a new address adds another. Any admin can demote or disable the others.
- SMTP is the mail relay's HOST:PORT, and SMTP_LOGIN is user:password@HOST if it needs a login. MAIL_FROM is the sender's address, and SITE_URL is where a mail's links lead.
