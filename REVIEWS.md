# Reviews

Each review describes the commit that it names. Their three bugs have since been fixed, and so have the gaps about old ballots, a second invitation to an address, and a removed admin's invitations. The owner has decided that the other gaps stay as built.

## 8 January 2027, at df92b1a
I found two small bugs, both on the page. I found no wrong share, count or lock, and no saved data was lost.

### Bugs, worst first
1. **A form for a limit closes while it's being filled in, if an officer posts a short day.**
   - *Input:* in a decided ballot with no short day coming, a grower presses "Set a limit" and types 20. Before they save, an officer posts a day.
   - *Right:* the form stays, with what was typed. Nothing in it has become wrong, and it does stay if another day was already coming.
   - *Seen:* the form closes by itself, no limit is saved, and it's empty when opened again. A message says "This page has changed, and your text may not have been saved. You had typed: “20”". An officer's open "Post a short day" form closes too, and so does the grower's when the last coming day is removed. I saw the posting in Chromium on the built server, and the removal in a scene.
2. **"Clear" on a grower's limit can offer days that are then refused.** Both cases are from scenes that begin on 7 June 2027.
   - *Input:* Bo sets 0 for 8 June alone, and leaves his page open past midnight. On the 8th he presses Clear, and then "Clear the limit".
   - *Right:* no Clear button, as after a reload, since a grower can't change today's limit.
   - *Seen:* the form offers 9 June to 8 June, and is refused with "The last day can't be before the first."
   - *Input:* Bo sets 0 from 8 June with no last day, and clears it up to 5 September, which is day 90. He presses Clear on what's left, "From Monday 6 September on".
   - *Right:* the days that are offered clear it, or it isn't offered yet.
   - *Seen:* the form offers 6 September, and is refused with "Choose a day in the next 90 days."

### For the owner to decide
I saw each of these, and each could hurt someone. NOTES.md doesn't warn of the first three.
- **An old ballot still takes short days.** With a newer ballot decided for two of its three growers, I posted a day in the old one. It went by the old needs and method, and the newer ballot was then refused that date. So a slip, or the officer's choice, can set aside this season's vote.
- **Mail is dropped after three days of outage.** I posted a day 13 days ahead with the relay down. After a two-day outage the grower got the email, and after a four-day one she never did.
- **One grower's lower limit can cost another a bin.** In proportion, with needs of 90, 70, 70 and 20 and 150 bins, the first grower's limit of 51 gives 51, 43, 43 and 13. A limit of 50 gives 50, 44, 44 and 12. That follows the ticket's steps.
- **An officer can still keep a grower out of a vote.** I sent a need back, disabled its grower, and opened voting four days later. A disabled grower isn't among those that the officer is warned have no need.
- **Overstating a need pays, and a limit removes its one drawback.** With equal cuts and 120 bins, a farm that fills 60 says 120, and then sets a limit of 60. It gets 60 in place of 30, and is never sent a bin that it can't fill.
- **Secrets can be worked out.** By changing my own need and reading my chart, I found the other three growers' needs of 40, 60 and 100, though not whose each was. When only one grower voted, the officer saw who, and the count showed how. In a ballot of two, Bo's 43 of 50 bins gave away Ann's limit of 7.
- **Names that look alike are accepted.** Beside "Farm 001", I invited the same name with two spaces, a no-break space, an invisible space, and a Cyrillic а. They could be confused on a run sheet. A name may also have a comma, which is what separates names in the list of voters.
- **The changeover rests on the clock at the first start,** even on a new server with no old data. I set the clock back three weeks after that start, and the ticket's first case gave the old 34, 66 and 20. Days that had passed at an upgrade also keep the old rule, which is the open question in NOTES.md.
- **An upgrade changes that same day's run sheet,** from 34, 66 and 20 to 30, 70 and 20, with no email. The trains may be out by then, so upgrade on a day that isn't short.
- **A disabled grower is still sent bins** until an officer sets their limit to 0.

### What I tried, and found right
- **Sharing.** On the built server, I set 540 random limits in 45 ballots, under all three methods. They had ties, needs of 1 and 2,000, days with no bins or one too few, and days from today to day 90. All 2,160 run sheets, and the growers' own figures, matched a model that I wrote apart from the code.
- **Emails about moved bins.** 211 of the model's 212 came, and no others. The one that didn't fell in a burst of changes, where NOTES.md lets later news replace it.
- **Size.** With 300 growers, 87 posted days, equal cuts and everyone limited to one bin, a grower's days took 14 ms and setting a limit 25 ms. The run sheet drew all 300 rows, and printed on 14 pages.
- **Strangers.** A grower and a visitor were refused the officer's queries about a ballot, and another's limit. An officer couldn't invite again, withdraw or disable an admin. ADMIN_EMAIL set to a grower's address promoted nobody.
- **Repeats, races and restarts.** Sixty limits from a grower and an officer at once all outlasted a kill. A call repeated after the restart didn't undo a later one.
- **The upgrade.** This build opened data saved by the build of 73e3411, and gave the ticket's seventh case.
- **Dates and the page.** I tried years 0 and 9999, days 90 and 91, pages left open over midnight, a server and a browser on Los Angeles time, a phone's width, and 300 random steps each as a grower and an officer.

## 8 January 2027, a second look, at 52dd667
I looked where the review above didn't, mostly in Chromium on the built server, with a mail relay of my own. I found one small bug on the page, and no wrong share, leaked secret or lost saved data. No code has changed since that review, so its two bugs are still open.

### Bug
1. **The form for sending a need back closes while it's being filled in.** It's like the first bug above, but at another stage and on another form.
   - *Input:* a ballot is collecting needs, and has no possible shortage yet. An officer presses "Send back" on Bo's need and types a reason. Before they send it, another officer adds the first shortage.
   - *Right:* the form stays, with the reason. Bo's need hasn't changed, and can still be sent back.
   - *Seen:* the form closes by itself, and nothing is sent back. A message says "This page has changed, and your text may not have been saved", and quotes the reason.
   - It also closes when the last shortage is removed, and is empty when opened again. It closes too if the ballot has a shortage and its only need is withdrawn. With two needs, a withdrawal leaves the form and its reason, as src/roll.tests expects.

### For the owner to decide
I saw each of these, and none is in the list above. NOTES.md doesn't warn of the first four.
- **A second invitation to an address silently replaces the first farm.** I invited "Rossi North" and then "Rossi South" at one family's address, before either had accepted. Both times the page said "Their invitation is on its way", and only Rossi South was left. Once the first has accepted, the second is refused.
- **Sending a need back costs its grower their turn for odd bins.** Cy, Ann and Bo each entered 10, in that order. Cy's was sent back, and Cy entered 10 again. The order became Ann, Bo and Cy. Changing a need keeps its turn.
- **Two shortages with one cause can't be told apart where they're compared.** With "Loco down" at 150 bins and at 10, each of a grower's cards has two rows called "Loco down", with no figure for the mill. The officer gets two tabs of that name.
- **An invitation outlasts the admin who sent it.** An admin invited another admin, and was then disabled. The link still set a password. So when an admin is removed, look under People for their invitations.
- **One officer can outvote the growers.** As a plain officer I invited three made-up farms at my own address (`off+0@…` and so on), each needing one bin. Their method beat the two real growers' by 3 to 2. The growers see only the three names.
- **A grower who accepts after a ballot starts is never told of it.** Di accepted just after the start, and voting opened at once on two others' needs. Her only email was the invitation, and with no need she has no vote or share in it. The officer's warning is the only check.
- **Odd bins add up over a season.** Three needs of 10 shared two bins on 30 days as 30, 30 and 0. And needs of 6, 6 and 2 did share ten bins as 4, 4 and 2, and eleven as 5, 5 and 1.

### What I tried, and found right
- **A shared computer.** After a sign-out or an ended session, the next grower saw nothing of the last one's need or typing, on the screen or in the browser's storage. A demoted officer's open pages lost the growers' figures within three seconds.
- **Two screens at once.** A vote from two devices, two officers changing or removing one short day, and a need that changed under "Lock and open" were each refused with a message.
- **A bad line.** A vote that arrived after midnight was refused, and the grower was told. An offline run sheet said that it was out of date, and caught up. A reply that was lost for a minute said "This may or may not have been saved", and starting the ballot again then made a second one.
- **Typing and tables.** I tried needs such as "1,200", "1.200" and "1e2", retyping a chosen grower, bad addresses in the browser, and sorts, filters and pages whose rows or columns then went. A 96-character name wraps on a run sheet, at a phone's width and a page's. One with 100 letters and no space pushes the figures out of view, which I didn't count.
- **Mail.** Titles with line breaks, emoji and text like a mail header arrived safely. One mailbox that kept refusing held up nobody else's.
- **The data folder.** A second server on it, a journal that was cut short, changed or missing, and DATA_THERE with no data each stopped the start with a message. It opened through a link.
- **Size.** With 1,100 growers, each with a limit, and 45 posted days, a grower's days and setting a limit each took under 25 ms. The run sheet drew every row and added up, before and after sorting.

I didn't try backups, since `stet deploy docker` needs a tool that this copy of Stet doesn't have. Nor did I check README.md's "What's proved" again.
