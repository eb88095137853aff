# Notes

## Rules that must always hold
A *ballot* is one decision, usually a season's. It collects needs, goes to a vote, is counted, and has its result recorded.

### Who may see and do what
- **A visitor** may read how the methods work, and sees no ballot. Nobody joins without an invitation.
- **A grower** enters their own need, sees their own outcomes, casts their own vote, and sets their own limits. Of other growers they see only totals and the names of those who have a vote, and never a need, a limit, a limit's reason, or whether they voted.
- **A traffic officer** invites growers, and only an officer starts or changes a ballot, its shortages or its short days. They see each grower's need, outcomes and limits, and who has voted. They can't enter a need.
- **An admin** is a traffic officer who also gives out roles.
- Nobody but the grower sets their need or their vote, and no other grower sets their limit.
- Nobody is shown how someone else voted, and nobody sees the count until voting has ended.

### Invitations
- An invitation never takes another person's name or account. It's refused if anyone else has its name, even an officer or someone who is disabled or has yet to accept. A waiting address can be invited again only under the same name, even if its invitation has expired or is disabled. So an account's name can only be respelled, as names are compared without their case or the spaces at either end.
- When an admin who has accepted is disabled or demoted, every unaccepted invitation to be an officer or an admin is withdrawn in the same change, whoever sent it, and can't be accepted afterwards. Demoting one who is already disabled counts, but disabling them again doesn't.

### Sharing bins
These hold of each sharing. A short day with limits can have several, and the one-bin rules and odd bins apply to each, and not to their sum.
- In a shortage, every method hands out exactly the available whole bins, and nobody gets more than they need or less than zero.
- In proportion to need, everyone is less than one bin from their exact share.
- With equal bins, nobody who is left short is more than one bin behind anyone else.
- With equal cuts, nobody loses over one bin more than a grower who still gets some.

### Ballots
- A ballot never skips a stage or goes back one, is never deleted, and isn't revived once it's called off.
- An officer can send a need back, with a reason that its grower sees until they enter another, even after voting opens. That holds up the opening until they enter another, or until the third day after the send-back has ended. Each send-back starts a new wait.
- Voting can't open while anyone with a need in the ballot is disabled, an officer or an admin. Nor can they be disabled or promoted from then until the result is recorded or the ballot is called off.
- Once voting opens, no need and no possible shortage is added, changed or removed, by anyone.
- Only a grower with a need in the ballot votes. They have one vote, which can be cast or changed only while voting is open, and is never removed.
- The count is the number of votes that approve each method. It's made only after the last day, or once everyone has voted.
- The recorded method is one that no other beat, and that somebody approved. It's never changed. The officer breaks a tie by picking one of the tied methods, with a reason that everyone sees.

### Short days
- A real shortage, a *short day*, is shared by the recorded method, the locked needs and that day's limits. Once a day has passed, nothing changes it, its limits or anyone's bins.
- No new short day puts a grower on two run sheets for one date. Ballots with no grower in common may share a date.
- A decided ballot is *replaced* once any ballot that was started after it, and has a grower in common with it, is decided. It then takes no new short day. Those that it has keep their bins and their dates, and can still be changed, removed and given limits.

### Limits
A *limit* is the most bins that a grower can fill each day, in one decided ballot. What they *can fill* is their limit, or else their locked need.
- Only a grower with a need has a limit. It's a whole number from 0 to the locked need, and giving the locked need clears it.
- A grower sets their own from tomorrow on. An officer sets anyone's from today on, with a reason that its grower sees.
- A limit runs from a first day to a last, both included, or has no last day. Neither is over 90 days ahead, and the days needn't be posted. It replaces earlier limits on just those days, whoever set them.
- A short day is first shared by the locked needs, and each grower hands back any bins above their limit. Those are shared by the same method among the growers who could fill more, in their order of entry. Each one's need in that sharing is their locked need less what they already have, whatever their limit. Any bins that take someone above their limit, and any that are left over, are shared again in the same way, until no bin is left or nobody can fill more. The rest are spare.
- So a run sheet adds up to the day's bins, or to all that can be filled if that's less. Nobody gets more than they can fill, and everyone keeps as much as they can fill of the share that they'd get if nobody had a limit.
- A limit only caps. With everyone else's limits the same, a grower gets the smaller of their own limit and what they'd get without one.
- That way of sharing holds from the *changeover*, the day on which a build that has it first opened the data. That day is saved once, and never moves. On earlier days the handed-back bins are shared once, with what more each grower can fill as their need.

## Other rules
Every date is Queensland's.

### Accounts
- Inviting someone again sends a new link. The refusal of another name at their address says who has it, and to use another or withdraw that invitation.
- Whoever disables or demotes an admin is shown the names of the invitations that were withdrawn, until they dismiss the message. Those people leave the list, and can be invited again.
- Each admin that ADMIN_EMAIL adds is called Admin.
- Enabling someone, or making them a grower again, is always allowed.
- A grower who is disabled or promoted keeps their need and their limits, so they're still sent bins. When one leaves after the result, the officer sets a limit of 0 with no last day.

### Needs and voting
- A need is 1 to 2,000 bins. A ballot compares up to eight shortages, listed from the mildest.
- Growers see their outcomes as soon as they enter a need, marked as provisional until voting opens.
- In proportion, a bin that can't be split goes to the largest fraction, and then to the larger need. With equal bins the larger need gets it, and with equal cuts the larger need takes the odd cut. Between growers with the same need, whoever entered theirs first comes off better.
- Voting opens only with two or more needs, and a shortage that's below their total. The officer sees who is holding up the opening, and why. While a need is awaited, they and its grower see until when.
- A grower with no need when voting opens has no vote, and no share on that ballot's short days. The officer is warned of that before opening. One who joins later has no share until a new ballot.
- The last day to vote is from tomorrow to 90 days ahead, and can only be moved later. Moving one that has passed reopens voting, unless the votes have been counted.
- Everyone who is signed in sees the names of those with a need in a ballot, just while it's being voted on, counted or decided. They're in alphabetical order, ignoring case and accents.
- A vote that approves nothing still counts as having voted.
- An officer can call a ballot off, with a reason that everyone sees, until its count has a winner. That's the way out if nobody approves anything.

### Short days and limits
- A short day is from today to 90 days ahead, and has fewer bins than the total need, whatever the limits. A ballot has at most one for each date.
- A short day that's refused because of other ballots names each of them, the oldest first. A replaced ballot's page says the same to everyone, and has no "Post a short day".
- Limits change only a short day's bins, and no total need, forecast or comparison. A grower sees their final bins against what they can fill, or "Not cutting" with a limit of 0. A run sheet keeps every grower, is short by only the bins that could be filled, and shows any limits and spare bins.
- Limits are listed from today on, as runs of days with the same limit and reason. Days that an officer has cleared are listed for their grower as "No limit", with the reason. An officer's reason also stays on a short day that has passed, for its grower.
- "Clear" is offered only for a run with a day that the person may change now, and its form begins with those days. That goes by the server's date, which an open page follows within a minute of midnight.
- An officer who has a need in a ballot can set their own limit either as a grower or as an officer.

### Forms
- An open form stays, with what was typed, when midnight passes or someone else changes the ballot without moving it to another stage. That's so even if what it's about has gone. Saving then works, or is refused with a reason.

### Email
- Every grower is emailed when a ballot starts. Those in it are emailed when their need is sent back, when voting opens or is extended, when it's decided or called off, and when a short day is posted, changed or removed.
- When a limit is set or cleared, each other grower whose bins change on a posted day gets one email, which names no grower and no number of bins. Its own grower gets one only if someone else changed their limit or its reason.
- Nobody is emailed about a ballot while they're disabled or have yet to accept their invitation, and they aren't sent what they missed.
- If mail is held up, later news replaces any on the same matter that's still waiting, so the last mail on each is the latest news. The matters are a ballot's progress, each short day, bins that limits have moved, and the grower's own limit.

### What earlier builds saved
- An upgrade withdraws no invitation, and emails nobody about bins that the changeover moves.
- Two people may still share a name. A send-back may have no wait, and then holds nothing up. A day may be posted in two of a grower's ballots, and can be changed or removed.
- An open ballot carries on even if someone with a need in it is disabled or an officer. Such an officer keeps their vote.

### Known limits
- Odd bins don't take turns, so they favour the same grower on every short day. In proportion, one more bin at the mill can also cost a grower one: needs of 6, 6 and 2 share ten bins as 4, 4, 2, and eleven as 5, 5, 1.
- The officer's review is the only check on overstating a need, which pays: in the page's example, a farm that says 120 in place of 60 gets 56 bins in place of 36 in proportion, and 60 in place of 30 with equal cuts. A limit removes the one drawback, since a farm that overstates can set a limit of what it really fills, and is then never sent a bin too many.
- One grower's lower limit can cost another a bin. In proportion, with needs of 90, 70, 70 and 20 and 150 bins, the first grower's limit of 51 gives 51, 43, 43 and 13, and a limit of 50 gives 50, 44, 44 and 12.
- A send-back loses its grower's turn for odd bins, even if they enter the same figure again.
- Totals and counts give something away. A grower's own outcomes, and the total as it grows, can show the sizes of other needs. With two growers the total gives away the other's, and the list of voters says whose it is. The number of votes cast shows who has voted when it's none, or all, of the others. A unanimous count gives away every vote, and if only two voted, each can work out the other's.
- A grower's own bins may show that somebody handed some back, and in a ballot of two that can give away the other's limit.
- A vote is protected only once its grower has a need in the ballot. An officer can disable someone before they enter one, or while theirs is sent back, and open voting without them after any wait.
- An officer can invite a grower who doesn't exist. The list of voters is the only check on that.
- Votes are saved under their growers' accounts, so whoever holds the server's disk can read them.
- Names that only look alike are accepted, such as those that differ by a space inside or a letter from another alphabet. So are two shortages with the same cause, which can't be told apart on a grower's cards or the officer's tabs.
- Mail is dropped once the relay has been down for three days.
- The changeover trusts the server's clock at the first start. It also changes that same day's run sheet, so upgrade on a day that isn't short.
