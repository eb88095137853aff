# Notes

## Open questions
- **What becomes of a grower who joins or leaves after the result?** Today, one who joins has no share on that ballot's short days. Their own page says so, but they aren't emailed about those days. One who leaves keeps their need, and every run sheet still sends them bins, with no mark that they're disabled. Either takes a new ballot to put right.

## Rules that must always hold
A *ballot* is one decision, usually a season's. It collects needs, goes to a vote, is counted, and has its result recorded.

### Who may see and do what
- **A visitor** may read how the methods work, and sees no ballot. Nobody joins without an invitation.
- **A grower** enters their own need, sees their own outcomes, and casts their own vote. Of other growers they see only totals, and the names of those who have a vote.
- **A traffic officer** invites growers, runs ballots, and enters shortages. They see each grower's need and outcomes, and who has voted. They can't enter a need.
- **An admin** is a traffic officer who also gives out roles.
- No grower is shown another's need, or whether or how they voted.
- Nobody is shown how someone else voted, and nobody sees the count until voting has ended.

### Sharing bins
- In a shortage, every method hands out exactly the bins that are available, in whole bins.
- Nobody gets more than they need, or less than zero.
- In proportion to need: everyone is less than one bin from their exact share.
- Equal bins: nobody who is left short is more than one bin behind anyone else.
- Equal cuts: nobody loses over one bin more than a grower who still gets some.

### Ballots
- Only an officer starts or changes a ballot or its shortages.
- Nobody but the grower sets their need or their vote. An officer can only send a need back, with a reason that its grower sees until they enter another, even after voting opens.
- A sent-back need holds up the opening until its grower enters another, or until the third day after it was sent back has ended. Each send-back starts a new wait.
- Voting can't open while anyone with a need in the ballot is disabled, an officer or an admin.
- From the opening until the result is recorded or the ballot is called off, no officer or admin can take a vote from anyone with a need in it. They can't be disabled, or made an officer or an admin.
- Once voting opens, no need and no shortage is added, changed or removed, by anyone.
- A ballot never skips a stage or goes back one, and one that's called off is never revived.
- Only a grower with a need in the ballot votes. They have one vote, which can be cast or changed only while voting is open, and is never removed.
- Voting isn't cut short: it's counted only after its last day, or once everyone has voted.
- The count is the number of votes that approve each method.
- The recorded method is one that no other beat, and that somebody approved. It's never changed.
- The officer breaks a tie by picking one of the tied methods, and has to give a reason, which everyone sees.
- A real shortage, a *short day*, is shared by the recorded method and the locked needs. Only an officer posts one, and a day that has passed is never changed.
- No new short day puts a grower on two run sheets for one date.

## Other rules
- An invitation is refused if anyone else has its name, ignoring case and spaces at either end. That includes officers, the disabled, and those who have yet to accept. An address can be invited again under its own name, and names that were already shared stay. Each admin that ADMIN_EMAIL adds is called Admin.
- A need is 1 to 2,000 bins. A ballot compares up to eight shortages, listed from the mildest.
- Growers see their outcomes as soon as they enter a need, marked as provisional until voting opens.
- Voting opens only with two or more needs, and a shortage that's below their total.
- While a need is awaited, the officer sees whose it is and until when, and its grower sees that day. A send-back that was made before there were waits holds nothing up.
- A grower with no need when voting opens has no vote, and no share on that ballot's short days. The officer is warned of that before opening.
- In proportion, a bin that can't be split goes to the largest fraction, and then to the larger need. With equal bins the larger need gets it, and with equal cuts the larger need takes the odd cut. Between growers with the same need, whoever entered theirs first comes off better.
- Dates are Queensland's. The last day to vote is from tomorrow to 90 days ahead, and can only be moved later. Moving one that has passed reopens voting, unless the votes have been counted.
- While a ballot is being voted on, counted or decided, everyone who is signed in sees the names of those with a need in it. They're in alphabetical order, ignoring case and accents. At other stages there's no list.
- A vote that approves nothing still counts as having voted.
- If nobody approves anything, no method can be recorded. The officer calls the ballot off and starts another.
- An officer can call a ballot off, with a reason that everyone sees, until its count has a winner. Ballots are never deleted.
- Nobody is emailed about a ballot while they're disabled or have yet to accept their invitation, and they aren't sent what they missed.
- Every other grower is emailed when a ballot starts. Those in it are emailed when their need is sent back, when voting opens or is extended, when it's decided or called off, and when a short day is posted, changed or removed.
- If mail is held up, later news of a ballot's progress, or of one short day, replaces any that's still waiting. So the last mail on each is the latest news.
- A short day is from today to 90 days ahead, and has fewer bins than the total need. A ballot has at most one for each date.
- A short day is refused if any of the ballot's growers is in another ballot that has one on that date, and the refusal names each such ballot. Ballots with no grower in common are separate lines, and may share a date. A day that was posted twice before this rule stays, and can be changed or removed.
- A need stays in its ballot if its grower is disabled or promoted, and the officer sees who is holding up the opening in that way. Enabling someone, or making them a grower again, is always allowed.
- A ballot that opened before accounts were protected carries on, even if someone with a need in it is disabled or an officer. Such an officer keeps their vote.

### Known limits
- Odd bins don't take turns, so they favour the same grower on every short day. In proportion, one more bin at the mill can also cost a grower one: needs of 6, 6 and 2 share ten bins as 4, 4, 2, and eleven as 5, 5, 1.
- The officer's review is the only check on overstating a need, which pays: in the page's example, a farm that says 120 in place of 60 gets 56 bins in place of 36 in proportion, and 60 in place of 30 with equal cuts.
- Totals and counts give something away. A grower's own outcomes, and the total as it grows, can show the sizes of other needs. With two growers the total gives away the other's, and the list of voters says whose it is. The number of votes cast shows who has voted when it's none, or all, of the others. A unanimous count gives away every vote, and if only two voted, each can work out the other's.
- A vote is protected only once its grower has a need in the ballot. An officer can disable someone before they enter one, or while theirs is sent back, and open voting without them after any wait.
- An officer can invite a grower who doesn't exist. The list of voters is the only check on that.
- Votes are saved under their growers' accounts, so whoever holds the server's disk can read them.
