# Notes

## Open questions
- **Should an upgrade withdraw the invitations of admins who were removed under an earlier build?** Today it doesn't, since nothing saved says who was demoted, or which invitations were waiting then. So after upgrading, look under People for invitations to be an officer or an admin that you don't expect.

## Rules that must always hold
A *ballot* is one decision, usually a season's. It collects needs, goes to a vote, is counted, and has its result recorded.

### Who may see and do what
- **A visitor** may read how the methods work, and sees no ballot. Nobody joins without an invitation.
- **A grower** enters their own need, sees their own outcomes, casts their own vote, and sets their own limits. Of other growers they see only totals, and the names of those who have a vote.
- **A traffic officer** invites growers, runs ballots, and enters shortages. They see each grower's need, outcomes and limits, and who has voted. They can't enter a need.
- **An admin** is a traffic officer who also gives out roles.
- When an admin who has accepted is disabled or demoted, every unaccepted invitation to be an officer or an admin is withdrawn in the same change, whoever sent it. None of those can be accepted afterwards.
- An invitation never takes the place of another farm's. An account's name can only be respelled, in its case or the spaces at either end.
- No grower is shown another's need, or whether or how they voted.
- No grower sets or is shown another's limit, or its reason.
- Nobody is shown how someone else voted, and nobody sees the count until voting has ended.

### Sharing bins
These hold of each sharing. A short day with limits can have several, and the one-bin rules and odd bins apply to each, and not to their sum.
- In a shortage, every method hands out exactly the bins that are available, in whole bins.
- Nobody gets more than they need, or less than zero.
- In proportion to need: everyone is less than one bin from their exact share.
- Equal bins: nobody who is left short is more than one bin behind anyone else.
- Equal cuts: nobody loses over one bin more than a grower who still gets some.

### Ballots
- Only an officer starts or changes a ballot or its shortages.
- Nobody but the grower sets their need or their vote. An officer can only send a need back, with a reason that its grower sees until they enter another, even after voting opens.
- A sent-back need holds up the opening until its grower enters another, or until the third day after it was sent back has ended. Each send-back starts a new wait.
- Voting can't open while anyone with a need in the ballot is disabled, an officer or an admin.
- From the opening until the result is recorded or the ballot is called off, no officer or admin can take a vote from anyone with a need in it. They can't be disabled, or made an officer or an admin.
- Once voting opens, no need and no shortage is added, changed or removed, by anyone.
- A ballot never skips a stage or goes back one, and one that's called off is never revived.
- Only a grower with a need in the ballot votes. They have one vote, which can be cast or changed only while voting is open, and is never removed.
- Voting isn't cut short: it's counted only after its last day, or once everyone has voted.
- The count is the number of votes that approve each method.
- The recorded method is one that no other beat, and that somebody approved. It's never changed.
- The officer breaks a tie by picking one of the tied methods, and has to give a reason, which everyone sees.
- A real shortage, a *short day*, is shared by the recorded method, the locked needs and that day's limits. Only an officer posts one, and a day that has passed is never changed.
- No new short day puts a grower on two run sheets for one date.
- A decided ballot is *replaced* once any ballot that was started after it, and has a grower in common with it, is decided. No new short day is posted in a replaced ballot, and replacing one changes nobody's bins on a day that's already posted.

### Limits
A *limit* is the most bins that a grower can fill each day, in one decided ballot. What they *can fill* is their limit, or else their locked need.
- A limit is a whole number from 0 to the locked need, and only a grower with a need has one.
- A grower sets their own from tomorrow on. An officer sets or clears anyone's from today on, with a reason that its grower sees.
- A later limit replaces earlier ones on just the days that it covers, whoever set them.
- A short day is first shared by the locked needs, and each grower hands back any bins above their limit. Those are shared by the same method among the growers who could fill more, in their order of entry. Each one's need in that sharing is their locked need less what they already have, whatever their limit.
- Any bins that take someone above their limit, and any that the sharing left over, are shared again in the same way, until no bin is left or nobody can fill more. The rest are spare.
- A limit only caps. With everyone else's limits the same, a grower gets the smaller of their own limit and what they'd get without one.
- Limits never cost a grower a bin of their share that they can fill. They get at least the smaller of their own limit and their share with no limits, and never more than their limit or need.
- A run sheet adds up to the day's bins, or to all that can be filled if that's less.
- Once a day has passed, nothing changes its limits or anyone's bins.
- So the sharing above holds from the *changeover*, the day on which a build that has it first opened the data. That's saved once, and never moves. On earlier days the handed-back bins are shared once, with what more each grower can fill as their need.

## Other rules
- An invitation is refused if anyone else has its name, ignoring case and spaces at either end. That includes officers, the disabled, and those who have yet to accept. Names that were already shared stay. Each admin that ADMIN_EMAIL adds is called Admin.
- An address whose invitation is unaccepted can be invited again under the same name, which sends a new link. Any other name is refused, even if the invitation has expired or is disabled. The refusal names who has the address, and says to use another or withdraw that invitation.
- Whoever disables or demotes an admin is shown the names of the invitations that were withdrawn, until they dismiss the message. Those people leave the list, and can be invited again. Demoting an admin who is already disabled withdraws them too, but disabling them again doesn't, and nor does any change to an admin who has yet to accept.
- A need is 1 to 2,000 bins. A ballot compares up to eight shortages, listed from the mildest.
- Growers see their outcomes as soon as they enter a need, marked as provisional until voting opens.
- Voting opens only with two or more needs, and a shortage that's below their total.
- While a need is awaited, the officer sees whose it is and until when, and its grower sees that day. A send-back that was made before there were waits holds nothing up.
- A grower with no need when voting opens has no vote, and no share on that ballot's short days. The officer is warned of that before opening. One who joins later has no share until a new ballot.
- In proportion, a bin that can't be split goes to the largest fraction, and then to the larger need. With equal bins the larger need gets it, and with equal cuts the larger need takes the odd cut. Between growers with the same need, whoever entered theirs first comes off better.
- Dates are Queensland's. The last day to vote is from tomorrow to 90 days ahead, and can only be moved later. Moving one that has passed reopens voting, unless the votes have been counted.
- While a ballot is being voted on, counted or decided, everyone who is signed in sees the names of those with a need in it. They're in alphabetical order, ignoring case and accents. At other stages there's no list.
- A vote that approves nothing still counts as having voted.
- If nobody approves anything, no method can be recorded. The officer calls the ballot off and starts another.
- An officer can call a ballot off, with a reason that everyone sees, until its count has a winner. Ballots are never deleted.
- Nobody is emailed about a ballot while they're disabled or have yet to accept their invitation, and they aren't sent what they missed.
- Every other grower is emailed when a ballot starts. Those in it are emailed when their need is sent back, when voting opens or is extended, when it's decided or called off, and when a short day is posted, changed or removed.
- When a limit is set or cleared, each other grower whose bins change on a posted day gets one email, which names no grower and no number of bins. Its own grower gets one if an officer changed their limit or its reason, and none for their own change.
- Nobody is emailed about the changeover, even if it moves their bins on a posted day.
- If mail is held up, later news of a ballot's progress, of one short day, of bins that limits have moved, or of the grower's own limit, replaces any on the same matter that's still waiting. So the last mail on each is the latest news.
- A short day is from today to 90 days ahead, and has fewer bins than the total need. A ballot has at most one for each date.
- A short day is refused if any of the ballot's growers is in another ballot that has one on that date, and the refusal names each such ballot. Ballots with no grower in common are separate lines, and may share a date. A day that was posted twice before this rule stays, and can be changed or removed.
- A replaced ballot's refusal of a short day names each ballot that replaces it, the oldest first. Its page says the same to everyone, and has no "Post a short day". Its posted days keep their dates from other run sheets, and can still be changed, removed and given limits.
- A limit runs from a first day to a last, both included, or has no last day. Neither is over 90 days ahead, and the days needn't be posted. Giving the locked need clears it. If an officer does that, its grower sees those days as "No limit", with the reason, until they've passed or are set again.
- Limits are listed from today on, as runs of days with the same limit and reason. An officer's reason also stays on a short day that has passed, for its grower.
- "Clear" is offered, to a grower or an officer, only for a limit's run with a day that they may change now, and its form begins with those days. That goes by the server's date, which an open page follows within a minute of midnight. A form that's already open keeps its days, and is refused if they can no longer be changed.
- A grower's short day shows their final bins against what they can fill, or "Not cutting" with a limit of 0. A run sheet keeps every grower, is short by only the bins that could be filled, and shows any limits and spare bins.
- Locked needs, the total need, forecasts, comparisons and the rules for posting a day all ignore limits.
- When a grower leaves after the result, the officer sets a limit of 0 with no last day. Disabling or enabling someone changes no limit.
- An officer who has a need in a ballot can set their own limit either as a grower or as an officer, and isn't emailed about it.
- An open form stays, with what was typed, when someone else changes the ballot without moving it to another stage. That's so even if the need, shortage or short day that it's about has gone. Saving then works, or is refused with a reason.
- A need stays in its ballot if its grower is disabled or promoted, and the officer sees who is holding up the opening in that way. Enabling someone, or making them a grower again, is always allowed.
- A ballot that opened before accounts were protected carries on, even if someone with a need in it is disabled or an officer. Such an officer keeps their vote.

### Known limits
- Odd bins don't take turns, so they favour the same grower on every short day. In proportion, one more bin at the mill can also cost a grower one: needs of 6, 6 and 2 share ten bins as 4, 4, 2, and eleven as 5, 5, 1.
- The officer's review is the only check on overstating a need, which pays: in the page's example, a farm that says 120 in place of 60 gets 56 bins in place of 36 in proportion, and 60 in place of 30 with equal cuts. A limit removes the one drawback, since a farm that overstates can set a limit of what it really fills, and is then never sent a bin too many.
- One grower's lower limit can cost another a bin. In proportion, with needs of 90, 70, 70 and 20 and 150 bins, the first grower's limit of 51 gives 51, 43, 43 and 13, and a limit of 50 gives 50, 44, 44 and 12.
- A send-back loses its grower's turn for odd bins, even if they enter the same figure again.
- Totals and counts give something away. A grower's own outcomes, and the total as it grows, can show the sizes of other needs. With two growers the total gives away the other's, and the list of voters says whose it is. The number of votes cast shows who has voted when it's none, or all, of the others. A unanimous count gives away every vote, and if only two voted, each can work out the other's.
- A grower's own bins may show that somebody handed some back, and in a ballot of two that can give away the other's limit.
- A vote is protected only once its grower has a need in the ballot. An officer can disable someone before they enter one, or while theirs is sent back, and open voting without them after any wait.
- An officer can invite a grower who doesn't exist. The list of voters is the only check on that.
- Votes are saved under their growers' accounts, so whoever holds the server's disk can read them.
- Names that only look alike are accepted, such as those that differ by a space inside or a letter from another alphabet. So are two shortages with the same cause, which can't be told apart on a grower's cards or the officer's tabs.
- Mail is dropped once the relay has been down for three days.
- The changeover trusts the server's clock at the first start. It also changes that same day's run sheet, with no email, so upgrade on a day that isn't short.
