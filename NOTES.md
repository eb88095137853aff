# Notes

## Open questions
The brief leaves these open. Each has the answer that the app gives today.

- **Should an officer be able to stop a grower from voting?** They can. They may send a need back and open voting at once, or disable a grower until the last day has passed. The other growers see only lower totals. A waiting time, or a public note of each such step, would check that.
- **What about a grower who leaves during the season?** Their need stays, and every run sheet still sends them bins, with no mark that they're disabled. Freeing those bins takes a new ballot.
- **Can two ballots share out the same day's bins?** Yes. Every decided ballot takes short days for ever, even last season's, or one that a later ballot was meant to replace. Each run sheet then hands out all the bins that it's given, and a grower in both gets two shares. That suits separate lines. Otherwise a ballot needs a way to be retired.
- **May an officer have a stake?** A grower who is made an officer keeps their need and their vote. They can then see every need, extend the vote and break a tie.
- **Can two growers have the same name?** Yes, and a run sheet shows nothing else to tell them apart. A name can't be changed once its invitation is accepted.
- **What if methods tie for most approved?** The officer picks one of the tied methods, and has to give a reason, which everyone sees.
- **What if nobody approves anything?** No method can be recorded. The officer calls the ballot off and starts another.
- **Who gets a bin that can't be split?** In proportion, the largest fraction gets it, and then the larger need. With equal bins the larger need gets it, and with equal cuts the larger need takes the odd cut. Between growers with the same need, whoever entered theirs first comes off better. That's the same grower on every short day, since odd bins don't take turns. In proportion, one more bin at the mill can also cost a grower one: needs of 6, 6 and 2 share ten bins as 4, 4, 2, and eleven as 5, 5, 1.
- **What stops a grower from overstating a need?** Only the officer, who sees every need and can send one back before voting opens. It pays, too: in the page's example, a farm that says 120 in place of 60 gets 56 bins in place of 36 in proportion, and 60 in place of 30 with equal cuts.
- **What stops an officer from inviting growers who don't exist?** Nothing in the app. Each invited address can enter a need and vote, and growers see only how many are taking part.
- **What about a grower who enters no need in time?** They have no vote, and no share on that ballot's short days. The officer is warned before opening the vote. Their own page says so, but they aren't emailed about short days. Bringing them in takes a new ballot.
- **How secret are needs and votes?** No grower is shown another's need, and nobody is shown another's vote. But figures tell something. A grower's own outcomes, and the total as it grows, can show the sizes of other needs, though not whose they are. With two growers the total gives away the other's. A unanimous count gives away every vote, and if only two voted, each can work out the other's. Votes are saved under their growers' accounts, so whoever holds the server's disk can read them.

## Rules that must always hold
A *ballot* is one decision, usually a season's. It collects needs, goes to a vote, is counted, and has its result recorded.

### Who may see and do what
- **A visitor** may read how the methods work, and sees no ballot. Nobody joins without an invitation.
- **A grower** enters their own need, sees their own outcomes, and casts their own vote. Of other growers they see only totals.
- **A traffic officer** invites growers, runs ballots, and enters shortages. They see each grower's need and outcomes, and who has voted. They can't enter a need.
- **An admin** is a traffic officer who also gives out roles.
- Nobody is shown how someone else voted, and nobody sees the count until voting has ended.

### Sharing bins
- In a shortage, every method hands out exactly the bins that are available, in whole bins.
- Nobody gets more than they need, or less than zero.
- In proportion to need: everyone is less than one bin from their exact share.
- Equal bins: nobody who is left short is more than one bin behind anyone else.
- Equal cuts: nobody loses over one bin more than a grower who still gets some.

### Ballots
- Only an officer starts or changes a ballot or its shortages.
- Nobody but the grower sets their need or their vote. An officer can only send a need back, with a reason that its grower sees until they enter another, even after voting opens.
- Once voting opens, no need and no shortage is added, changed or removed, by anyone.
- A ballot never skips a stage or goes back one, and one that's called off is never revived.
- Only a grower with a need in the ballot votes. They have one vote, which can be cast or changed only while voting is open, and is never removed.
- Voting isn't cut short: it's counted only after its last day, or once everyone has voted.
- The count is the number of votes that approve each method.
- The recorded method is one that no other beat, and that somebody approved. It's never changed.
- A real shortage, a *short day*, is shared by the recorded method and the locked needs. Only an officer posts one, and a day that has passed is never changed.

## Other rules
- A need is 1 to 2,000 bins. A ballot compares up to eight shortages, listed from the mildest.
- Growers see their outcomes as soon as they enter a need, marked as provisional until voting opens.
- Voting opens only with two or more needs, and a shortage that's below their total.
- Dates are Queensland's. The last day to vote is from tomorrow to 90 days ahead, and can only be moved later. Moving one that has passed reopens voting, unless the votes have been counted.
- A vote that approves nothing still counts as having voted.
- An officer can call a ballot off, with a reason that everyone sees, until its count has a winner. Ballots are never deleted.
- Nobody is emailed about a ballot while they're disabled or have yet to accept their invitation, and they aren't sent what they missed.
- Every other grower is emailed when a ballot starts. Those in it are emailed when their need is sent back, when voting opens or is extended, when it's decided or called off, and when a short day is posted, changed or removed.
- If mail is held up, later news of a ballot's progress, or of one short day, replaces any that's still waiting. So the last mail on each is the latest news.
- A short day is from today to 90 days ahead, and has fewer bins than the total need. A ballot has at most one for each date.
- A need stays in its ballot if its grower is later disabled or made an officer, and one who is made an officer keeps that vote.
