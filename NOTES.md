# Notes

## Open questions
There are none.

## Rules that must always hold
### Votes
- A vote is worth six points, less one for each full thirty days since its last renewal, and never less than zero.
- Renewing twice never makes a vote worth more than six. Nobody has two votes for one request.
- Nobody can cast, renew or let go of another person's vote. That includes an admin. A merge's moving of votes is the only exception to this rule and the next two.
- A vote is only renewed when its owner renews or backs that request, and not by anything else that they do.
- A renewal counts from the moment that the server saves it. Nobody can choose its date.
- Votes can only change while their request is open and unmerged.
- Nobody who has voted drops out of "everyone who ever voted". Someone who lets go counts there once, however often they come back.
- Each change to a vote is in the history that its request's chart is drawn from, and no earlier change comes after it there.
- The vote label on a comment always agrees with what its writer's vote adds to the request's score.
- Writing or reading a comment changes no vote.

### Requests
- A request's score is the sum of its own votes, one of which is its author's.
- Planning a request freezes the score that it has just then, for as long as it's planned or shipped.
- Only a product manager can plan, ship, decline or reopen a request, and the decision is in their name. Rewriting its note changes neither that nor its date, and is in the rewriter's name.
- Only a planned request can be shipped, and a shipped one can only go back to planned.
- Nobody can post a request or a comment in another person's name.
- No customer posts more than 20 requests or 100 comments in a UTC day. Deleting gives nothing back, whoever does it, and nor does a restart.
- A new title is one line, with at least one character that can be seen and no control codes but a tab. The direction codes U+202A to U+202E and U+2066 to U+2069 count as control codes.
- No name or title is shown with a direction code, on a screen or in an email.
- Only its author can reword a request, and only while it's open, nobody else has voted for it or has a comment on it, it shows no manager's note that isn't blank, and no request has been merged into it. If several of those fail, the refusal names the first.
- A request can only be deleted by its author, while they could still reword it, or by a product manager, once it's declined or merged. Its votes, history and comments go with it. Deleting a kept request also deletes those that lead to it.
- A comment is refused if its writer's screen shows other wording than the request now has, and what they typed stays. A new status or note doesn't refuse it, and nor does a rewording that their screen has followed.
- A comment can't be changed. Only its author or a product manager can delete it, unless its request is deleted.

### Merging
- Only a product manager merges, and only two different requests that are both open and unmerged, and haven't changed since the manager saw them. New votes don't count as a change. A merge is a change to both, and can't be undone.
- A merge loses no voter and counts nobody twice. Everyone who ever voted for either request has one vote on the kept one: the most recently renewed that they hadn't let go, with its date, even if it has faded out. If they had let go of all of theirs, it's let go.
- So from then until they next act, each person's vote is worth just what the stronger of their two would have been.
- A merge never moves a frozen score or any third request's, and doesn't touch anyone's daily limit.
- The kept request keeps its wording, author, date, decision and comments. Its chart is unchanged before the day of the merge, and has the combined votes from then on.
- Every merged request leads to exactly one that's on the board, which is the last one kept.
- Only a product manager deletes a merged request, which they can whatever the kept one's status. That changes no other request's score, voters, chart or comments, and those that had been merged into it still lead to the kept one.
- Voting, commenting, rewording, deciding, merging and a customer's deleting are refused on a merged request, with "This request has been merged into another." That comes ahead of any other refusal about that request, and what was typed stays. Its comments can be deleted like any others.

### Accounts
- Nobody gets a second account for one mailbox by joining, even if the first is disabled or only invited. Two addresses are one mailbox if they match, ignoring case, once everything from the first "+" up to the "@" is dropped.
- Nobody joins with, or is mailed a code to join at, an address that has a character outside ASCII after its "@". The refusal is the same whether or not it has an account, and what was typed stays.
- Only someone who has given the mailed code is told that a mailbox has an account.
- An invitation can't be accepted once the person behind it has been disabled or given a lower role. That's whoever last sent it or changed its role. One that an earlier release sent has nobody behind it until then, and just expires.

### Who sees and does what
- A **visitor** can join and sign in, and sees nothing of the board.
- A **customer** sees every request, with its author, its totals and its comments. They post, vote and comment. They see their own votes, and aren't shown whose the others are, even by a comment's label.
- A **product manager** also decides on requests, merges them, sees who backs each, and invites or disables customers.
- An **admin** is a product manager who also gives out roles.

## Other rules
- Joining needs no invitation.
- A product manager may invite any address, and accounts that share a mailbox all work. Signing in and mail go by the whole address. Withdrawing an invitation frees its mailbox.
- Disabling or demoting someone withdraws each of their invitations that hasn't been accepted, even one that has expired or been disabled. Enabling or promoting them doesn't bring it back. Giving an invitation the role that it already has doesn't change whose it is.
- Names needn't be unique, so only the "Product team" badge tells a manager's comment from that of a customer with the same name.
- Posting a request votes for it.
- A post that's over the daily limit is refused, and what was typed stays. A refused attempt doesn't count, and one that's sent again after a lost reply counts once. Backing, renewing, letting go and rewording are never limited.
- Product managers have no daily limit. What they've posted that day counts if they're then made a customer.
- Product managers may vote, with one vote for each request, like anyone else.
- A vote can be renewed at any time, even at full strength or at zero, and its thirty days then start again.
- There's no button that renews every vote, since each renewal is meant to be a decision.
- A vote can be let go, and is then worth nothing until its owner backs the request again.
- Votes aren't redated after a wrong clock. One that was renewed while the clock ran fast stays at six until thirty days after the wrong date.
- If the clock is set back, a change to a vote replaces its own history for later days. So does a merge, for each vote that it brings to the kept request.
- A sign-in lasts for a year, or 210 days without a visit, so that it outlasts a vote.
- A decision can have a note, which everyone sees. Only the latest decision is kept. One is refused if the request has changed since the manager saw it, though new votes don't count as a change.
- A plan can be undone, by reopening or declining the request. That ends the freeze, and each vote is again worth what its last renewal makes it. Planning it again freezes the new score.
- A planned request's Reopen and Decline dialogs say that this ends the freeze. If its score would fall, they say from what to what, and that planning it again won't bring those points back. No other dialog does.
- Declining doesn't freeze a score. Voting closes, and the votes go on fading.
- Requests are ranked among those with the same status. A tie goes to the one that more people ever voted for, and then to the older one.
- A name that has direction codes is accepted. A saved title that has nothing else is shown as "Untitled". Rewording starts from the title as it's shown.
- A note is blank if it has no character that can be seen.
- When a request is reworded, deleted or merged, an out-of-date screen or a bad title is checked last, since mending it wouldn't get past any other refusal.
- A manager merges from the duplicate's screen, and searches the other open requests for the one to keep. The dialog names both, gives the kept one's score and voters before and after, and warns that it can't be undone. One that's sent again after a lost reply happens once, and is reported as done.
- A merged request is in no tab or count. A search or a suggestion that matches its wording gives the kept request instead, once.
- A merged request's screen has its wording, author, comments and any note, who merged it and when, and a link to the kept request. It has no score, chart or voters, and only has a comment box for someone who was writing in it at the time.
- The confirmation for deleting a merged request says that its wording and comments go for good, and that its votes stay with the kept one. Once it's deleted, no search, suggestion, list or row of "Your votes" has it, and it no longer stops the kept one's author from rewording or deleting that.
- A kept request's screen links to every request that was merged into it, directly or not, and the confirmation for deleting it says how many go too.
- "Your votes" and reminders list a kept request once. Its row in "Your votes" names each merged request that this person had voted for. A vote that a merge moved counts as having voted for the kept request, so if Ann voted for A, which went into B and then into C, her row names both A and B.
- A search can have up to 200 characters.
- A request's chart over time goes by days in UTC. Once it's over 180 days old, its past is drawn from evenly spaced days. If a plan is undone, its past is drawn as though it had never frozen.
- People can comment on a request whatever its status. A comment that a manager wrote is marked as the product team's.
- Comments are shown fifty to a page, oldest first.
- A comment's label gives its writer's vote for that request as it stands now: "Backs this · 4 points" while it's worth something, "Vote faded out" if it's held and worth nothing, or "Let go". There's none if they never voted for it, or under a merged request. A product manager sees every label, and a customer only those on their own comments. It comes after any "Product team" badge, and changes on an open screen when the score does.
- At midnight UTC, anyone who has votes worth one or two points on open requests is emailed a list of them, at most once in thirty days. One that an outage holds up is sent when the relay is back, or at the next midnight. They can turn that off.
- A reminder that's dated more than a day after the present holds back no other, so a wrong clock can bring an extra email. The day that a fast clock showed has no round of its own when it really comes, so its reminders go the next midnight.
- Disabling an account stops its reminders. Its votes stay, and fade as usual.
