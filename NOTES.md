# Notes

## Rules that must always hold
### Votes
- A vote is worth six points, less one for each full thirty days since its last renewal. It's never worth less than zero or more than six, however often it's renewed.
- Nobody has two votes for one request. Everyone who has voted for it counts once in "everyone who ever voted", even if they let go or come back.
- Only its owner casts, renews or lets go of a vote, and not even an admin can do it for them. They renew it by renewing or backing that request, and not by commenting or anything else. A renewal counts from the moment that the server saves it. A merge's moving of votes is the only exception.
- Votes can only change while their request is open. A merged request isn't open.
- Each change to a vote is in the history that its request's chart is drawn from, and no earlier change comes after it there.
- The vote label on a comment always agrees with what its writer's vote adds to the request's score.

### Requests and comments
- A request's score is the sum of its own votes, one of which is its author's.
- Planning a request freezes the score that it has just then, for as long as it's planned or shipped.
- Only a product manager can plan, ship, decline or reopen a request, and the decision is in their name. Rewriting its note changes neither that nor its date, and is in the rewriter's name.
- Only a planned request can be shipped, and a shipped one can only go back to planned.
- Nobody can post a request or a comment in another person's name, and a comment can't be changed.
- No customer posts more than 20 requests or 100 comments in a UTC day. Deleting or merging gives nothing back, whoever does it, and nor does a restart.
- A new title is one line, with at least one character that can be seen and no control code but a tab.
- The direction codes, U+202A to U+202E and U+2066 to U+2069, are never shown in a title or a name, on a screen or in an email. A new title that has one is refused. A name or an older title is shown and reworded without them, and a title that has nothing else is shown as "Untitled".
- Only its author can reword a request, and only while it's theirs alone: it's open, nobody else has voted for it or has a comment on it, it shows no manager's note with a character that can be seen, and no request that was merged into it is left. If several of those fail, the refusal names the first.
- A comment is refused if its writer's screen shows other wording than the request now has. A new status or note doesn't refuse it, and nor does a rewording that their screen has followed.

### Merging
- Only a product manager merges, and only two different open requests. A merge can't be undone.
- Everyone who ever voted for either request has one vote on the kept one: the most recently renewed that they hadn't let go, with its date, even if it has faded out. If they had let go of all of theirs, it's let go. So until they next act, it's worth just what the stronger of their two would have been.
- A merge never moves a frozen score or any third request's. The kept request keeps its wording, author, date, decision and comments, and its chart has the combined votes only from the day of the merge.
- Every merged request leads to exactly one that's on the board, which is the last one kept.
- Voting, commenting, rewording, deciding, merging and a customer's deleting are refused on a merged request, with "This request has been merged into another." That comes ahead of any other refusal about that request.

### Deleting
- A request can only be deleted by its author, while it's theirs alone, or by a product manager, once it's declined or merged. Its votes, history and comments go with it, and so do the merged requests that lead to it.
- Deleting a merged request, which a manager can whatever the kept one's status, changes no other request's score, voters, chart or comments. Those that had been merged into it still lead to the kept one, and no search, suggestion, list or row of "Your votes" has it any more.
- Only its author or a product manager can delete a comment, unless its request is deleted.

### Accounts
- Nobody gets a second account for one mailbox by joining, even if the first is disabled or only invited. Two addresses are one mailbox if they match, ignoring case, once everything from the first "+" up to the "@" is dropped. Only someone who has given the mailed code is told that a mailbox has an account.
- Nobody joins with, or is mailed a code to join at, an address that has a character outside ASCII after its "@". The refusal is the same whether or not it has an account.
- An invitation belongs to whoever last sent it or gave it a different role. Disabling or demoting them withdraws it for good unless it has been accepted, even if it has expired or been disabled. Withdrawing it frees its mailbox. One that an earlier release sent belongs to nobody until it's sent again or given a different role.

### Who sees and does what
- A **visitor** can join and sign in, and sees nothing of the board.
- A **customer** sees every request, with its author, its totals and its comments. They post, vote and comment. They see their own votes, and aren't shown whose the others are, even by a comment's label.
- A **product manager** also decides on requests, merges them, sees who backs each, and invites or disables customers.
- An **admin** is a product manager who also gives out roles.

## Other rules
### Votes and decisions
- A vote can be renewed even at full strength or at zero, and its thirty days then start again. There's no button that renews every vote, since each renewal is meant to be a decision.
- A vote that's let go is worth nothing until its owner backs the request again.
- A decision can have a note, which everyone sees. Only the latest decision is kept.
- Declining doesn't freeze a score. Voting closes, and the votes go on fading.
- Reopening or declining a planned request ends its freeze, and each vote is again worth what its last renewal makes it. The dialog says so. If the score would fall, it says from what to what, and that planning it again won't bring those points back.
- A request's chart over time goes by days in UTC. Once it's over 180 days old, its past is drawn from evenly spaced days. If a plan is undone, its past is drawn as though it had never frozen.

### Posting and commenting
- A title can have up to 100 characters, its details 4,000, a comment 2,000, a note 1,000 and a search 200.
- What was typed stays in a form that's refused.
- A refused post doesn't count toward the daily limit. Product managers have no limit, but what they've posted that day counts if they're then made a customer.
- A post or a merge that's sent again after a lost reply happens once, and is reported as done.
- Backing, deciding, merging and deleting are refused if the request has changed since it was seen. New votes don't count as a change, and a merge is a change to both requests. When a request is reworded, deleted or merged, an out-of-date screen or a bad title is checked last, since mending it wouldn't get past any other refusal.
- People can comment on a request whatever its status. Comments are shown fifty to a page, oldest first, and one is marked as the product team's if its writer was a manager when they wrote it.
- A comment's label is "Backs this · 4 points" while its writer's vote is worth something, "Vote faded out" if it's held and worth nothing, or "Let go". It comes after any "Product team" badge, and changes on an open screen when the score does.

### Merged requests
- A manager merges from the duplicate's screen, and searches the other open requests for the one to keep. The dialog names both, gives the kept one's score and voters before and after, and warns that it can't be undone.
- A merged request is in no tab or count. A search or a suggestion that matches its wording gives the kept request instead, once.
- A merged request's screen has its wording, author, comments and any note, who merged it and when, and a link to the kept request. It has no score, chart or voters, and only has a comment box for someone who was writing in it at the time. The confirmation for deleting it says that its wording and comments go for good, and that its votes stay with the kept one.
- A kept request's screen links to every request that was merged into it, directly or not, and the confirmation for deleting it says how many go too.
- "Your votes" and reminders list a kept request once. Its row in "Your votes" names each merged request that this person had voted for. A vote that a merge moved counts as having voted for the kept request, so if Ann voted for A, which went into B and then into C, her row names both A and B.

### Accounts and reminders
- A sign-in lasts for a year, or 210 days without a visit, so that it outlasts a vote.
- An invitation's link works for a week. An expired one stays on the People screen until it's withdrawn.
- At midnight UTC, anyone who has votes worth one or two points on open requests is emailed a list of them, at most once in thirty days. One that an outage holds up is sent when the relay is back, or at the next midnight. They can turn that off.
- Disabling an account stops its reminders until it's enabled. Its votes go on fading.

### A wrong clock
- Scores, charts and reminders all go by the dates that the server's clock gave. So a vote that was renewed while it ran fast stays at six until thirty days after the wrong date. Once it's set back, a change to a vote, or a merge that moves it, replaces that vote's history for later days. A reminder that's dated more than a day after the present holds back no other, which can bring an extra email. The day that a fast clock showed has no round of reminders when it really comes, so those go the next midnight.
