# Notes

## Open questions
The brief doesn't settle these. Each says what the app does today.

- **Should a manager's note fix a request's wording, as a comment does?** It doesn't. If a request is reopened with a note, and has nobody else's vote or comment, its author can reword or delete it under that note.
- **Should a rewording stop a comment that's half written?** Not once the writer's screen has the new wording, which takes about a second, though they may not have noticed. The alternative is to stop their first press, as "Back this" does.

## Rules that must always hold
### Votes
- A vote is worth six points, less one for each full thirty days since its last renewal, and never less than zero.
- Renewing twice never makes a vote worth more than six. Nobody has two votes for one request.
- Nobody can cast, renew or let go of another person's vote. That includes an admin.
- A vote is only renewed when its owner renews or backs that request, and not by anything else that they do.
- A renewal counts from the moment that the server saves it. Nobody can choose its date.
- Votes can only change while their request is open.
- Nobody who has voted drops out of "everyone who ever voted". Someone who lets go counts there once, however often they come back.
- Each change to a vote is in the history that its request's chart is drawn from, and no earlier change comes after it there.

### Requests
- A request's score is the sum of its own votes, one of which is its author's.
- Planning a request freezes the score that it has just then, for as long as it's planned or shipped.
- Only a product manager can plan, ship, decline or reopen a request, and the decision is in their name. Rewriting its note changes neither that nor its date, and is in the rewriter's name.
- Only a planned request can be shipped, and a shipped one can only go back to planned.
- Nobody can post a request or a comment in another person's name.
- No customer posts more than 20 requests or 100 comments in a UTC day. Deleting gives nothing back, whoever does it, and nor does a restart.
- A title is one line, with no control codes and at least one character that can be seen.
- Only its author can reword a request, and only while it's open and nobody else has voted for it or has a comment on it. If several of those fail, the refusal names the first.
- A request can only be deleted by its author, while they could still reword it, or by a product manager, once it's declined. Its votes, history and comments go with it.
- A comment is refused if its writer's screen shows other wording than the request now has, and what they typed stays. A new status or note doesn't refuse it.
- A comment can't be changed. Only its author or a product manager can delete it, unless its request is deleted.

### Accounts
- Nobody gets a second account for one mailbox by joining, even if the first is disabled or only invited. Two addresses are one mailbox if they match, ignoring case, once everything from the first "+" up to the "@" is dropped.
- Only someone who has given the mailed code is told that a mailbox has an account.

### Who sees and does what
- A **visitor** can join and sign in, and sees nothing of the board.
- A **customer** sees every request, with its author, its totals and its comments. They post, vote and comment. They see their own votes, and aren't shown whose the others are.
- A **product manager** also decides on requests, sees who backs each, and invites or disables customers.
- An **admin** is a product manager who also gives out roles.

## Other rules
- Joining needs no invitation.
- A product manager may invite any address, and accounts that share a mailbox all work. Signing in and mail go by the whole address. Withdrawing an invitation frees its mailbox.
- Names needn't be unique, so only the "Product team" badge tells a manager's comment from that of a customer with the same name.
- Posting a request votes for it.
- A post that's over the daily limit is refused, and what was typed stays. A refused attempt doesn't count, and one that's sent again after a lost reply counts once. Backing, renewing, letting go and rewording are never limited.
- Product managers have no daily limit. What they've posted that day counts if they're then made a customer.
- Product managers may vote, with one vote for each request, like anyone else.
- A vote can be renewed at any time, even at full strength or at zero, and its thirty days then start again.
- There's no button that renews every vote, since each renewal is meant to be a decision.
- A vote can be let go, and is then worth nothing until its owner backs the request again.
- Votes aren't redated after a wrong clock. One that was renewed while the clock ran fast stays at six until thirty days after the wrong date.
- If the clock is set back, a change to a vote replaces its own history for later days.
- A sign-in lasts for a year, or 210 days without a visit, so that it outlasts a vote.
- A decision can have a note, which everyone sees. Only the latest decision is kept. One is refused if the request has changed since the manager saw it, though new votes don't count as a change.
- A plan can be undone, by reopening or declining the request. That ends the freeze, and each vote is again worth what its last renewal makes it. Planning it again freezes the new score.
- A planned request's Reopen and Decline dialogs say that this ends the freeze. If its score would fall, they say from what to what, and that planning it again won't bring those points back. No other dialog does.
- Declining doesn't freeze a score. Voting closes, and the votes go on fading.
- Requests are ranked among those with the same status. A tie goes to the one that more people ever voted for, and then to the older one.
- A search can have up to 200 characters.
- A request's chart over time goes by days in UTC. Once it's over 180 days old, its past is drawn from evenly spaced days. If a plan is undone, its past is drawn as though it had never frozen.
- People can comment on a request whatever its status. A comment that a manager wrote is marked as the product team's.
- Comments are shown fifty to a page, oldest first.
- At midnight UTC, anyone who has votes worth one or two points on open requests is emailed a list of them, at most once in thirty days. One that an outage holds up is sent when the relay is back, or at the next midnight. They can turn that off.
- Disabling an account stops its reminders. Its votes stay, and fade as usual.
