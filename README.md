# Votes That Fade

Votes That Fade is a web app where customers ask for features and a product team decides which to build. Its ranking shows what people still want, because a vote starts at six points and loses one every thirty days until its owner renews it.

- **Customers** post, back and discuss requests, with up to 20 requests and 100 comments a day. They see which of their votes are fading, renew them or let them go, and get an email before one runs out.
- **The board** charts each request's present strength against everyone who ever voted for it. A request's own screen charts its past, and what follows if nobody renews.
- **Product managers** vote like anyone else, and mark requests as planned, shipped or declined. Planning one freezes its score, and they're warned of what it will lose before they undo that. They also merge a duplicate into the request that's kept, which gets its voters, and can then delete the duplicate. Beside each comment, they see whether its writer still backs the request. A customer only sees that on their own comments.
- **Admins** are product managers who also appoint others, on the People screen. They can demote or disable each other.

SPEC.md is the owner's brief, and NOTES.md has the rules in full.

## Trying it
You need Stet, and Node 22.15 or later. Run this in the project's folder. The two settings add an admin.

    ADMIN_EMAIL=you@example.com ADMIN_PASSWORD=choose-a-password stet run --watch

Once it prints "Open http://127.0.0.1:8081", follow these steps.

1. **Join.** Open that address and press "Create an account". Enter ann@example.com, the name Ann and the password another-password, and press "Join". No mail is sent, so the terminal prints the code under "Your code to join". Enter it, and press "Join" again.
2. **Post a request.** Press "New request", type "Dark mode" and press "Post request". Posting a request also votes for it, so it has **6 points**.
3. **Back it as the admin.** Choose "Sign out" from the menu under Ann's name, and sign in as you@example.com with choose-a-password. Press "Back this" beside Dark mode. It now has **12 points**, and 2 ever voted.
4. **Plan it.** Open Dark mode, press "Mark as planned" and then "Save decision". Its score is frozen at **12 points**. If it had stayed open and nobody renewed, it would have had 10 points after thirty days, and none after 180.

The board is saved in the folder data/, so to start again, stop the server and delete that. Anyone can join as a customer. To allow only invitations, change share/joining.stet.

These two commands check the proofs and run the tests. A few tests need Chromium, unless you pass `--skip-without-chromium`.

    stet prove --thorough
    stet test --thorough --scripts

## Known limits
- **Email.** Backers get no email when a request is decided or merged, even if undoing an old plan leaves their vote with nothing. A reminder that the relay refuses, as for a full mailbox, isn't tried again for thirty days.
- **Merging.** A duplicate can't be merged into a planned request without ending its freeze. A merge can bring back a vote that was let go, if its owner still held one for the other request.
- **Addresses in Chromium.** The invitation form refuses éva@example.com, though she can join by herself. An account saved as cy@bücher.example can't sign in there.
- **Extra votes.** Joining refuses ann+1@example.com if ann@example.com has an account, but it doesn't guess at other aliases, such as a.nn@example.com. Nor does it match an account at bücher.example with xn--bcher-kva.example. A manager can invite any address, even several of their own. Disabling an account doesn't take its votes away.
- **Names.** Two people can have the same name, and a name can be invisible, so a manager can't always tell which account wrote something. Only comments have the "Product team" badge, so a customer named Admin can post a request that looks like the team's.
- **Privacy.** Totals and authors are public, so on a quiet request people can work out how its author voted. A merge's totals also show how many voted for both requests.
- **Rewording.** If a request is reworded while someone is typing a comment and their screen follows, the comment is saved under the new wording.
- **A wrong clock.** A vote that was renewed while the server's clock ran fast stays too strong after it's put right.
- **Search.** Quotes and commas are taken literally, so `"export to csv"` with its quotes doesn't find Export to CSV.
- **Screens.** "Your votes" has no pages, so it's slow with thousands of votes, and nothing has the keyboard's focus there after "Let go". On a phone, a very long word runs out of a toast or the "Delete this comment?" dialog. The merge dialog's last page says that no other request was found if the duplicate is alone on it.

## What's proved
Stet's prover has checked the server's main rules for every possible input. A vote's points and a request's score are worked out as the brief says, and planning a request freezes its score. Nobody can change another person's vote, except that a merge moves votes, and a merge loses no voter and counts nobody twice. Only a product manager can decide on a request or merge it. The screens, the emails, search and signing in are only tested. The rest of this part gives the exact promises, and you can skip it until you change the code.

The proofs are about what the server saves and sends, in calls that finish. They trust Stet's own store, and its sign-in to say who is calling and what their role is. The page is only tested, both in what it shows and in telling the server which version of a request someone saw.

### Every change to the saved data keeps these rules
They're in src/rules.stet and src/rules/, and no change may skip their proof.

**Votes**
- Except in a merge, nobody casts, renews or lets go of another person's vote, and a renewal is dated when it's saved.
- A vote only changes while its request is open, and is only removed along with its request.
- Each change to a vote is saved in the chart's history, under that day, as the vote's latest entry. Earlier days aren't rewritten.

**Decisions**
- Only a product manager decides on a request, and the decision has their name and the time. Rewriting its note keeps both, and records who rewrote it and when.
- Planning a request freezes the score that it has just then. Nothing moves that score while it's planned or shipped.
- Only a planned request is shipped, and a shipped one can only go back to planned.

**Merging**
- Only a product manager merges, in their own name, and only two different requests that are open and unmerged. Both keep their wording, author, date and decision.
- Everyone who had voted for either request gets one vote on the kept one. Until they next act, it's worth just what the stronger of their two would have been. No other request's votes, history or frozen score change.
- A merged request takes no vote, comment, rewording or decision. Only a manager deletes it, and that changes no request that stays, nor its votes, history or comments.

**Requests and comments**
- Nobody posts or comments in another's name or with a false date. A request's author and date never change, and nor does a comment.
- Only its author rewords a request, and only while it's theirs alone: it's open, nobody else has voted for it or has a comment on it, it shows no manager's note, and nothing has been merged into it. Which notes count as blank is only tested.
- A request is only deleted by its author, while it's theirs alone, or by a manager, once it's declined or merged. A kept request takes those that lead to it.
- Only its author or a manager deletes a comment, unless its request goes too.
- Each new request or comment counts toward its writer's limit for that UTC day. No count ever goes down, and a customer can't take theirs past 20 requests or 100 comments. That nothing else uses up their limit is only tested.
- Each new title has passed the check that it's one visible line. That check refuses the direction codes, U+202A to U+202E and U+2066 to U+2069. Which other characters it refuses is only tested.

**Accounts**
- Nobody turns another's reminders on or off, and only a manager sets another's name.
- Only a manager is saved as being behind an invitation, and only by their own doing. Nothing but the People screen's calls disables or demotes anyone. That those withdraw the person's invitations is only tested.
- The dates saved for a person's reminders are at least thirty days apart, unless the one that's replaced is more than a day after the present, as a fast clock leaves it. The spacing of the emails themselves is only tested, and one can arrive twice if the server or the relay fails just as it's handed over.

**The data as a whole**
- Every request has its author's vote, and no vote, comment or history outlives its request.
- Every merged request leads to exactly one that's on the board.

The store also checks each change before it saves it, against all but the claims in src/rules/harms.stet, which are only proved. When a new release starts, it checks only the last two on the data that it finds.

### These hold for every input
**Scores**
- A vote is worth six points less one for each full thirty days since its last renewal. It's never worth less than zero or more than six, even if the clock is set back.
- On the board and on its own screen, a request's score is the sum of all its votes and no others. They're valued now or, if it's planned or shipped, at the moment that it was planned. "Everyone who ever voted" counts each voter once. A merged request has zero for both.
- A manager who looks at a planned request is told the score that reopening or declining it would give it just then.
- Each status has its own ranking, of all its unmerged requests, strongest first. A tie goes to the one with more voters, and then to the lower id, which is only tested to be the older. Sorted by strength, the board's pages keep that order, and with no search they cover the whole ranking. Search, the other two orders and the rank "by headcount" are only tested.
- "Your votes" has all of a person's votes for unmerged requests, and nobody else's. Each has its request's title, what it adds to the score, and when it next drops. Which merged requests a row names is only tested.
- A comment's label has just the points that its writer's vote adds to the score, or says that they let go. There's none if they never voted for the request, or if it's merged.

**What's accepted**

Each of these is accepted when it meets the conditions here, and refused otherwise. Text also has to fit its length limit, and a save can still fail, as on a full disk.
- A new request needs a title that passes the check, and a writer who is a manager or under the day's limit. It's saved as it was sent, with its author's vote.
- Backing, renewing and letting go need an open, unmerged request. Backing also needs it to be unchanged since it was seen, renewing needs a vote that hasn't been let go, and letting go needs a vote. Each saves the vote that was asked for.
- A manager's decision needs an unmerged request that's unchanged since it was seen, and a status that it may go to. It's saved with that status and note.
- A manager's merge needs two different requests that are open, unmerged and unchanged since they were seen. It keeps the one that was chosen, and changes no comment or daily count. The figures that its dialog gives beforehand are only tested.
- Deleting a merged request needs a manager, and a request that's unchanged since it was seen. It removes that request and no other.
- A comment needs an unmerged request that is still shown with the wording that its writer saw, and a writer who is a manager or under the day's limit. That it's then saved as it was typed is only tested.

**No vote changes by accident**
- Posting, backing, renewing and letting go leave the votes for every other request alone. Writing or reading a comment changes no vote.
- Nothing but those four and a merge uses the code that saves a vote. The proof doesn't forbid new code that changes the caller's own vote in another way.

**Who voted stays private**
- The ranking, and a request's details and totals, are the same whoever its votes belong to (src/privacy.stet).
- A manager is sent every comment's label, and a customer only their own.
- That nothing else gives a voter away is only tested. That includes the chart over time, the rest of the board's page and the refusal of a change.

**Other**
- Joining is refused if another account has the same mailbox, and a "+" tag doesn't make a new mailbox. It's only tested that disabled and invited accounts count, that case is ignored, that other addresses can join, and that the mailed code is checked first.
- No code to join is asked for or accepted for an address that has a character outside ASCII after its "@".
- A person's last reminder only holds back the next if it's dated in the past thirty days or the coming day. That the next is then sent is only tested.
- The titles on the board and the main title of each row in "Your votes" have no direction code, and are as they were saved if that had none. That no other title or name is sent with one is only tested.
- A request's screen is sent at most fifty comments. Which ones is only tested.

## What's only tested
Everything else is only tested. That includes whether other allowed changes go through, all that the screens show, working out the chart from the history, a manager's list of voters, search and suggestions, the words and order of refusals, the emails, accounts, and who may see what. The tests run the real page and server through months of simulated time, with stale screens, races, lost replies, mail outages and restarts. Two take about 1,800 generated steps, and after each compare the boards, votes, charts and comments' labels with a plain model of the rules. Another does the same for invitations, roles and disabling.

Four tests change only whose the votes are, and find no difference in all that a customer or a visitor is sent. They have votes that are fresh, faded, renewed and let go, on requests of every status and through a merge, and voters who have commented. Nothing checks how long a reply takes.

## Reading the code
The server is in src/, the page is in site/src/, and what both use is in share/.

- Start at share/fading.stet, which says what a vote is worth, and share/phase.stet, which says what "open" and "merged" mean.
- src/state.stet has the saved types. The files in src/state/ read and change them, one job to a file. There, by_phase.stet says which votes count, and lookups.stet says which title to use.
- src/access.stet says who may see and do what.
- src/rules.stet checks every change, with a file in src/rules/ for each subject. src/rules/harms.stet and src/score_spec.stet never run, and are there for the proofs.
- Most other files in src/ export what the screens call, as votes.stet and merges.stet do.
- The tests are beside the code and in src/scenes/, and the helpers that they share are in src/helpers/.

The page uses Stet's look, data table, pagination, combobox, tabs, dialogs, menus, toasts and tooltips. Stet has no part for charts, so those are drawn here. Two parts that might fit are left out:
- The ranking isn't a data table, since it's a chart whose rows share a scale, and has no columns to sort or choose.
- Similar requests aren't offered in a combobox, since they're links to read, and not values for the field.

The merge dialog has the combobox's list under a search field of its own, since the page would warn that text in the combobox's field hadn't been saved.

## Putting it online
Stet's pages are experimental.

For a hosting service, run `stet release --verify --target x86_64-linux-gnu` and then `stet deploy docker`, which adds a Dockerfile and out/backup. Ship everything in out/, and give it these settings. `stet doc DEPLOY BACKUPS` has the rest.
- HOST=0.0.0.0 serves other machines, and PORT is 8080 by default. HOSTS lists the names that people call it by, separated by commas, such as notes.example.com or a router's nas.lan or nas.fritz.box. The server refuses any other, apart from an address or a local name such as localhost.
- STET_BEHIND_PROXY=https says that a proxy in front of it handles TLS. With no proxy, as on a local network, set it to `none`. Passwords and cookies then travel unencrypted.
- DATA is the folder that it saves in, which has to be on a disk that lasts. After the first start, set DATA_THERE=1, so that it won't start empty if that disk is missing. Back it up with `out/backup --from FOLDER --to NEW_FOLDER`, and never with cp. What's deleted from the board can stay in that folder's files, and in backups.
- ADMIN_EMAIL and ADMIN_PASSWORD add an admin. Use an address that's yours, since its mail can reset the password. If no admin can sign in, a new address adds another.
- SMTP is the mail relay's HOST:PORT, and SMTP_LOGIN is user:password@HOST if it needs a login. MAIL_FROM is the sender's address, and SITE_URL is where a mail's links lead.
