# Votes That Fade

A feature request board whose ranking shows what people still want. A vote starts at six points, and loses one every thirty days until its owner renews it.

- **Customers** post, back and discuss requests, with up to 20 requests and 100 comments a day. They see which of their votes are fading, renew them or let them go, and get an email before one runs out.
- **The board** charts each request's present strength against everyone who ever voted for it. A request's own screen charts its past, and what follows if nobody renews.
- **Product managers** mark requests as planned, shipped or declined. Planning one freezes its score, and they're warned of what it will lose before they undo that. They also merge a duplicate into the request that's kept, which gets its voters. Beside each comment, they see whether its writer still backs the request. A customer only sees that on their own comments.

NOTES.md has all the rules, and the questions that the brief leaves open.

## Starting it

    ADMIN_EMAIL=you@example.com ADMIN_PASSWORD=choose-a-password stet run --watch

Then open http://127.0.0.1:8081. The two settings add an admin, who is also a product manager and appoints others on the People screen. Admins can demote or disable each other. Anyone else can join as a customer, with a mailed code that `stet run` prints. To allow only invitations, change share/joining.stet.

A mailbox can join once, so ann+1@example.com is refused if ann@example.com has an account. Only case and a "+" tag are ignored. No other alias is guessed at, so someone who also has a.nn@example.com or ann@example.org can join with each, and vote with each.

    stet prove --thorough
    stet test --thorough --scripts

The tests and `--watch` need Node 22.15 or later. Four tests need Chromium, unless you pass `--skip-without-chromium`.

## What's proved
The proofs trust Stet's own store, and its sign-in to say who is calling and what their role is. They cover the calls that return, and stop at the server's replies.

**Every change that the server's code can make** keeps these rules (src/rules.stet), and none may skip the proof:
- Except in a merge, nobody casts, renews or lets go of another person's vote, and a renewal is dated when it's saved.
- Only a product manager merges, in their own name, and only two different requests that are open and unmerged. Both keep their wording, author, date and decision.
- A merge gives everyone who had voted for either request one vote on the kept one. It's the most recently renewed that they hadn't let go, so at any later time it's worth just what the stronger of their two would have been. No other request's votes, history or frozen score change.
- A merged request takes no vote, comment, rewording or decision, and is only deleted along with a kept one that's declined.
- A vote only changes while its request is open, and is only removed along with its request.
- Each change to a vote is saved in that day's history, as the last that it has for that vote. No earlier day's is rewritten.
- Planning a request keeps the score that it had just then. Neither time nor any change moves that score while it's planned or shipped.
- Only a product manager decides on a request, and the decision has their name and the time that it was saved. Those stay if its note is rewritten, and the rewrite has its own.
- Only a planned request is shipped, and a shipped one can only go back to planned.
- Nobody posts or comments in another's name, changes or misdates a comment, or changes who posted a request or when.
- Each new request or comment is added to its writer's count for that UTC day. No count ever goes down, and a customer can't take theirs past 20 requests or 100 comments. What was posted before there were counts isn't in them.
- Only its author rewords a request, while it's open, nobody else has voted for it or has a comment on it, it shows no manager's note and nothing has been merged into it. Only they can delete it then, and otherwise only a manager can, once it or the request that it leads to is declined. Which notes count as blank is only tested.
- Each new title has passed the check that it's one visible line. Which characters that check refuses is only tested.
- Only its author or a manager deletes a comment, unless its request goes too.
- Nobody turns another's reminders on or off, and only a manager sets another's name.
- The times saved for a person's reminders are at least thirty days apart. That each is saved when its email is sent is only tested. If the server or the relay fails just as an email is handed over, it can arrive twice.
- Every request has its author's vote, and every vote, comment and row of history has its request.
- Every merged request leads to exactly one that's on the board.

The store also checks those at run time, before it saves a change. Only the last two are checked on the data that a new release starts with.

**For every input,** these hold too:
- A vote is worth six points less one for each full thirty days since its last renewal. It's never worth less than zero or more than six, even if the clock is set back.
- On the board and on its own screen, a request's score is the sum of all its votes and no others. They're valued at the moment that it was planned if it's planned or shipped, and otherwise now. "Everyone who ever voted" counts each of those people once. A merged request's screen is sent zeros.
- A manager who looks at a planned request is sent the score that reopening or declining it at that moment would give it. That the dialogs show it is only tested.
- The ranking has just the unmerged requests with one status, strongest first, and numbers them from 1. A tie goes to more voters, and then to the lower id. A page of the board that's sorted by strength keeps that order, and with no search, those pages go through the whole ranking twenty at a time. Which requests a search finds, the other two orders, and that a lower id is older, are only tested.
- "Your votes" is sent all of a person's votes for unmerged requests and nobody else's, each with its request's title, what it adds to the score, and when it next drops. Which merged requests a row names is only tested.
- Posting, backing, renewing, letting go and deciding are accepted just when they should be, and save the wording, vote or decision that was asked for. Backing or deciding on a request that has changed since it was seen is refused. A save can still fail, as on a full disk.
- A merge is accepted just when its two requests are different, open, unmerged and unchanged since they were seen. It goes in the direction that was asked for, and changes no comment and no daily count. The figures that its dialog gives beforehand are only tested.
- A comment is accepted just when its request isn't merged, the wording that's sent with it is the request's, and its writer is a manager or under the day's limit. That the page sends the wording that it shows is only tested.
- Only posting, backing, renewing and letting go call the function that saves a person's own vote, and each leaves the votes for every other request alone. Only merging calls the one that moves votes.
- Joining is refused if any other account that the library lists has the same mailbox, and adding a "+" tag to an address doesn't change its mailbox. That the list has disabled and invited accounts, that case is ignored, that other addresses can join, and that the mailed code is checked first, are only tested.
- A request's screen is sent at most fifty comments. Which ones is only tested.
- A comment's label has just the points that its writer's vote adds to the score at that moment, or says that they let go. There's none if they never voted for the request, or if it's merged. A manager is sent every label, and a customer only their own. The label's words, and that an open screen changes it along with the score, are only tested.
- Writing a comment changes no vote, and nor does reading one.
- The ranking, and a request's details and totals, are the same whoever its votes belong to (src/privacy.stet). For every other reply, including the chart over time, the rest of a board's page and the refusal of a change, that's only tested.

## What's only tested
Everything else: that other allowed changes go through, all that the screens show, working out the chart from the history, a manager's list of voters, search and suggestions, the words and order of refusals, the emails, accounts, and who may see what. The tests run the real page and server through months of simulated time, with stale screens, races, lost replies, mail outages and restarts. Two take about 1,700 generated steps, and after each compare the boards, votes, charts and comments' labels with a plain model of the rules.

Four tests change only whose the votes are, and find no difference in all that a customer or a visitor is sent. They have votes that are fresh, faded, renewed and let go, on requests of every status and through a merge, and voters who have commented. Totals are public, though, and so is who posted a request, so on a quiet one people can guess. A merge's totals also show how many voted for both. Nothing checks how long a reply takes.

The history goes by the server's dates. If its clock is set back, a change to a vote replaces what the history has for that vote on later days. Scores don't use the history.

## Reading the code
Start at share/fading.stet, which says what a vote is worth. src/state.stet has the saved data, src/rules.stet how it may change, and src/access.stet who may see and do what. src/score_spec.stet says what a score is, for the proofs. Most other files in src/ export what the screens in site/src/ call, and src/scenes/ tests those screens.

The page uses Stet's look, data table, pagination, combobox, tabs, dialogs, menus, toasts and tooltips. Stet has no part for charts, so those are drawn here. Two parts that might fit are left out:
- The ranking isn't a data table, since it's a chart whose rows share a scale, and has no columns to sort or choose.
- Similar requests aren't offered in a combobox, since they're links to read, and not values for the field.

The merge dialog has the combobox's list under a search field of its own, since the page would warn that text in the combobox's field hadn't been saved.

## Putting it online
Stet's pages are experimental.

For a hosting service, run `stet release --verify --target x86_64-linux-gnu` and then `stet deploy docker`, which adds a Dockerfile and out/backup. Ship everything in out/, and give it these settings. `stet doc DEPLOY BACKUPS` has the rest.
- HOST=0.0.0.0 serves other machines, and PORT is 8080 by default. HOSTS lists the names that people call it by, separated by commas, such as notes.example.com or a router's nas.lan or nas.fritz.box. The server refuses any other, apart from an address or a local name such as localhost.
- STET_BEHIND_PROXY=https says that a proxy in front of it handles TLS. With no proxy, as on a local network, set it to `none`. Passwords and cookies then travel unencrypted.
- DATA is the folder that it saves in, which has to be on a disk that lasts. After the first start, set DATA_THERE=1, so that it won't start empty if that disk is missing. Back it up with `out/backup --from FOLDER --to NEW_FOLDER`, and never with cp.
- ADMIN_EMAIL and ADMIN_PASSWORD add an admin. Use an address that's yours, since its mail can reset the password. If no admin can sign in, a new address adds another.
- SMTP is the mail relay's HOST:PORT, and SMTP_LOGIN is user:password@HOST if it needs a login. MAIL_FROM is the sender's address, and SITE_URL is where a mail's links lead.
