# Votes That Fade

A feature request board whose ranking shows what people still want. A vote starts at six points, and loses one every thirty days until its owner renews it.

- **Customers** post, back and discuss requests. They see which of their votes are fading, renew them or let them go, and get an email before one runs out.
- **The board** charts each request's present strength against everyone who ever voted for it. A request's own screen charts its past, and what follows if nobody renews.
- **Product managers** mark requests as planned, shipped or declined. Planning one freezes its score.

NOTES.md has all the rules, and the questions that the brief leaves open.

## Starting it

    ADMIN_EMAIL=you@example.com ADMIN_PASSWORD=choose-a-password stet run --watch

Then open http://127.0.0.1:8081. The two settings add an admin, who is also a product manager and appoints others on the People screen. Admins can demote or disable each other. Anyone else can join as a customer, with a mailed code that `stet run` prints. To allow only invitations, change share/joining.stet.

    stet prove --thorough
    stet test --thorough --scripts

The tests and `--watch` need Node 22.15 or later.

## What's proved
These hold for every change that the server's code can make (src/rules.stet), if Stet's own store works as it says:
- Nobody casts, renews or lets go of another person's vote, and a renewal is dated when it's saved.
- A vote only changes while its request is open, and is only removed along with its request.
- Only a product manager decides on a request. Its clock stops when it's planned, and stays there while it's planned or shipped.
- Nobody posts or comments in another's name, changes a comment, or turns another's reminders on or off.
- Only its author rewords a request, while it's open and has no second vote. Only they can delete it then, and otherwise only a manager can, once it's declined.
- Only its author or a manager deletes a comment, unless its request goes too.

These hold for every input to the functions that do the arithmetic:
- A vote is worth six points less one for each full thirty days since its last renewal. It's never worth less than zero or more than six, even if the clock is set back.
- A list of votes adds up to the sum of their points, and sorting requests puts the strongest first and loses none. Finding a request's votes, numbering the ranks and settling ties are only tested.
- Time passing doesn't change the score of a request that's planned or shipped.

## What's only tested
Everything else: that allowed changes go through, all that the screens and charts show, search, the emails, accounts, and who may see what. The tests run the real page and server through months of simulated time, with stale screens, races, lost replies and restarts.

One test compares all that a customer is sent when either of two others has voted, and finds no difference. Totals are public, though, and so is who posted a request, so on a quiet one people can guess. Nothing stops a person with two email addresses from voting twice.

## Reading the code
Start at share/fading.stet, which says what a vote is worth. src/state.stet has the saved data, src/rules.stet how it may change, and src/access.stet who may see and do what. The other files in src/ export what the screens in site/src/ call, and src/scenes/ tests those screens.

The page uses Stet's look, data table, pagination, tabs, dialogs, menus, toasts and tooltips. Stet has no part for charts, so those are drawn here. Two parts that might fit are left out:
- The ranking isn't a data table, since it's a chart whose rows share a scale, and has no columns to sort or choose.
- Similar requests aren't offered in a combobox, since they're links to read, and not values for the field.

## Putting it online
Stet's pages are experimental.

For a hosting service, run `stet release --verify --target x86_64-linux-gnu` and then `stet deploy docker`, which adds a Dockerfile and out/backup. Ship everything in out/, and give it these settings. `stet doc DEPLOY BACKUPS` has the rest.
- HOST=0.0.0.0 serves other machines, and PORT is 8080 by default. HOSTS lists the names that people call it by, separated by commas, such as notes.example.com or a router's nas.lan or nas.fritz.box. The server refuses any other, apart from an address or a local name such as localhost.
- STET_BEHIND_PROXY=https says that a proxy in front of it handles TLS. With no proxy, as on a local network, set it to `none`. Passwords and cookies then travel unencrypted.
- DATA is the folder that it saves in, which has to be on a disk that lasts. After the first start, set DATA_THERE=1, so that it won't start empty if that disk is missing. Back it up with `out/backup --from FOLDER --to NEW_FOLDER`, and never with cp.
- ADMIN_EMAIL and ADMIN_PASSWORD add an admin. Use an address that's yours, since its mail can reset the password. If no admin can sign in, a new address adds another.
- SMTP is the mail relay's HOST:PORT, and SMTP_LOGIN is user:password@HOST if it needs a login. MAIL_FROM is the sender's address, and SITE_URL is where a mail's links lead.
