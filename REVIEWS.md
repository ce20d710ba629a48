# Reviews

## 2027-01-08, of e02f1d0
A second review, which looked where the one below didn't. I found one small bug, which needs a wrong clock. The bug below is still open, since no code has changed.

### What I tried
Old votes and the large board were saved by a scratch build, and then served by the committed one.
- **Saved data:** an upgrade from the first release (e2773ae) with titles that are now refused, going back to it, two servers on one folder, and each file cut short or missing. Nothing was lost, or else the server refused to start and said why.
- **Accounts:** withdrawn and disabled invitations, joining while invited, an old reset link, five settings of ADMIN_EMAIL, sign-ins idle for 209 and 211 days, and whether repeated tries show who has an account.
- **Other ways in:** the HTML that the server draws for a visitor or a customer, asking the live feed for a manager's queries, and a call from another origin.
- **At size:** 215,000 votes on 3,000 requests, with merging and deleting those that had 5,000 voters (at most 1.5 s), and 200 callers following the board. One night's 5,000 reminders, with deferred and dead addresses among them and a kill part way. Every good address got its email, and three came twice, as README.md allows.
- **In Chromium, on the built server:** typing on a slow network, drafts through Back and a reload, a session that ends and another person who signs in, Back after signing out, eight tabs, a held Enter, and markup and odd characters through rewording and commenting. I also searched in several languages.
- **Not tried:** `stet deploy docker` and the backups, whose tool isn't on this machine.

### Bug
**Ten minutes of a fast clock can stop a person's reminders for months.**
- **Input:** in a scene, Ann posts a request on day 0. On day 10 the server's clock jumps 150 days ahead, and ten minutes later it's put right. She never renews.
- **Right answer:** she's emailed while her vote is worth one or two points, as she is on days 121 and 152 with no jump. NOTES.md promises that at most once in thirty days, and its exceptions for a wrong clock are only about votes and the chart.
- **What it did:** she got one email during the jump, when her vote really had six points, and no other through day 184. Her vote ran out on day 180. With a jump of 125 days, her next email came on day 166.

### For the owner to decide
I saw each of these. The first is new, and the rest follow from rules in README.md or NOTES.md.
1. **A disabled admin's invitations still work.** One admin invited a second address as an admin, and was then disabled. That link still worked, and the new account disabled the first admin. People does list the invitation, but not who sent it.
2. **A merged request's wording can't be taken down by itself.** Bo's duplicate had "my API key is 123" in its details. After the merge every customer could still read it, and neither Bo nor an admin could delete it. The only way is to decline and delete the kept request, with all its votes.
3. **Undoing a plan can end a vote with no warning to its owner.** Ann's request was planned for 190 days and then reopened. Her vote went from six to zero. She got no email then or in the next 35 days, and the board's notice of fading votes didn't appear.
4. **A customer can post a request that looks like the team's.** One joined as "Admin" and posted "We are retiring CSV export". Its "Posted by Admin" is just like the real admin's, since only comments have the badge.
5. **A manager can't tell which account wrote something.** With two customers named Sam, nothing on a request's screen says which one to disable in People. A name can also be invisible (U+2800 or U+3164).
6. **A manager can give themselves more votes.** Pat invited pat+1, pat+2 and pat+3, and took Pat's own request to 24 points.
7. **A merge can show how an author voted.** Bo was his duplicate's only voter, and merging it left the kept request at 2 voters. So any customer who saw both could tell that he had voted for the kept one.

### Too small to count
- "Your votes" has no pages. For a manager who had entered 3,000 requests, it took about 11 s to open and 5 s to renew one, on a busy machine.
- Quotes and commas in a search are taken literally, so `"export to csv"` with its quotes doesn't find "Export to CSV".
- After "Let go" is pressed by keyboard in "Your votes", nothing has the focus.

## 2027-01-08, of d2843bb
I found one small bug. I found nothing wrong in a score, a freeze, a merge, a label or who may do what.

### What I tried
- **On the built server:** a visitor and a customer calling what they shouldn't, and a manager acting on an admin's invitation. Odd addresses, names, ids and searches. Two admins demoting each other at once, 200 times. Twelve votes racing two opposite merges, 60 times. 100 posts by one customer, sixteen at a time, and then a kill and a restart.
- **At size:** 20,000 requests with nearly the longest details, and 60,000 accounts. A search took 1.7 s, and every other read that I timed under 0.4 s.
- **On the page, in scenes and in Chromium:** a vote a minute either side of thirty days, and a freeze through a restart and its undoing. The longest and oddest text, bad addresses, double clicks and random steps. Lost, late and repeated calls. A decision, merge, deletion or demotion while a screen is open. The clock set forward and back, and six kinds of refusal by the mail relay.

### Bug
**A customer's title can turn the merge dialog's warning backwards.**
- **Input:** Ann posts "Export" followed by the invisible control U+202E (right-to-left override), and posts "Export to CSV". A manager opens the first, presses "Merge into another request" and picks the second.
- **Right answer:** the title is refused, or the dialog can still be read. NOTES.md says that a title has no control codes, and that the dialog names both requests and warns that a merge can't be undone.
- **What it did:** the title was accepted, and looks like plain "Export". In Chromium the heading reads `Merge “Export?”VSC ot tropxE“ otni ”`, and the warning ends `.enodnu eb t'nac`.

### For the owner to decide
I saw each of these. The first is new, and README.md or NOTES.md names the rest.
1. **A reminder that the relay refuses once isn't tried again for thirty days.** With 550 or 552 (often a full mailbox) for just one night, Ann got no email in the next 25 days. If that's her last reminder, her vote runs out with no further warning. It's only logged.
2. **Another spelling of an address gets another vote.** bo@bücher.example and bo@xn--bcher-kva.example both joined, though that's one domain. So did ann@example.com and ann@ｅxample.com, with a full-width "ｅ". If the relay delivers those to one mailbox, that's many accounts for each person.
3. **Disabling such an account doesn't take its votes away.** A score of 12 stayed 12, and nobody can remove them.
4. **A merge can bring back a vote that was let go.** Bo backed both requests, commented "I no longer need this" on the kept one and let go of it. After the merge that comment is labelled "Backs this · 5 points".
5. **A comment can land under wording that it wasn't written for.** Bo typed "Yes, we need this" under "Dark mode". Ann reworded that to "Raise prices", his screen followed, and the comment was saved.
6. **An author's vote can be read from the totals.** Any customer who sees "Posted by ann", "0 points" and "1 ever voted" on a new request knows that she let go.
7. **A wrong clock leaves a vote too strong.** One that was renewed while the clock was 200 days fast was still worth six 190 days after it was put right.
8. **Customers see no label on other people's comments,** though the ticket asks for one on each. That's the open question in NOTES.md.

### Too small to count
- On a phone, a long unbroken word runs out of the "Delete this comment?" dialog and the renewal's toast.
- With 21 open requests and the duplicate last, the merge dialog's second page says "No other open request was found."
- A title can have a tab. The tests allow that on purpose, but NOTES.md says "no control codes".
