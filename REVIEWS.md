# Reviews

## 2027-01-08, of d2843bb
I found one small bug. I found nothing wrong in a score, a freeze, a merge, a label or who may do what.

### What I tried
- **On the built server:** a visitor and a customer calling what they shouldn't, and a manager acting on an admin's invitation. Odd addresses, names, ids and searches. Two admins demoting each other at once, 200 times. Twelve votes racing two opposite merges, 60 times. 100 posts by one customer, sixteen at a time, and then a kill and a restart.
- **At size:** 20,000 requests with nearly the longest details, and 60,000 accounts. A search took 1.7 s, and every other read that I timed under 0.4 s.
- **On the page, in scenes and in Chromium:** a vote a minute either side of thirty days, and a freeze through a restart and its undoing. The longest and oddest text, bad addresses, double clicks and random steps. Lost, late and repeated calls. A decision, merge, deletion or demotion while a screen is open. The clock set forward and back, and six kinds of refusal by the mail relay.

### Bug
**A customer's title can turn the merge dialog's warning backwards.**
- **Input:** Ann posts "Export" followed by the invisible control U+202E (right-to-left override), and posts "Export to CSV". A manager opens the first, presses "Merge into another request" and picks the second.
- **Right answer:** the title is refused, or the dialog can still be read. NOTES.md says that a title has no control codes, and that the dialog names both requests and warns that a merge can't be undone.
- **What it did:** the title was accepted, and looks like plain "Export". In Chromium the heading reads `Merge “Export?”VSC ot tropxE“ otni ”`, and the warning ends `.enodnu eb t'nac`.

### For the owner to decide
I saw each of these. The first is new, and README.md or NOTES.md names the rest.
1. **A reminder that the relay refuses once isn't tried again for thirty days.** With 550 or 552 (often a full mailbox) for just one night, Ann got no email in the next 25 days. If that's her last reminder, her vote runs out with no further warning. It's only logged.
2. **Another spelling of an address gets another vote.** bo@bücher.example and bo@xn--bcher-kva.example both joined, though that's one domain. So did ann@example.com and ann@ｅxample.com, with a full-width "ｅ". If the relay delivers those to one mailbox, that's many accounts for each person.
3. **Disabling such an account doesn't take its votes away.** A score of 12 stayed 12, and nobody can remove them.
4. **A merge can bring back a vote that was let go.** Bo backed both requests, commented "I no longer need this" on the kept one and let go of it. After the merge that comment is labelled "Backs this · 5 points".
5. **A comment can land under wording that it wasn't written for.** Bo typed "Yes, we need this" under "Dark mode". Ann reworded that to "Raise prices", his screen followed, and the comment was saved.
6. **An author's vote can be read from the totals.** Any customer who sees "Posted by ann", "0 points" and "1 ever voted" on a new request knows that she let go.
7. **A wrong clock leaves a vote too strong.** One that was renewed while the clock was 200 days fast was still worth six 190 days after it was put right.
8. **Customers see no label on other people's comments,** though the ticket asks for one on each. That's the open question in NOTES.md.

### Too small to count
- On a phone, a long unbroken word runs out of the "Delete this comment?" dialog and the renewal's toast.
- With 21 open requests and the duplicate last, the merge dialog's second page says "No other open request was found."
- A title can have a tab. The tests allow that on purpose, but NOTES.md says "no control codes".
