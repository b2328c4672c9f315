# Reviews
The three bugs below have since been fixed, and so have cases 10 and 11. The owner has settled the other cases as the app answers them, and NOTES.md has those rules.

## 2027-01-08, after "Set a new deadline for one customer"
**No bug was found.**

### What I tried
- **New deadlines:** the edges of the days and odd ways to type them, a double click, a repeated call, lost replies, eight requests at once, and one racing a consent and a decline. Also a shortened deadline, tabs left open past one, and the register's search and download.
- **Access and data:** a stranger and two customers on the lawyers' queries and on setting a deadline, and restarts after a kill. A log that was then cut short in its last write opened without that write.
- **Mail,** through a real SMTP relay: refusals at each stage, 14 full mailboxes among 20, odd summaries, and a start with no settings.
- **The draft:** about 10,000 random edits, renamings, Undos and publications, with overlapping names. None panicked, and the previews, the register and the fingerprints agreed. Also 48 odd pairs of a name and a text, 200 editions, and a draft too big to publish.
- **The page:** odd texts side by side, and a colleague's change or a new edition while a dialog is open.

### For the owner to decide
I saw each of these. The rules allow them, but they could hurt someone. The worst are first.

1. **A change can miss a clause with no warning.** Define "Child" and "Third Party", use each in one clause, and write "Children pay half" and "Third-party software may read your Photos" in two others. Change both definitions substantially. Customers are asked about the first two clauses only, and the publishing form warns of nothing, since each change reaches some clause. "Sub-contractors" for "Sub-Contractor", "Terms Of Use", "Notices by Post", and a word broken over two lines aren't recognized either. Should the form warn of near misses?
2. **A customer can be overdue months before the date that they were mailed.** Set 140 days for B on day 0, and publish an edition that asks B on day 1, whose notice gives day 140. Set 10 days on day 25. B is "Overdue" from day 35, and the only mail that says so is the reminder. The form doesn't warn the lawyer that it's shortening a deadline. This bears on the second question in NOTES.md.
3. **A customer can be overdue without having had any mail.** Disable B, publish with 30 days' notice, and enable B on day 24. B gets no notice and no reminder, and is "Overdue" on day 30. That also happens if the relay is down throughout. Only B's record shows it, and the register doesn't.
4. **One fault in the relay's settings can lose an edition's notices for good.** If it answers each recipient with `550 relay not permitted`, the notice is "Failed", and can't be sent again once that's mended. With `550 5.7.1 Relaying denied`, it waits.
5. **Two rules in NOTES.md disagree.** One says "An edition with only minor changes asks nothing and records nothing", but the program follows rule 1, as SPEC.md does. Change "Usage Data" substantially in edition 2. On day 35, A is "Overdue" and B has declined. Publish just a minor change, which adds "Personal Data" to "Disputes". Both are mailed, and become "To agree again" by day 65. I'd reword that line, and keep the behavior.
6. **A late notice can give a deadline that no longer holds.** With the relay down until day 31, set 30 days for B that day. B is then mailed that their deadline is day 30, though it's day 61. The ticket asks for that.
7. **A change doesn't follow a reference.** "You accept what [[Privacy]] allows" isn't shown when "Privacy" changes substantially, though "Privacy" is.
8. **Previewing can clear the publishing form.** Type a summary and 90 days, open a preview, and press "Back to publishing". The summary is empty and the period is 30 again, though a message quotes what was typed. The browser's Back keeps both.
9. **A draft can be too big to publish at half of the 2 MB.** About 1 MB of text, with a term in every six words, is refused with only "the request is too large". 0.8 MB was published.

## 2027-01-08, a second look
**Three bugs were found.** I saw each in Chromium, against the built server. Each starts with the example's terms.

### Bugs, worst first
1. **A customer who comes back to their screen agrees to a newer edition than the one they read, with no warning.**
   - **Input:** A agrees to edition 1. Edition 2 changes "Usage Data" substantially, to "means your device and your browser." A reads their screen, and follows its link to "all the differences". While they're there, edition 3 changes it substantially again, to "means your device and your exact location." A presses Back, and then "I agree".
   - **Right answer:** that press records nothing, and A is told that the terms have changed, as happens if they stay on the screen. NOTES.md says "A customer can't agree to an edition that was replaced while they read it. Nothing is recorded, and they're shown the new one."
   - **What it did:** it recorded a consent to edition 3, which can never be removed. The page of differences still showed edition 2, and didn't say that it had been replaced. Back did draw edition 3, but with no message, and scrolled down past the definition, so "exact location" was never in view. The only signs were the edition's number and one more reason under each clause.
   - The first press also records edition 3 for a new customer who follows the link to "edition 2" and presses Back. So it does if A's session ends while they read, and they sign in again in the dialog.
2. **Two removed clauses that refer to each other can't be put back.**
   - **Input:** reword "Privacy" to "We use your Personal Data, and share it only as [[Sharing]] says.", and publish. Take that reference out, remove "Sharing", and remove "Privacy". On the publishing screen, press Undo on each.
   - **Right answer:** both come back as they were published, or the refusal gives a step that can be taken. NOTES.md says that a clause whose removal is undone goes back in its place, and only names renamings as blocking each other.
   - **What it did:** "Privacy" gives "This refers to “Sharing”. Put that back first.", and "Sharing" gives "This refers to “Privacy”. Put that back first." Adding a dummy clause called "Privacy" frees them, but nothing says so, and they then come back as clauses 6 and 7, not 4 and 5.
3. **Picking another clause for a reference leaves stray brackets in the terms.**
   - **Input:** edit "Sharing", select the word in `[[Privacy]]`, type "Lea", and pick "6. Leaving" from the list that opens.
   - **Right answer:** `[[Leaving]]`, which reads "clause 6". The lawyer typed no brackets.
   - **What it did:** it wrote `[[Leaving]]]]`. The editor's preview shows the extra pair, but nothing warns of it, and the edition was published with "only for the purposes in clause 6]]."

### What else I tried
- **The customer's screen:** 120 random drafts, published with mixed marks. About 3,800 side-by-side columns each had their edition's exact words and definitions. Also going offline as an edition comes, another account in the same browser, odd addresses, and each main screen's width on a phone.
- **The editor:** a reload, Back and Escape with unsaved typing, a colleague's renaming or cut and paste, and typing in 20,000 characters, which takes about 0.13 seconds a key.
- **Accounts:** invitations, used and withdrawn links, roles, disabling, and odd names and addresses, also in the register's download. A downloaded edition matches its fingerprint.
- **An upgrade** straight from the first release's build, with a draft half done. Its consents, fingerprints, marks and Undos survived.
- **A customer 199 editions behind.** Their screen takes about 7 seconds, and has 15,000 reasons. Forty such customers at once were all answered, and didn't hold up a write.

### For the owner to decide
I saw each of these too. The numbers go on from the last review's.

10. **A customer can be told "This wasn't there" of words that they accepted.** Remove "Fee" and "Disputes" as minor changes in edition 2, and bring them back, reworded, in edition 3. A customer on edition 1 is told that "Fee" "was first defined in edition 3", and sees neither old text. NOTES.md counts such a title as new, but rule 4 promises the text that they last accepted.
11. **A lawyer can publish a colleague's change without noticing it.** Open a preview from the publishing screen, have a colleague reword "Disputes" and mark it minor, press Back, and publish. The change is listed, but the press isn't stopped. This is like bug 1.
12. **A renaming misses a clause that a colleague is still typing.** Rename "Fee" to "Charge" while they write "We never refund a Fee." It's saved with no warning, and uses no term, so no later change to "Charge" reaches it.
13. **A renaming can rewrite words that weren't meant as the term.** From "Goods" to "Products", "Good Industry Practice" becomes "Product Industry Practice". It's listed as a change to mark. Typing "which earlier editions called the Fee" while renaming "Fee" saves "called the Charge".
14. **An explanation can be stale, unseen or lost.** "The Fee is now $9" stays when the definition is reworded to $90, though its mark goes. One for a substantial change to a clause isn't shown to a customer who also missed that clause's arrival. Undo on a text that only a renaming has changed leaves the change, and erases its explanation.
