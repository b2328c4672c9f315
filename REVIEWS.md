# Reviews

## 2027-01-08, after "Set a new deadline for one customer"
**No bug was found.**

### What I tried
- **New deadlines:** the edges of the days and odd ways to type them, a double click, a repeated call, lost replies, eight requests at once, and one racing a consent and a decline. Also a shortened deadline, tabs left open past one, and the register's search and download.
- **Access and data:** a stranger and two customers on the lawyers' queries and on setting a deadline, and restarts after a kill. A log that was then cut short in its last write opened without that write.
- **Mail,** through a real SMTP relay: refusals at each stage, 14 full mailboxes among 20, odd summaries, and a start with no settings.
- **The draft:** about 10,000 random edits, renamings, Undos and publications, with overlapping names. None panicked, and the previews, the register and the fingerprints agreed. Also 48 odd pairs of a name and a text, 200 editions, and a draft too big to publish.
- **The page:** odd texts side by side, and a colleague's change or a new edition while a dialog is open.

### For the owner to decide
I saw each of these. The rules allow them, but they could hurt someone. The worst are first.

1. **A change can miss a clause with no warning.** Define "Child" and "Third Party", use each in one clause, and write "Children pay half" and "Third-party software may read your Photos" in two others. Change both definitions substantially. Customers are asked about the first two clauses only, and the publishing form warns of nothing, since each change reaches some clause. "Sub-contractors" for "Sub-Contractor", "Terms Of Use", "Notices by Post", and a word broken over two lines aren't recognized either. Should the form warn of near misses?
2. **A customer can be overdue months before the date that they were mailed.** Set 140 days for B on day 0, and publish an edition that asks B on day 1, whose notice gives day 140. Set 10 days on day 25. B is "Overdue" from day 35, and the only mail that says so is the reminder. The form doesn't warn the lawyer that it's shortening a deadline. This bears on the second question in NOTES.md.
3. **A customer can be overdue without having had any mail.** Disable B, publish with 30 days' notice, and enable B on day 24. B gets no notice and no reminder, and is "Overdue" on day 30. That also happens if the relay is down throughout. Only B's record shows it, and the register doesn't.
4. **One fault in the relay's settings can lose an edition's notices for good.** If it answers each recipient with `550 relay not permitted`, the notice is "Failed", and can't be sent again once that's mended. With `550 5.7.1 Relaying denied`, it waits.
5. **Two rules in NOTES.md disagree.** One says "An edition with only minor changes asks nothing and records nothing", but the program follows rule 1, as SPEC.md does. Change "Usage Data" substantially in edition 2. On day 35, A is "Overdue" and B has declined. Publish just a minor change, which adds "Personal Data" to "Disputes". Both are mailed, and become "To agree again" by day 65. I'd reword that line, and keep the behavior.
6. **A late notice can give a deadline that no longer holds.** With the relay down until day 31, set 30 days for B that day. B is then mailed that their deadline is day 30, though it's day 61. The ticket asks for that.
7. **A change doesn't follow a reference.** "You accept what [[Privacy]] allows" isn't shown when "Privacy" changes substantially, though "Privacy" is.
8. **Previewing can clear the publishing form.** Type a summary and 90 days, open a preview, and press "Back to publishing". The summary is empty and the period is 30 again, though a message quotes what was typed. The browser's Back keeps both.
9. **A draft can be too big to publish at half of the 2 MB.** About 1 MB of text, with a term in every six words, is refused with only "the request is too large". 0.8 MB was published.
