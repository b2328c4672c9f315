# Notes
There are no open questions about the spec.

## Rules that always hold

### Who may see and do what
- **Anyone,** signed in or not, can read every published edition, and can join as a customer.
- **A customer** sees what they have to accept, agrees or declines, and reads their own record. They never see the draft, or anything about another customer.
- **A lawyer** edits the one draft that all lawyers share, marks its changes and publishes it. They read every customer's record, set new deadlines, and invite or disable customers. They can't agree or decline for anyone.
- **An admin** is a lawyer who also gives out roles.

### Consent
1. If a definition has changed substantially since I last agreed, I'm asked again about every clause that mentions it in any form that's recognized, directly or through other definitions, also where its name overlaps another, and however many editions I've missed.
2. I'm asked about every clause that's new to me, or that has itself changed substantially.
3. I'm asked about nothing else. Renumbering alone never asks for my consent.
4. Each clause that I'm asked about again comes with its reason, beside the text that I last accepted. I'm never told that a title I accepted wasn't there.
5. My consent is recorded only when I give it, and only for the edition that I was shown. If the edition that I'm reading is replaced, my press records nothing until I've been told.
6. My consent is never altered or removed.

### Editions and the draft
7. A published edition never changes, and stays readable. Recognizing more terms in it leaves its text, its marks and its fingerprint as they were.
8. Nothing is published until each change has been marked substantial or minor, as it's worded now.
9. What's published is the draft that the lawyer was looking at.
10. A reference to a clause always leads to that clause, whatever its number has become.
11. Recognizing a term never alters the words, or the characters that were typed.
12. An edition's mentions are just those that its words have.
13. The text that a consent's fingerprint names is the text of the document that the customer read.
14. A text that a renaming or its Undo rewrites still uses that term, unless it's getting its published words back.

### Deadlines, mail and declining
An edition **asks** a customer who has agreed before if it makes a clause due for them that wasn't, or has a substantial change that touches or reaches a clause that's due for them once it's published.

15. I'm never overdue until every edition that has asked me since I last agreed has had its full notice period. No new deadline cuts that short.
16. Only my agreeing counts as consent. No deadline, new deadline, mail or decline records one, or changes which clauses are due.
17. If an edition asks me, I get a notice, or my record shows that it hasn't gone. Nobody else gets one. Editions from before there were deadlines send none.
18. My decline is recorded only when I give it, and only for the edition that I was shown. It's never altered or removed, and only I and the lawyers see it.
19. An edition's deadline never changes, and is no part of its text or its fingerprint.
20. Publishing never waits for mail, or fails because of it.
21. Only a lawyer can set my deadline, and doing so changes nobody else's.
22. Each new deadline stays in my record as it was set, and only I and the lawyers see it.

## Other rules that you'd notice

### Recognizing terms
- A term is recognized wherever its name stands as whole words in a clause or a definition, but not in a heading. Definitions may mention each other in a circle.
- It may have its own capitals, or be all in capitals. A small first letter may be a capital, but "fee" is no use of "Fee".
- It may be singular or plural, however it was defined. The plural falls on its last word, or else just before its first "of", "in", "for" or "to" that doesn't begin the name.
- Its words may be parted by a space, a line break, a hyphen, or a hyphen that ends a line. They may not be parted by a blank line, or broken over two lines.
- U+2010, U+2011 and the en dash count as a hyphen, ' and ’ as the same, and a ligature such as ﬁ as its letters. A character that can't be seen doesn't count, and nor do quotes that are typed round a term's name.
- A term's own name wins over another's variant, even where they differ only in their hyphens or apostrophes.
- Every name counts as a use, unless it lies wholly inside a longer one. So "Customer Data" isn't a use of "Customer", and "Annual Subscription Fee" uses both "Annual Subscription" and "Subscription Fee". Such words are shown once, and pointing at them shows each definition.
- This goes for what an earlier release saved too. A mention that was missed then isn't a change to mark, but a published change reaches it, for customers who haven't agreed since.

### Editing the draft
- A heading or a term has up to 100 characters and no square brackets, a text up to 20,000, an explanation up to 500, and an edition's summary up to 1,000. A text that a renaming has made longer has to be cut when it's next edited.
- No two clauses share a heading, and no two definitions share a name, whatever their capitals.
- A reference is written `[[Its heading]]`, and reads as "clause 4". A number that's typed by hand is just text, and the editor warns of it.
- Picking a clause inside a reference replaces just that whole reference. The caret is inside one if any `]]`, even a stray one, follows it on that line with no other square bracket between.
- A clause can't be removed while something refers to it, though a definition can.
- If a draft removes something and adds one of its kind with exactly its title, they count as one. That's a rewording, or no change at all.
- Escape asks before it discards what's been typed in an editor. Cancel doesn't.

### Renaming and Undo
- Renaming a term rewrites every recognized mention, even words that weren't meant as the term, but not in a text that a colleague is still typing. A mention keeps its own number and capitals, and one that's already part of the new name is left as it is.
- A renaming or an Undo is refused, naming the text and changing nothing, if it would rewrite words that another mention shares, even one of the same term, or if the name would be taken for another term there.
  - It may keep the shared words, as from "Annual Subscription" to "Yearly Subscription", or create an overlap.
  - It may take over another term's mention in a text that it doesn't rewrite, with no change to mark, as a new definition may. With "Term" defined, renaming "Conditions" to "Terms" makes "all Terms" a use of that.
  - Two renamings can each block the other's Undo, until either term gets another name or the text is reworded.
- Undo rewrites the texts that it puts back, and those that only renamings have touched, from their published words, and applies the renamings that are left.
  - With none left, such a text has its published words again. A text that gets those back never blocks Undo.
  - Otherwise, one that's put back blocks it if it can't follow a renaming, and any other only if Undo would rewrite it and it would stop using a renamed term.
- A removed clause goes back after the nearest clause that it followed and that's in the draft. Removed clauses that were published referring to each other in a circle all come back together, and are named, or else none does, and the refusal gives a step to take. Undo is refused while a text refers to a removed clause outside its circle, and says to put that back first.

### Marking and publishing
- A new clause can't be minor. Lawyers judge every other change, removals too.
- An explanation stays when its change is reworded, and Undo erases it. Customers see it only if the change is substantial, and not if it's of a later change to a clause that's new to them.
- A preview leaves out the changes that aren't marked yet. Leaving it by its link clears what was typed in the publishing form, and quotes it, while the browser's Back keeps it.
- An edition needs at least one clause, and has to differ from the one before, if only in its order. It's in force as soon as it's published.
- From the second edition on, the form names each new, reworded or removed definition whose substantial change reaches no clause, warns that it may be spelled differently, and waits for a tick. The tick lapses at a reload, or if that list changes, even back again.
- In a comparison, a reference also gives its clause's heading, in square brackets, if the same number leads to another clause on the other side.

### Which clauses are due
- A clause is due if it used a changed definition in any edition since the change, even if it no longer does. It isn't if it stopped in the edition that made the change. A definition's removal reaches the clauses that used it until then.
- A change travels only through defined terms, and not along "see clause 4".
- A substantial change that's later undone still asks for consent. Someone who missed both editions is told that the wording is back to what they accepted.
- A removed clause is shown only to those who had accepted it, and only if its removal, or a change that reached it since they agreed, was substantial.
- An edition with only minor changes asks a customer only if it makes a clause use a term that has changed substantially since they agreed. Otherwise their record goes on naming the edition that they really accepted.

### What a customer is shown
- Their screen, and a preview, show each changed definition once, old beside new, above the editions' summaries and the clauses. That includes each one that a new clause uses, directly or not, and that has changed substantially since they agreed.
- A clause is labelled if its own words are the ones that they accepted, even if a reference in it has a new number.
- A title that comes back in a later edition is new, for marking and for what's due. If they accepted something of the same kind with exactly that title, the new one is its **namesake,** and is shown beside that text.
  - The reason says in which edition it was brought back, even if that change was minor. If what had the title has only been renamed, it says "added" or "defined afresh".
  - A clause whose removal was substantial is also listed as removed, but a definition is shown once.

### Agreeing and declining
- A customer who has agreed before and has clauses due can decline, after confirming, with an optional reason of up to 500 characters. Their record has it, with the edition's fingerprint and the time.
- They're then "Declined" until they agree, have nothing due, or a later edition asks them. Meanwhile they can still agree, or decline a later edition too.
- Agreeing to an edition again, or declining the current one again, as from a second tab, succeeds and records nothing more.

### Stopping a press
- If a newer edition comes after a tab has given a customer one to answer, and before it has shown their answer recorded, their next press there records nothing. They're taken to the top of the screen, and told that the terms have changed.
  - That holds after a link, Back, a reload, or signing out and in. For that, the tab's storage keeps their account's id and the edition until it's closed or they've answered.
  - One press is enough in a new tab, or for another customer.
  - Someone who has seen their decline is stopped only if they stay on their screen from before the newer edition comes, even behind the dialog for signing in. After a link or a reload, one press is enough.
- If anyone else changes the draft after a lawyer opens the publishing screen, their next press of Publish in that tab publishes nothing, and says that the draft has changed.
  - That holds after signing in again, or any other screen but the draft. Opening the screen from the draft, or in a new tab, is a fresh look. So is reloading it, unless they've been away from it since that look.
  - A colleague's change that arrives with the answer to the lawyer's own mark, explanation or Undo is taken for the lawyer's own.

### Deadlines
- From the second edition on, publishing takes a notice period of 10 to 365 whole days, 30 by default. A customer's record takes a new deadline of 10 to 365 whole days, 14 by default. Each runs from that moment, in days of 24 hours.
- A customer with clauses due has the latest deadline among the editions that have asked them since they last agreed, and the last new deadline that they've been set since then. So a new one may fall before the one that it replaces, with no warning.
- It runs whether or not any mail has reached them, and their screen shows it in their own time zone. From that moment they're "Overdue", unless they've declined. They can still answer, and nothing else happens to them.
- A new deadline is refused, with the reason, if they're inactive or have no deadline, or if it would break rule 15, when the refusal gives the fewest days that would do. If their deadline has changed since the lawyer saw it, nothing is saved, and the lawyer can press again.

### Notices and reminders
- Each active customer whom an edition asks gets one notice. It has the edition's number and summary, the headings of all the customer's due clauses, their deadline in UTC, and a link that records nothing.
- Seven days before their deadline, an active customer who hasn't declined gets one reminder, with the same details for the edition that's then current. If the server is down then, it's sent once it's back. A deadline that moves gets its own, and the one that it replaced gets none from then on.
- Setting a new deadline sends no mail. It drops a waiting reminder, and a waiting notice goes as it was written.
- A **letter** is a notice or a reminder. One that's waiting is dropped if the customer declines, has nothing due or becomes inactive, or a newer notice replaces it. One that the relay was taking just then is recorded as sent.
- An inactive customer's notice is recorded as dropped, and isn't sent if they're enabled again. They have its deadline all the same.
- A letter has failed, and isn't tried again, once the relay refuses its address or its message for good. Through any other trouble it waits, even past a restart or the deadline, and says what it would have said on time. Only a crash or a lost reply while sending may repeat one.

### The register and the records
- The register and its download give each customer's status and deadline, also if they've declined or are inactive. Their record shows a lawyer the same.
- Someone who is disabled, or has become a lawyer, keeps their record. They're "Inactive", before any other status, and are left out of the register's totals.
- A record lists each new deadline, with the time at which it was set. It lists each notice and reminder, with its edition, as waiting, dropped, failed, or sent at the time that the relay took it.
- With 200 editions of 150 clauses and 100 definitions, and a customer left on each, the register and the publishing screen each load within 2 seconds.
