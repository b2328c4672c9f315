# Notes

## Open questions
- **Is someone who comes back to an edition that they've declined still reading it?** Today they've seen their last answer recorded, so if a newer edition comes, and they reload or come back from a link, one press agrees to that. If they stay on the screen, the press is stopped.
- **Should reloading the publishing screen stop the next press, as it does for a customer?** Today it's a fresh look, unless the lawyer has been away from that screen since they opened it.

## Rules that always hold
Who may see and do what:

- **Anyone,** signed in or not, can read every published edition, and can join as a customer.
- **A customer** sees what they have to accept, agrees to it or declines it, and reads their own record. They never see the draft, or anything about another customer.
- **A lawyer** edits the draft, marks its changes, publishes it, reads every customer's record, sets a customer's new deadline, and invites or disables customers. A lawyer can't agree or decline, for themselves or for anyone else.
- **An admin** is a lawyer who also gives out roles.

About consent:

1. If a definition has changed substantially since I last agreed, I'm asked again about every clause that mentions it in any form that's recognized, directly or through other definitions, also where its name overlaps another, and however many editions I've missed.
2. I'm asked about every clause that's new to me, or that has itself changed substantially.
3. I'm asked about nothing else. Renumbering alone never asks for my consent.
4. Each clause that I'm asked about again comes with its reason, beside the text that I last accepted. I'm never told that a title I accepted wasn't there.
5. My consent is recorded only when I give it, and only for the edition that I was shown. If the edition that I'm reading is replaced, my press records nothing until I've been told.
6. My consent is never altered or removed.

About editions:

7. A published edition never changes, and stays readable. Recognizing more terms in it leaves its text, its marks and its fingerprint as they were.
8. Nothing is published until each change has been marked substantial or minor, as it's worded now.
9. What's published is the draft that the lawyer was looking at.
10. A reference to a clause always leads to that clause, whatever its number has become.
11. Recognizing a term never alters the words, or the characters that were typed.
12. An edition's mentions are just those that its words have.
13. The text that a consent's fingerprint names is the text of the document that the customer read.

About the draft:

14. A text that a renaming or its Undo rewrites still uses that term, unless it's getting its published words back.

About deadlines, mail and declining. An edition **asks** a customer who has agreed before if it makes a clause due for them that wasn't, or has a substantial change that touches or reaches a clause that's due for them.

15. I'm never overdue until every edition that has asked me since I last agreed has had its full notice period. No new deadline cuts that short.
16. Only my agreeing counts as consent. No deadline, new deadline, mail or decline records one, or changes which clauses are due.
17. If an edition asks me, I get a notice, or my record shows that it hasn't gone. Nobody else gets one. Editions from before there were deadlines send none.
18. My decline is recorded only when I give it, and only for the edition that I was shown. It's never altered or removed, and only I and the lawyers see it.
19. An edition's deadline never changes, and is no part of its text or its fingerprint.
20. Publishing never waits for mail, or fails because of it.
21. Only a lawyer can set my deadline, and doing so changes nobody else's.
22. Each new deadline stays in my record as it was set, and only I and the lawyers see it.

## Other rules that you'd notice
- There's one set of terms and one draft, which all the lawyers share.
- A defined term is recognized wherever its name stands as whole words in a clause or a definition. Headings aren't searched.
  - It may have its own capitals, or be all in capitals. A small first letter may be a capital, but "fee" is no use of "Fee".
  - It may be singular or a regular English plural, whichever way it was defined, and whatever its capitals. That falls on its last word, or else on the word just before its first "of", "in", "for" or "to", not counting one that begins the name.
  - Its words may be parted by a space, a line break, a hyphen, or a hyphen that ends a line. U+2010, U+2011 and the en dash count as a hyphen, and ' and ’ as the same.
  - A ligature such as ﬁ counts as its letters, and a character that can't be seen doesn't count.
  - It isn't recognized if only a blank line parts its words, or if one of its words is broken over two lines.
- Quotes that are typed round a term's name, single or double, aren't part of it.
- Every recognized name counts as a use, unless it lies wholly inside a longer one at that place. So "Customer Data" isn't a use of "Customer", and "Annual Subscription Fee" uses both "Annual Subscription" and "Subscription Fee".
- Where names overlap, the words are shown once, and pointing at any of them shows each definition.
- A term's own name wins over another's variant. That goes for names that differ only in their hyphens or apostrophes too, which may both be defined.
- These rules hold for the draft and the editions that an earlier release saved, so a change that's already published reaches a mention that was missed then. A mention that's newly recognized isn't a change to mark.
- A customer who has agreed to a later edition isn't asked about a clause that an earlier release missed.
- Definitions may mention each other in a circle.
- A reference to a clause is written `[[Its heading]]`, and reads as "clause 4". A number that's typed by hand is just text, and the editor warns of it.
- Picking a clause inside a reference replaces that whole reference, and nothing else. The caret is inside one if `]]` follows it on that line, with no other square bracket between.
- In a comparison, a reference also gives its clause's heading, in square brackets, if the same number leads to another clause on the other side.
- Escape asks before it discards what's been typed in an editor. Cancel doesn't.
- No two clauses share a heading, and no two definitions share a name, whatever their capitals.
- Renaming a term rewrites its mentions, and each of those is a change to mark. A mention whose number or capitals differed from the old name's keeps them. One that's already part of the new name, in any form that's recognized, is left as it is.
- A renaming is refused, naming the text, if it would rewrite words that another mention shares, even one of the same term. One that keeps those words, as from "Annual Subscription" to "Yearly Subscription", is allowed, and so is one that only creates an overlap.
- A renaming, or its Undo, may take over another term's mention in a text that it doesn't rewrite, as a new definition may. With "Term" defined, renaming "Conditions" to "Terms" makes "all Terms" a use of that, with no change to mark.
- A renaming is refused if a text would stop using the term, because the new name would be taken for another term there.
- A renaming rewrites every recognized mention, even words that weren't meant as the term. It doesn't reach a text that a colleague is still typing.
- Undo is refused wherever the same renaming would be, naming the text and changing nothing. A text that gets its published words back never stands in its way.
  - Putting a text back applies the renamings since, so that's refused if it couldn't follow one of them.
  - A text that only renamings have touched is rewritten from its published words. While another renaming is left in it, it stands in the way only if Undo would rewrite it and it would stop using a renamed term.
  - Two renamings can each stand in the way of the other's Undo. Giving either term another name, or rewording the text, frees them.
- A text that nobody has retyped gets its published words back once every renaming in it has been undone.
- If a draft removes a clause or a definition, and adds one with exactly its title, they count as one. That's a rewording, or no change at all.
- A title that comes back in a later edition is new, for marking and for which clauses are due.
  - If a customer's edition had a clause or a definition of the same kind with exactly that title, their screen and its preview show that text as what they accepted. The reason says that it was brought back, and in which edition, even if that change was minor.
  - A definition that's brought back is shown once, even if its removal was substantial. A clause whose removal was substantial is also listed as removed.
  - If what had the title has only been renamed, its accepted text is shown all the same. The reason then says "added" or "defined afresh".
- A clause can't be removed while something refers to it. A definition can be, and if that's substantial, it reaches the clauses that used it.
- A clause whose removal is undone goes back after the nearest clause that it followed, among those that are in the draft.
  - Undo on a removed clause that's in a circle of published references with other removed clauses puts them all back, as published and in their places, and names them.
  - It's refused if a clause refers to a removed one outside its circle, and says to put that back first. If one of a circle can't come back, none does, and the refusal gives a step to take.
- A new clause can't be minor, since nobody is held to a clause that they never accepted. Lawyers judge every other change, removals too.
- A new clause is shown with each definition that it uses, directly or not, that has had a substantial change since the customer agreed.
- A substantial change that's later undone still asks for consent. Someone who missed both editions is told that the wording is back to what they accepted.
- A change travels only through defined terms, and not along "see clause 4". Clause 4 itself is shown if it has to be accepted again.
- Once a tab has shown a customer an edition to answer, and a newer one comes before that tab has shown their answer recorded, their next press there records nothing. It tells them that the terms have changed, at the top of the screen, and takes them there.
  - That holds after a link, Back, a reload, or signing in again, even after signing out. For that, the tab's storage keeps their account's id and the edition until it's closed or they've answered.
  - One press is enough in a new tab, for another customer, or once the tab has shown their last answer recorded.
  - Someone who has declined is stopped too, if they stay on their screen from before a newer edition comes until they press. Signing in again by the dialog counts as staying.
- Agreeing again to the same edition, as from a second tab, succeeds and records nothing more.
- From the second edition on, the publishing form takes a notice period of 10 to 365 whole days, 30 by default. The edition's deadline is that many times 24 hours after it's published.
- A customer with clauses due has the latest deadline among the editions that have asked them since they last agreed, and the last new deadline that a lawyer has set them since then. Editions from before there were deadlines give none.
  - It runs whether or not any mail has reached them. Their screen shows it in their own time zone. From that moment they're "Overdue", unless they've declined. They can still agree or decline, and nothing else happens to them.
  - Whether an edition asks goes by what's due once it's published. So it doesn't ask by removing a clause that they never accepted.
- A customer's record shows a lawyer their status and deadline, and takes a new deadline of 10 to 365 whole days, 14 by default. It falls that many times 24 hours after it's set.
  - It replaces any earlier new deadline, and may fall before that one, with no warning. An edition that then asks them can move their deadline later, and never earlier. Once they agree, it no longer counts.
  - Someone who has declined stays "Declined".
  - Their record lists each one, with the time at which it was set.
  - Setting it sends no mail. A waiting reminder is dropped, and a waiting notice goes as it was written.
  - It's refused, with the reason, if they're inactive or have no deadline, or if it would break rule 15, when it gives the fewest days that would do. If their deadline has changed since the lawyer saw it, nothing is saved, and the lawyer can press again.
- Each active customer whom an edition asks gets one notice, with its number and summary, the headings of all their due clauses, their deadline in UTC, and a link that records nothing. An inactive one's is recorded as dropped. If they're enabled again it isn't sent, and they have its deadline all the same.
- Seven days before their deadline, an active customer who hasn't declined gets one reminder, with the same details for the edition that's then current. A deadline that moves gets its own, whether an edition or a lawyer moved it, and the one that it replaced gets none from then on. If the server is down then, it's sent once it's back.
- Unsent mail is tried again, also after a restart, and says what it would have said on time, even once the deadline has passed. Only a crash or a lost reply while sending may repeat one.
- A mail has failed when the relay refuses its address or its message for good, and it isn't tried again. Through any other trouble it waits, however long that lasts.
- A waiting mail is dropped if the customer declines, has nothing due or becomes inactive, or a newer notice replaces it. One that the relay was taking just then is recorded as sent.
- A customer's record lists each notice and reminder, with its edition, as waiting, dropped, failed, or sent at the time that the relay took it.
- A customer who has agreed before and has clauses due can decline, after confirming, with an optional reason of up to 500 characters. Their record has it, with the edition's fingerprint and the time.
  - Declining the same edition again records nothing more. Declining one that's been replaced records nothing, and they're shown the new one.
  - Their clauses stay due, and they can still agree. They're "Declined" until they agree, have nothing due, or a later edition asks them. Meanwhile they may decline a later edition too.
- The register and its download give each customer's deadline, also if they've declined or are inactive. "Inactive" comes before any other status.
- A customer's screen, and a preview, show each changed definition once, old beside new, above the editions' summaries and the clauses. A clause is labelled if its own words are the ones that they accepted, even if a reference in it has a new number.
- A clause is asked about if it used the changed definition in any edition since the change, even if it no longer does. One that stops using a definition in the edition that changes it isn't asked about for that change.
- A removed clause is shown only to those who had accepted it, and only if its removal, or a change that reached it since they agreed, was substantial.
- An edition with only minor changes asks a customer only if it makes a clause use a term that has changed substantially since they agreed. Otherwise it asks nothing and records nothing, and their record goes on naming the edition that they really accepted.
- An edition needs at least one clause, and has to differ from the one before, if only in its order. It's in force as soon as it's published.
- From the second edition on, the publishing form names each definition whose change is marked substantial and reaches no clause of the draft, whether it's new, reworded or removed. It warns that the name may be spelled differently in the text.
  - Nothing is published until the lawyer ticks a box to go ahead. With no such definition, there's no box.
  - The tick lapses if that list changes, even if it then changes back, and a reload doesn't keep it.
- If anyone else changes the draft after a lawyer opens the publishing screen, their next press of Publish in that tab publishes nothing, and says that the draft has changed.
  - That holds after a preview, any other screen but the draft, or signing in again. Opening the screen from the draft, or in a new tab, is a fresh look. So is reloading it, unless they've been away from it since that look.
  - A colleague's change that arrives with the answer to the lawyer's own mark, explanation or Undo is taken for theirs.
- Leaving a preview by its link clears what was typed in the publishing form, and quotes it. The browser's Back keeps it.
- A draft has to fit in a request's 2 MB to be published. With many mentions, that can be as little as 1 MB of text.
- With 200 editions of 150 clauses and 100 definitions, and a customer left on each, the register and the publishing screen each load within 2 seconds.
- A heading or a term has up to 100 characters and no square brackets, a text up to 20,000, an explanation up to 500, and an edition's summary up to 1,000. A renaming may make a text longer, and it then has to be cut when it's next edited.
- A lawyer's explanation is shown to customers only if its change is substantial. A preview leaves out the changes that aren't marked yet.
  - An explanation stays when its change is reworded, and Undo erases it. One for a later change to a clause isn't shown to a customer to whom that clause is new.
- Someone who is disabled, or has become a lawyer, keeps their record. The register lists them as inactive, and leaves them out of its totals.
