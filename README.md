# Fresh Consent

This is a terms of service site, written in Stet. Lawyers draft clauses and defined terms, mark each change as minor or substantial, and publish an edition. Each customer is then shown just the clauses that they have to accept again, beside the text that they last accepted, and with the reason.

They're sent two kinds of letter, a notice with a deadline and then a reminder, and can agree or decline. A consent records the fingerprint of its edition, which is the SHA-256 of its text. The lawyers' register shows who is overdue, and anyone can read, compare and download every edition. [NOTES.md](NOTES.md) has the rules.

## Trying it
You need Stet, and Node 22.15 or later. Start the app from this folder:

    ADMIN_EMAIL=you@example.com ADMIN_PASSWORD=a-long-password stet run --watch

1. Open http://127.0.0.1:8081, and sign in with that address and password. Press **Load an example**, and then **Review and publish**. Type a summary, and publish edition 1.
2. In a private window, press **Create an account**, and join with the code that the server prints. Whoever joins is a customer. Press **I agree**.
3. In the first window, go to **Draft**, and edit “Usage Data” to say "means where you are." Press **Review 1 change**, mark it **Substantial**, and publish edition 2.

The server prints the customer's notice, and their window now asks about “Privacy”, “Sharing” and “Leaving”. Under the last, it says:

> This clause uses “Account Records”, which uses “Personal Data”, which uses “Usage Data”, which changed substantially in edition 2.

Admins make lawyers on the People screen, and can demote or disable each other.

## Limits on recognizing terms
Terms are recognized by their spelling, in the singular or a regular English plural.

- **Irregular plurals aren't recognized,** so a change to “Child” doesn't reach a clause that only says “Children”. To have it do so, also define “Children”, as “more than one Child”.
- **Initials that end in S are taken for a plural,** so “PO” is a use of “POS” unless it's defined too.
- **Capitals count,** so “Third-party” isn't a use of “Third Party”, though “Third-Party” is.
- **A name that no text spells out isn't guessed at,** so “Service(s)” isn't found in “the Services”, nor “We, Us or Our” in “We”. Define “Service”, or each of those words, instead.
- **A renaming doesn't mend the grammar around it,** so renaming “Fee” to “Amount” turns “a Fee” into “a Amount”. Each text that it rewrites is a change for a lawyer to read and mark.

## What's proved
The proofs are about the server, for calls that don't panic. They trust the store to keep what's saved, and they follow the mentions of terms that are saved with each edition.

Which clauses are due:
- A customer is sent the edition that they last agreed to, the latest edition, and exactly the clauses that are due, each with at least one reason. A clause is due if it's new to them, or if a substantial change or removal since they agreed has reached it, directly or through any chain of definitions.
- If every change since they agreed is minor, no clause that they accepted is due. Moving a clause changes no wording, and editions that only renumber make no clause due.
- If something that's new to them has exactly the title and the kind of something that they accepted, they're sent the two as a pair.
- The search for one customer's clauses ends, even if definitions form a circle. The search behind the lawyers' counts finds the same clauses.

Drafting and publishing:
- Only a lawyer changes the draft or publishes. What's published has the wording and the marks that their page says it showed.
- An edition has a mark for each change, and for nothing else. Changing a wording takes away the mark that a lawyer gave it.
- From the second edition on, the publishing form is sent just those definitions whose substantial change reaches no clause, and nothing is published unless the page says that they were ticked.
- Recognizing terms never alters a text's characters or references, even in an edition that an earlier release saved.
- An edition's fingerprint is the SHA-256 of its text, which has the words of every clause and definition.

Agreeing and declining:
- Only a customer agrees or declines, and only for themselves. It's recorded with the time, and the current edition's number and fingerprint, and only if their page says that it showed that edition.
- A customer who was shown the current edition and has a clause due can always agree. They can decline too, if they've agreed before.
- Nothing changes or removes a published edition, a consent, a decline or a new deadline. Publishing records no consent. Nor do declining, reminding or recording what came of a letter, and those leave the same clauses due.

Deadlines:
- From the second edition on, an edition's deadline is its notice period after it's published. Publishing records a notice for each customer whom the edition asks, and for nobody else.
- Only a lawyer sets a new deadline, and it's recorded with the time. It becomes that customer's deadline, cuts no edition's notice period short, and changes nobody else's deadline, nor any consent, decline, edition or notice.
- The function that works out a customer's deadline and status gives the deadline that NOTES.md does, and says "Declined" and "Overdue" just when it does. A customer is never sent "Overdue" before the deadline of any edition that has asked them since they last agreed, or the last new deadline that they've been set since then.

Privacy:
- Only two functions in src/access.stet, and the store's rules, can open the saved draft, a consent or a decline. The one for customers opens only their own. That doesn't cover who has answered which edition, or the lists of letters and new deadlines.
- The draft makes no difference to the reply or refusal of any query that's open to customers or visitors. src/privacy.stet lists those queries by hand, and says nothing of timing.

## What's checked as it runs
The store refuses an edition unless it has the next number, each clause has one number, its references and terms all lead somewhere, and its mentions are just those in its words. That last check uses the editor's own search, so it can't catch a fault in the search.

Each write is also checked so that only a lawyer sets someone else's name, a notice is only recorded with its edition, and no notice or reminder is removed. Each renaming and Undo checks that the texts it rewrites keep their terms.

## What's only tested
- **The page** is only tested. That includes showing the text that a consent names, sending what it showed, stopping a press, and the words of each reason.
- **Finding terms** in a text is compared with a slow model, in share/glossary.tests.
- **The order of the due clauses** is tested. So is that the reasons leave out no changed definition, and that the searches for reasons and for counts end.
- **The previews, the register, the records and who is mailed** are compared with a plain model, in src/model.tests. That covers each customer's count, deadline and status.
- **Editing the draft** is tested, with renaming, Undo, saving a mark, and knowing a clause again when it's cut and pasted. So are the names on the publishing form, the layout of an edition's text, and that a rightful publication succeeds.
- **Refusals** are tested for customers who may not answer, and for new deadlines that may not be set. So is saving a decline's reason as it was typed.
- **Mail** is tested for what it says, when it's dropped, and that it outlasts a crash or a relay that's down.
- **The rest of privacy** is tested. No reply gives away another customer's record, and no reply to a write gives away the draft.
- **Trouble** is tested with two people acting at once, a lost reply, a power cut, and earlier releases' data.

These commands run the checks. The tests need Chromium and Python 3.

    stet prove --thorough
    stet test --thorough --scripts

The scripts in test/ run long terms through the built server. With 200 editions of 150 clauses, the register and the publishing screen load in under half a second. The register sends all of its rows to the page, which suits thousands of customers and not millions. Publishing sends the whole draft in a request of up to 2 MB, which with many mentions can be as little as 1 MB of text.

## Finding your way
The server is in src/, the page is in site/src/, and share/ has what both use.

| Where | What |
|-|-|
| share/ | The document, and how terms and references are found in it |
| src/state.stet, access.stet | What's saved, the rules on every write, and who may read what |
| src/routes.stet | The files of queries and mutations |
| src/draft.stet, renaming.stet, undoing.stet | Editing and marking, renaming a term, and Undo |
| src/reliance.stet, renewal.stet, backlog.stet | Which clauses are due, for one customer or for all |
| src/review.stet, reasons.stet, namesakes.stet | What a customer is shown |
| src/offers.stet, consenting.stet, declining.stet | How they answer |
| src/asking.stet, deadlines.stet, new_deadlines.stet | Whom an edition asks, and by when |
| src/notices.stet, reminders.stet, letters.stet, outbox.stet | Who gets a letter, and mailing it |
| src/scenes.tests | The helpers that set up a test |
| site/src/app.stet | The list of screens |
| site/src/customer_look.stet, lawyer_look.stet | When a press is stopped |

The page uses Stet's ready-made parts, except in three places. A customer's side-by-side text doesn't use diff_view, whose two columns are for code. What a definition reaches isn't a tree_view, since definitions can form circles. The draft doesn't use panes, since its columns scroll with the page and stack on a phone.

## Putting it online
Stet's web pages are experimental. Run `stet release --target x86_64-linux-gnu`, ship everything in out/, and start out/main with these settings.

- HOST=0.0.0.0 serves other machines, and PORT is 8080 by default. HOSTS lists the names that people call it by, such as terms.example.com, separated by commas. The server refuses any other, apart from an address or a local name such as localhost.
- STET_BEHIND_PROXY=https says that a proxy in front of it handles TLS. With no proxy, as on a local network, set it to `none`. Passwords and cookies then travel unencrypted.
- DATA is the folder that it saves in, which has to be on a disk that lasts. After the first start, set DATA_THERE=1, so that it won't start empty if that disk is missing.
- ADMIN_EMAIL and ADMIN_PASSWORD add an admin. Use an address that's yours, since its mail can reset the password. If no admin can sign in, a new address adds another.
- SMTP is the mail relay's HOST:PORT, and SMTP_LOGIN is user:password@HOST if it needs a login. MAIL_FROM is the sender's address, and SITE_URL is where a mail's links lead. Without them, nobody can join, and letters wait while deadlines still run. Never use SMTP=log with real customers, since a letter that's printed is recorded as sent.

`stet deploy docker` adds a Dockerfile and out/backup. It needs Stet's extra tools, which are a separate download, as does `stet release --verify`. Back up with `out/backup --from FOLDER --to NEW_FOLDER`, and never with cp.

Take a backup before you start this on an earlier release's data, since that release may not read what this one saves. Editions from before there were deadlines get none, and send no mail. If the data is from before overlapping names were counted, terms are recognized afresh, so some customers who were up to date may have clauses due.

A new build may check every saved edition as it starts, along with its text and fingerprint, which takes up to 5 seconds for 200 long ones. If one fails, the server changes nothing and doesn't start, and its log names the rule.
