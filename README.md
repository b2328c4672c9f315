# Fresh Consent

A terms of service site, written in Stet. Lawyers draft clauses and defined terms, mark each change as minor or substantial, preview who will be asked what, and publish an edition. Each customer is then shown just the clauses that they have to accept again, beside the text that they last accepted, with a reason such as:

> This clause uses “Account Records”, which uses “Personal Data”, which uses “Usage Data”, which changed substantially in edition 2.

Each customer whom an edition asks is mailed a notice with a deadline, and a reminder seven days before it. They can agree or decline, and the lawyers' register shows who is overdue. From a customer's record, a lawyer can set them a new deadline.

Anyone can read, compare and download every edition. A consent records the SHA-256 of its edition's text. [NOTES.md](NOTES.md) has the rules.

Defined terms are recognized by their spelling, in the singular or a regular English plural. **Irregular plurals aren't recognized,** so a change to “Child” doesn't reach a clause that only says “Children”. To have it do so, also define “Children”, as “more than one Child”. Initials that end in S are taken for a plural, so “PO” is a use of “POS” unless it's defined too.

**Capitals count,** so “Third-party” isn't a use of “Third Party”, though “Third-Party” is. **A renaming doesn't mend the grammar around it,** so renaming “Fee” to “Amount” turns “a Fee” into “a Amount”. Each text that it rewrites is listed as a change, for a lawyer to read.

**A name that no text spells out isn't guessed at,** so “Service(s)” isn't found in “the Services”, nor “We, Us or Our” in “We”. Define “Service”, or each of those words, instead. If a substantial change to a definition reaches no clause, the publishing form names it, and a lawyer has to tick a box to go ahead.

## Starting it

    ADMIN_EMAIL=you@example.com ADMIN_PASSWORD=a-long-password stet run --watch

That needs Node 22.15 or later. Sign in at http://127.0.0.1:8081, press **Load an example**, and publish it. In a private window, join as a customer, with the code that the server prints, and agree. Then reword “Usage Data” in the draft, mark it substantial, publish, and look at the customer's window. The server prints their notice too.

Whoever joins is a customer. Admins make lawyers on the People screen, and can demote or disable each other.

    stet prove --thorough             # proves the claims
    stet test --thorough --scripts    # runs the tests, which need Chromium and Python 3
    stet accept                       # records the saved types, after they change

## What's proved
These are about the server, for calls that don't panic. They trust the store to keep what's saved, and they follow each edition's saved mentions of its terms, which are checked as below. The page, the mail, and what the register and a customer's record show are only tested.

Which clauses are due:
- A customer is sent the edition that they last agreed to, the latest edition, and exactly the clauses that are due. A clause is due if it's new to them, or if a substantial change since they agreed has reached it, directly or through any chain of definitions.
- Substantially removing a definition makes each accepted clause that relied on it due.
- If every change since a customer agreed is minor, no clause that they accepted is due. A minor change can still make a clause due, by having it use a term that has changed substantially since they agreed.
- Moving a clause changes no wording, and editions that only renumber make no clause due. That a clause is known again when it's cut and pasted is only tested.
- Each due clause comes with at least one reason. What the reasons say, and that they leave out no changed definition, are only tested.
- If something that's new to a customer has exactly the title of a clause or a definition that they accepted, and is of the same kind, they're sent the two as a pair. That their screen and its preview show the pair, and say when it was brought back, is only tested.
- The search behind the lawyers' counts finds the same clauses for each edition. Giving each customer their own edition's count is only tested.
- The search for one customer's due clauses ends, even if definitions form a circle. That the searches for their reasons and for the lawyers' counts end is only tested.

Drafting and publishing:
- Only a lawyer changes the draft or publishes. What's published has the wording and the marks that their page says it showed.
- An edition has a mark for each clause or definition that's been added or removed, or whose title, words or references have changed, and for nothing else.
- Changing a wording takes away the mark that a lawyer gave it. Saving the mark that they chose is only tested.
- Recognizing terms never alters a text's characters or references, even in an edition that an earlier release saved.
- From the second edition on, the publishing form is sent just those definitions whose substantial change reaches no clause, and nothing is published unless the page says that they were ticked. The names that it's sent for them are only tested.
- An edition's fingerprint is the SHA-256 of its text, which has the words of every clause and definition. That text's headings and layout are only tested.

Agreeing and declining:
- Only a customer agrees or declines, and only for themselves. It's recorded with the time, and the current edition's number and fingerprint, and only if their page says that it showed that edition.
- A customer who was shown the current edition and has a clause due can always agree. They can decline too, if they've agreed before. That other customers are refused, and that a reason is saved as typed, are only tested.
- Nothing changes or removes a published edition, a consent, a decline or a new deadline.
- Declining, reminding and recording what came of a mail change no consent or edition, and so don't change which clauses are due. Publishing changes no consent.

Deadlines:
- From the second edition on, an edition's deadline is its notice period after it's published, in days of 24 hours. The first has none.
- Publishing records a notice for each customer whom the edition asks, and for nobody else.
- Only a lawyer sets a new deadline, and it's recorded with the time. It becomes that customer's deadline, the chosen number of days from then. It cuts no edition's notice period short, though it may be earlier than the last new deadline. Which requests are granted is only tested.
- Setting one changes nobody else's deadline, and no consent, decline, edition or notice.
- A customer is never told that they're overdue before the deadline of any edition that has asked them since they last agreed, or before the last new deadline that they've been set since then.
- One function works out a customer's deadline and status. It gives the latest of those deadlines, and says "Declined" and "Overdue" just when NOTES.md does. Beyond the rule above, the deadline and status that reach each screen, even the customer's own, are only tested.

Privacy:
- Only two functions in src/access.stet, and the store's rules, can open the saved draft, a consent or a decline. The one for customers opens only their own. That doesn't cover who has answered which edition, or the lists of mail and new deadlines.
- The draft makes no difference to the reply or refusal of any query that's open to customers or visitors. src/privacy.stet lists those queries by hand, and says nothing of timing.

## What's checked as it runs
The store refuses to publish an edition that breaks one of these. That a lawyer's edits never lead to that is only tested.
- Its mentions are just those that are found in its words. The check uses the editor's own search, so it catches a mention that's stale or was dropped, and not a fault in the search.
- Each clause has one number, and its references and terms all lead somewhere.
- The editions are numbered from 1, with no gaps.

A build that changes these checks, or the code that they use, also runs them on every saved edition as it starts. It checks their texts and fingerprints then too.

Each write is checked for these too: only a lawyer sets someone else's name, a notice is only recorded with its edition, and no notice or reminder is removed.

## What's only tested
- Everything on the page, including that it shows the text that a consent names, sends what it showed, and stops a press if that has changed. src/agreement.tests and src/publish_screen.tests try that on drawn links, reloads and sign-ins.
- The order of the clauses that are due, the previews and their counts, the register, a customer's record, and who is mailed and reminded. src/model.tests compares those with a plain model, on drawn editions, consents, declines, new deadlines and waits.
- That a notice is mailed or shown as unsent, what a mail says, when it's dropped, and that it outlasts a crash or a relay that's down. Also that a new deadline sends no mail, and gets its own reminder.
- That earlier releases' data opens. test/earlier_data is from before deadlines, and gives no deadline and no mail. test/earlier_mail has reminders, sent and waiting, from before new deadlines.
- What the reasons say, and the side-by-side text.
- That a term is found in each of its forms, and that every name counts unless it's inside a longer one. share/glossary.tests compares that with a slow model.
- Editing the draft, picking a clause for a reference, tidying what's typed, renaming a term, and undoing a change, also for a circle of removed clauses. Each renaming and Undo checks that the texts it rewrites keep their terms, and src/renaming.tests tries those checks on drawn names and edits.
- That a rightful publication succeeds.
- That no reply gives away another customer's consent, decline, new deadline or mail, and no reply to a write gives away the draft.
- Two people acting at once, a lost reply and a power cut.

test/long_terms.py runs 150 clauses, a chain of 100 definitions and 31 editions through the built server. test/long_circle.py puts a circle of 150 removed clauses back, in about 0.03 seconds. test/many_editions.py publishes 200 editions, leaves a customer on each, and gives the queries of a lawyer's screens 2 seconds. The register and the publishing screen then load in about 0.4, and their time grows in step with the number of editions. Publishing the 200th takes 0.2, and setting a new deadline up to 0.1, and other writes wait for those. Measured by hand with 3,000 customers, publishing took under 0.3, and a relay on the same machine had their notices in 4. The register sends all of its rows to the page, which suits thousands of customers and not millions. Publishing sends the whole draft back, so that has to fit in a request's 2 MB.

## Finding your way
| Where | What |
|-|-|
| share/ | The document, and how terms and references are found in its text |
| src/reliance.stet, renewal.stet, reasons.stet | Which clauses are due, and why |
| src/backlog.stet | The same clauses for every edition's customers at once, for the lawyers' counts |
| src/asking.stet, deadlines.stet | Whom an edition asks, and each customer's deadline and status |
| src/new_deadlines.stet | How a lawyer sets one customer's deadline |
| src/notices.stet, reminders.stet, outbox.stet | Recording each mail, and sending it |
| src/review.stet, namesakes.stet | What a customer is shown, and its claims about the saved editions |
| src/draft.stet, renaming.stet, changes.stet | Edits and marks |
| src/state.stet, access.stet | What's saved, the rules on every write, and who may read what |
| src/routes.stet | The files of queries and mutations |
| site/src/ | The page, which starts in app.stet |
| site/src/agreement.stet, last_look.stet | What a tab remembers having shown, so that it can stop a press |

The page uses Stet's look, data_table, sortable, diff_view, dialog, toasts, tooltips, menus and combobox. These parts were left:
- **diff_view, for a customer's side-by-side.** Its prose view has one column, and its two-column view is for lines of code. So that screen draws prose_diff's result itself.
- **tree_view, for what a definition reaches.** Definitions can share dependents and form circles, so they aren't a tree.
- **panes, for the draft.** Its columns scroll with the page and stack on a phone, where panes fill a fixed box.

## Putting it online
Stet's pages are experimental, and `stet doc KNOWN.pages` lists their known bugs.

For a hosting service, run `stet release --verify --target x86_64-linux-gnu` and then `stet deploy docker`, which adds a Dockerfile and out/backup. Ship everything in out/, and give it these settings. `stet doc DEPLOY BACKUPS` has the rest.
- HOST=0.0.0.0 serves other machines, and PORT is 8080 by default. HOSTS lists the names that people call it by, separated by commas, such as notes.example.com or a router's nas.lan or nas.fritz.box. The server refuses any other, apart from an address or a local name such as localhost.
- STET_BEHIND_PROXY=https says that a proxy in front of it handles TLS. With no proxy, as on a local network, set it to `none`. Passwords and cookies then travel unencrypted.
- DATA is the folder that it saves in, which has to be on a disk that lasts. After the first start, set DATA_THERE=1, so that it won't start empty if that disk is missing. Back it up with `out/backup --from FOLDER --to NEW_FOLDER`, and never with cp.
- ADMIN_EMAIL and ADMIN_PASSWORD add an admin. Use an address that's yours, since its mail can reset the password. If no admin can sign in, a new address adds another.
- SMTP is the mail relay's HOST:PORT, and SMTP_LOGIN is user:password@HOST if it needs a login. MAIL_FROM is the sender's address, and SITE_URL is where a mail's links lead. Without them, notices and reminders wait, though deadlines still run. Never use SMTP=log with real customers, since a mail that's printed is recorded as sent.

Take a backup before you start this on an earlier release's data, since that release can't read what this one saves. Editions from before there were deadlines get none, and send no mail. If the data is from before overlapping names were counted, terms are recognized afresh in every edition, so some customers who were up to date may have clauses due. For 200 long editions, the first start takes about 1.5 seconds, or 5 if it has to do that.

If a saved edition fails one of the checks above, the server doesn't start, and changes nothing. Its log names the rule.
