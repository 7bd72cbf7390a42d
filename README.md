# Flower Trolley Return Book

A register of the trolleys, shelves and buckets that leave a flower auction and should come back. It ages what each grower and buyer owes, works out and bills the rent, and finds buyers who could take their empties straight to a nearby grower. It runs in the browser with no server. It's written in Stet, whose pages are experimental.

    stet run --watch                 # serves the page, with Node 22.15 or later
    stet prove --thorough
    stet test --thorough --scripts   # some tests need Chromium
    stet release                     # writes site/dist

Serve site/dist at the top of a site, and have it answer unknown paths with index.html.

## Using it

A first visit opens a sample with made-up traders. **Start my own book** empties it.

- **Overview** shows where the fleet is, and how old each party's debts are.
- **New slip** records a handover, new equipment or a loss. Under *Disputed*, put how many the other side denies getting.
- **Slips** lists them. Open one to see which issues it was matched to, and to print, correct, void or settle it. *Reopen the dispute* erases a settlement, so it asks first, with the settlement's date and how many of each disputed kind arrived.
- **Handovers** shows direct trips on a map, and drafts their slips. A buyer has empties when it holds more than its *working stock*, and a grower needs them when it holds less.
  - A grower or a buyer is left out while it's on a slip that's *ahead*, which is one that isn't void, and is dated or settled after today. Handovers names those, and the others are planned as if those had nothing spare and needed nothing. A depot on such a slip still counts as a nearest depot.
  - **Skip** sets a trip aside until the page is reloaded, or one of its parties is renamed.
  - The total saving, here and on Overview, is the distance to the nearest depot of each party that's in a listed handover, counted once, less the direct distances of all the listed handovers. Skipped ones don't count, and the total is never shown as less than zero. Each card counts both of its parties' trips, so the cards can add up to more.
  - The total takes each of those trips to be saved. But a buyer with empties left over, or a grower who is still short, may have to go to a depot anyway.
- **Parties** has the growers, buyers and depots. A grower's or a buyer's page is its statement, with its rent by month and by issue, and a CSV file of the latter. It also has the party's invoices, payments and balance, and *Record a payment*.
  - A latitude or a longitude takes a point or a comma in any language, and any number of decimals. It's rounded to six, with halves away from zero, and then has to be in range.
  - Each item that the party received is on one line of *Rent by issue*. It's handed on or lost, which includes what a settlement found to have arrived, or in an open dispute, or still owed, which includes what a settlement found not to have arrived. A lost line says "Lost", and the file's last column, `status`, tells all four apart.
  - A line's days charged are all that its items cost the party, before and after any disputes. Items share a line if their kind, issue slip, outcome, the outcome's slip and their days charged are the same.
  - A party's printout, from *Print* or the browser's own command, names the chosen table and has all of its lines and columns, in the order that's on screen. The screen's page, search and filters make no difference. If the party has any invoices or payments, they're all printed too, with its balance. Chromium took about 40 seconds to print one of 15,600 lines. The lists on other screens are printed as they're shown.
- **Invoices** closes the months, lists every invoice and offers that list as CSV, and shows each grower's and buyer's balance. Open an invoice to print it.
- **Settings** has the dated terms, the longest handover, our details, and backups.

A table's search finds each row that shows all of the words typed, in any order, whatever their capitals. Only the counts and rent in the lists of slips and parties aren't searched. It may find other rows too, as by a part of a word or a slip's note.

## Billing

- **Terms** give each kind its free days, daily rent and loss price. They're saved with a starting date, past or future, hold until the next, and replace any with the same date. All but the first can be removed. Terms that start in or before a closed month can't be added, replaced or removed.
  - The form starts with today's date. When another is chosen, each figure that hasn't been typed in, since the form opened or was last saved, becomes the one in force on that date. What's typed stays, even if it's what was shown already. A blank date, or one before 2000, changes no figure. Saving leaves later terms alone, so a backdated price lasts only until those start.
  - Each day is charged at that day's rent, and a loss at the price on its slip's date. No rent figure includes a loss price.
  - An item gets the free days in force on its slip's date, or on the settlement's if that found it to have arrived. Later terms don't change them.
- **Months are closed** in order, each once it's over, starting with that of the earliest slip that isn't void. The page shows each party's total and asks, since closing can't be undone. A yes is refused if another tab has closed that month, or changed what it would bill or its list of unpriced losses.
- **A loss is unpriced** if it's a grower's or a buyer's, isn't void, and its kind's loss price on the slip's date is zero. The question names each one that's dated in the month, with its party, count, kind and slip, even if there's nothing to bill. It says that they'll never be billed unless a price is set first, and the clerk may still say yes. A loss that's written later for a month that's already closed is in no question.
- **An invoice** goes to each grower or buyer that has any line. It's dated on the day of closing, with the party's name and town as they were then, and it never changes. Numbers run on from 1, in the order that the parties were added. One with a negative total is headed "Credit note". There's no VAT. It has these lines, less any of €0.00:
  - the item-days for each kind and daily rent;
  - each kind on each loss slip;
  - an adjustment for each earlier month whose rent and losses now differ from all that's been invoiced for it. So a slip in a closed month can still be written or changed.
- **Our details** are our name, address, bank account and days to pay. Each is optional, starts blank, and can be changed or cleared at any time. The first three are each one line, trimmed, of at most 80 characters, and days to pay is a whole number from 0 to 365. If one is refused, none is saved. They never affect an amount, a balance or an invoice's number.
  - An invoice has the details that were saved when its month was closed. Since it never changes, later ones don't reach it, and one from before there were details has none.
  - An invoice or a credit note shows our name and address above the party's, less any that's blank.
  - An invoice is due on its date plus the days to pay, in calendar days. Under its total it says "Please pay by March 15, 2027 to NL00 TEST 0123 4567 89, quoting invoice 3." With no days to pay there's no due date and no "by" part, with no account there's no "to" part, and with neither there's no sentence. A credit note or an invoice for €0.00 has no due date and no sentence.
- **An invoice is overdue** just when some of it is unpaid and today is after its due date. Both lists of invoices have a Due column, which marks those, and the CSV file's last column is `due`. The invoice's own printout has no such mark.
- **A payment** is a grower's or a buyer's, is above zero, and is dated from 2000 to today. It can be voided, after a question, but never deleted.
- **An amount** for a payment, a daily rent or a loss price is read alike in every language. A point or a comma before the last one or two digits is the decimal mark. Either may also set apart thousands, if those marks are all alike and differ from the decimal mark. So "1.250,00", "1,250.00", "1250,0" and "1250" are all €1,250.00, and "1.250.000" is €1,250,000.00.
  - A lone mark before three digits, as in "1.250" or "1,250", could mean either. So it's refused, with a message on how to write the amount.
  - Thousands come in threes, and not after a leading zero, so "1,25,000" and "0.250,00" are refused too. Other scripts' digits are accepted, and so are a sign, an exponent, and a decimal mark with nothing after it.
- **A balance** is a party's invoices less its payments that aren't void, and may be in credit. Payments and credit notes cover its oldest invoices first.
- **A party with an invoice or a payment,** even a void one, can't be removed or change its role.
- **A book from before billing** opens with the same figures and nothing closed. Its terms start on 1 January 2000, with loss prices of zero, as do the sample's and an empty book's.

## Where the brief is silent

The owner has confirmed how disputes stop and resume rent, that a return takes first the items in hand the longest, and the straight-line distances and serving the largest saving first. The choices for our details stand too. The owner has also decided these.

- **A correction keeps no history.** It writes over the slip's old figures, and only a void leaves a trace.
- **The browser's limit stands.** That's about 20,000 slips, less what invoices and payments take (see *How much fits*). There's no way to close a year, and closing a month frees no room.
- **The total saving** stays as it's explained above, even for a party that may have to go to a depot anyway.
- **"In hand the longest"** means without a break, and not in total.
- **A slip that's ahead** counts at once, with a warning, and keeps its growers and buyers out of the handovers. If both of its dates are after today, it has to be voided and written again.

The owner has confirmed the choices below as well.

- **A disputed quantity** counts in its sender's holding, set apart, until it's settled. *Who owes what* and the statements show it beside both of the slip's parties, so that column can add up to more than the fleet has in dispute. Its rent stops on the slip's date, and rent from before then stands. Nobody is ever charged for the days in dispute. Items found to have arrived are aged from the slip, and their free days start at the settlement. The others keep their old age, and the free days that they had left.
- **A return or a loss takes the oldest issues first,** by their dates and then their slips' numbers. Of one issue slip's items, it takes first those that have been in hand the longest without a break. So those that were never disputed go before any that came back from a dispute, and those go in the order of their settlements. Items that a settlement found to have arrived count as in hand from then. A slip's agreed items are taken before its disputed ones, and of those, the first taken are the ones that a settlement finds to have arrived.
- **Rent** is per item per calendar day. The day of issue and the free days after it cost nothing, and the day of return or loss is charged. Depots pay none, and aren't billed for their losses.
- **Slips count in the order of their dates,** and within a day by number. A slip, a correction or a void is refused if anyone would then hand on more than they held undisputed, on that slip or a later one. So is a date before 2000 or after today. No slip is deleted.
- **A slip that's ahead** may come from a backup or a wrong clock. It's accepted, and counts at once in holdings and ages. Every screen then warns of it, says how many there are and leads to them. On paper, only the statement of a party that's on one has the warning, which counts and names that party's own. The warning ends, and the party is back in the handovers, within a minute of the day's coming, or when the slip is put right or voided.
  - To put one right, correct its date, or reopen its dispute and settle it again. If both of its dates are after today, either change is refused for the other date.
- **Terms can't start before 2000,** so the first are always those of 1 January 2000. The longest handover has its own button, so saving it adds no terms.
- **A loss price is at most €1,000,000, and a payment at most €1,000,000,000,** so that their sums can't overflow.
- **A yes to a closing** is refused if any line, name or town on its invoices would now differ, even with the same totals, or if its unpriced losses would. The name is the party's, and not ours. Other changes, such as a slip in a later month, don't matter, and the invoices get our details as they are at the yes. A month with nothing to bill is closed like any other.
- **A late slip from before the first closed month** is billed as an adjustment for each month that it touches. An invoice whose lines add up to €0.00 is still issued.
- **A credit note has nothing unpaid.** Credit that's left over covers the party's next invoices. The amount unpaid is on screen only, so an invoice is the same whenever it's printed. A void payment can't be reinstated, so record it again.
- **A character** in our details is a Unicode code point, so an accent that's typed as a separate mark counts as one more.
- **The request to pay** stays on an invoice once it's paid. A party's printed statement has its list of invoices, and so does mark those that are overdue.
- **Restoring a backup or starting over** replaces our details and the invoices too. After an older backup, their numbers are used again.
- **Distances** are as the crow flies. A handover saves the trips to and from each side's nearest depot, less the direct one. The largest saving is served first, which isn't always the best plan overall. Equal savings go by the buyer that was added first, and then the grower. The map's backdrop is a rough sketch of the Netherlands.
- **A saved book that can't be read** is offered for download, and the sample is shown in its place. No change is taken until the clerk restores a backup or starts over, which erases it.
- **The book is kept in one browser.** The page says so if a save fails, and the browser then asks before it's closed or reloaded, as it does while a form has something typed in it. Cancel and Escape close a form without asking. Tabs share the book, and a change to a slip, a party or a payment is refused if another tab has changed that meanwhile. But if two save within a few milliseconds, one change may be lost. A page from before *Our details* can't read a book that this one has saved, so reload any tab that still has it.

## Known limits

- A wrong clock can close months early, and empty months are closed one at a time.
- After an older backup is restored, invoice numbers are used again.
- A party that's in credit is still asked to pay, and a payment can't name an invoice.
- A tab whose save has failed saves no more once another tab has saved.
- A later slip can block the correction of an earlier one.
- A disputed delivery doesn't count toward a grower's working stock.
- Names that differ only in their inner spaces are different parties.
- The map is crowded in a large book.

## How much fits

Chromium gives the book about 5.2 million characters. A slip takes about 250, an invoice of three lines 205, a payment 80, a set of terms 230 and a party 170. So an invoice and its payment take a little more room than a slip. Our details take about 120 for each closed month, however many invoices it has.

A book has the same room whichever earlier page saved it. If an earlier page left a hidden copy of the book, this one removes that when it opens, and leaves the book as it is. A hidden copy of a book that couldn't be read is moved to the browser's files (IndexedDB, as `book.unread`), where it takes none of that room. No screen offers it. Both copies are left alone while the book itself can't be read.

With 150 parties who are all invoiced and pay every month, a year of billing takes the room of about 2,000 slips.

| Years of billing | 0 | 1 | 2 | 5 |
|-|-|-|-|-|
| Slips that fit, roughly | 20,000 | 18,000 | 16,000 | 10,000 |

A book of 150 parties, 10,000 slips, 100 sets of terms, 8,500 invoices and 7,900 payments still fitted, and one with 8,800 of each didn't. Closing a month in the former took about three seconds. With 10,000 slips and no invoices, saving a slip took about half a second.

## The rules, and how each is checked

A rule that's *proved* holds for every book. One that's *only tested* has been tried on examples. The names in brackets are the files that have the proofs. They're in site/src/rules, but for app, desk and forms/details_draft, which are in site/src.

These gaps apply to all of the rules, so the tables don't repeat them:

- **What you see is only tested.** That's the screens, forms, questions, printouts and CSV files, and that each gives a rule the right values and the right date.
- **Keeping the book is only tested.** That's saving it in the browser, reading it back as it was, bringing an older page's book up to date, and that it has the same room whichever page saved it. A change that the browser fails to save is lost at a reload, even if it issued an invoice or recorded a payment.
- **"Never" means within one book.** Restoring a backup or starting over replaces everything, including invoices, payments and settlements.
- **A "yes" is a yes to some question.** That it was the right question is only tested.
- **Months and distances are only tested.** The proofs take on trust which days make up a month, and how far apart two places are.
- **An internal error isn't ruled out.** The proofs say nothing about a calculation that stops with one, as an overflow would.

### Equipment and rent

| Rule | Proved | Only tested |
|-|-|-|
| For each kind, everyone's holdings add up to the fleet, less recorded losses. | They do, counting what's in dispute, and so do the overview's four shares. The fleet and the losses are the sums of their slips (pool, ledger, whereabouts). | |
| Returned buckets never cancel owed trolleys. | A party's holding of a kind is exactly what that kind's lines on the slips add up to (ledger, meaning). | |
| Disputed quantities earn no rent. | Each day, a party is charged for just the items that it held as the day began, undisputed and past their free days. It pays that day's rent for each, and a depot pays nothing (items, postings, ledger, standing). | The overview's total over the parties. |
| An item gets its free days, and then pays rent. | Whatever the disputes or later terms, it isn't charged in the free days after its issue, and never has more free days left than the terms gave. If the terms changed between its slip and a settlement, this allows either number of days, or any between (postings). | |
| A return is matched to the oldest issues. | What a party still owes, and what it has in dispute, are just the items that are left when returns take them in the order given above (items, ledger). The age bands go by those items' dates (standing). | A slip's "Matched to" list, and the disputed figure beside a party. |
| For each kind, a statement's lines count every item that the party received once, and its "Still owed" lines add up to what it owes. | The totals are right: of all the lines, of those still owed, and of those in dispute (statement, ledger). | Which line each item is on, with its dates and slips, and whether it was handed on or lost. |
| The rent on a statement's lines adds up to the party's rent to date. | It does, under any terms (statement, account, standing). | Each line's own days and rent, and that the months add up to the same. |

That a settlement covers exactly what was disputed is checked on every call.

### Handovers

| Rule | Proved | Only tested |
|-|-|-|
| Disputed quantities are never offered for a handover. | All the suggestions together take no more from a buyer than it holds undisputed beyond its working stock, and give no grower more than it lacks. The buyer has those items today, and no later slip needs them. No party that's on a slip that's ahead is in one (handovers). | The drafted slip, and that the book accepts it. |
| The handovers miss no trip, and serve the largest saving first. | Each is from a buyer to a grower who's near enough, saves some distance, and isn't skipped or left out. They're in the order of their savings, and each carries all that's still spare and needed. Any other such trip is missing only if those that save at least as much leave it nothing to carry (handovers, routes). | The order of equal savings, and which of two equally near depots is named. |
| The total saving never counts a party's trip to its depot twice. | It's each party's trip, counted once, less all the direct trips, and never below zero (handovers). | |

### Billing

| Rule | Proved | Only tested |
|-|-|-|
| Terms hold from their date until the next, and a closed month's are locked. | A day's terms are the latest that start by then. New terms are accepted just when they start from 2000 on and after every closed month, and replace only those of the same date. All but the first can be removed until they're locked. No change alters the terms of a closed month, or of an earlier day (schedule, book). | |
| On their starting date, new terms change only the figures that were typed. | On that date, each figure that's given is in force, and each of the others is as it was. The terms of other starting dates stay, and so does the rest of the book (book). No other code saves terms (app). | Which figures the form counts as typed, and what it shows of the others. |
| Months are closed in order, each once it's over, and bill what the clerk agreed to. | The first month is that of the earliest slip that isn't void, and each later one follows the last. It's closed only after a yes (app), and just when it's over and neither its bills nor its unpriced losses have changed since the question. Those become its invoices, dated today and numbered without gaps, each with at least one line and its party's name and town (closing). | That a party gets at most one invoice, in the order that the parties were added. |
| No month is closed without the clerk's being told of each unpriced loss that's dated in it. | The closing that's agreed to lists all of those and no others, each with its party's name, count, kind and slip (unpriced, closing). | That the question shows that list, and has each loss once. |
| Just after a closing, each party's invoices add up to its rent and losses through that month's end. | They do, with each loss at the price on its slip's date (closing). The lines that are worked out bill the month itself, put each earlier month right, and include none for €0.00 (billing). | That the invoice gets those lines unaltered. How the month's amount is split into lines, and their counts, prices and slips. That working them out always ends. |
| An issued invoice never changes. | No change alters or removes an invoice, or reopens a month (book). A new invoice has our details as they are at the closing (closing), and no change alters a copy that's kept of them (book). | That the invoice goes on using that copy, and not our latest details, for its sender, account and due date. That one from before there were details has none. |
| A balance is invoices less payments, and credit covers the oldest invoices first. | A balance is just that, not counting void payments. What's unpaid on a party's invoices adds up to its balance, or to zero if it's in credit. No invoice has less than nothing unpaid, or more than its total, and nothing goes to one while an older one has anything unpaid (payments). | |
| An invoice is overdue just when some of it is unpaid and today is after its due date. | That holds as it's worded. An invoice has a due date just when its total is above zero and there are days to pay. It's due that many days after its date. None is overdue while its party owes nothing (due_dates). | |
| Our details never affect an amount, a balance or an invoice's number. | A closing has the same bills in the same order, whatever the details are or were, and the numbers follow that order (closing). A balance comes from just the invoices and payments (payments). | That saving the details changes nothing else in the book. |
| Our details are saved all together, or not at all. | What's typed is accepted just when all four are within their limits, and is then only trimmed (forms/details_draft). | The saving itself: all four if they're accepted, and otherwise none. Which characters count as a line break. |
| A payment is never deleted. | One is accepted just when it's from a grower or a buyer that hasn't been changed meanwhile, and its amount and date are in range. After that it can only be voided (book, paying), and only after a yes (app). | |

### Changing the book

A slip *makes sense* if it has a quantity, names only parties in the book, and isn't dated before 2000 or settled before its date. A handover is between two different parties, new equipment goes to a depot, and only a handover can be disputed.

A book is *sound* if all of these hold:

- Every slip makes sense, and nobody hands on more than they held undisputed.
- No two parties share an id or a name.
- Invoices and payments are numbered without gaps, and belong to growers and buyers.
- No invoice is for a month that's still open.

| Rule | Proved | Only tested |
|-|-|-|
| The book is always sound. | An empty book and the sample are sound, and no change makes a sound book unsound. A backup or a saved book is accepted just when it can be read and is sound (book, soundness). Only a sound book ever takes another's place (desk). | |
| A slip is refused only for a reason, and a refusal changes nothing. | The book takes a slip, a correction, a settlement or a void just when it makes sense, isn't dated after today unless it's being voided, and leaves nobody short. Nor may the slip have been changed meanwhile. Nothing else in the book changes (book, soundness). | The forms' own refusals, which come first, as of an unknown name or a change to what a settled slip disputes. |
| A settlement is never erased without the clerk's yes. | Without a yes, no change to a slip alters its settlement's date, what was disputed or what arrived (app). | |
| A change to a party never undoes one that the clerk hasn't seen, or lets it off its rent. | A party can't be changed or removed if it's been changed meanwhile. One with a slip, an invoice or a payment can't be removed or change its role. Otherwise any name that isn't blank or another's is accepted, and nothing else in the book changes (book, soundness). | |
| The book isn't replaced unasked, even if it can't be read. | Restoring and starting over follow a yes. Any other save follows a yes, or a check that the saved book could be read (app). | That check itself, and that no ordinary change puts a whole new book in place. |

### The tests

The warning of slips that are ahead, the searches and the reading of coordinates and amounts are only tested. Printouts are tested in Chromium alone.

- Slow models check the rules. One follows every item a day at a time, for the ledger and the statements. One prices each closing a day at a time, and one plans the handovers an item at a time. The form for terms and the reading of amounts have models too.
- The screens are mostly tested on a small book whose figures were worked out by hand (site/src/worked_book.tests), and billing on backups in the two old formats (site/src/old_book.tests).
- In each table that has a search, every row is looked for by the words on the screen, in four languages (site/src/search.tests).
- A book of 150 parties and 10,000 slips is restored, added to, billed for 20 months, read back and printed in Chromium (site/src/large_book.tests). That checks its figures, and that it fits in a browser that has never held a book. Its speed is checked only against a limit of some minutes. One of 10,400 slips, as the page from before *Our details* saved it, closes its 20 months there too.
- Each way in which an earlier page has left a book is opened in Chromium, and then has to take a backup that fills the browser's storage (site/src/desk.tests).

## The code

In site/src, rules/ has no vars or views, and keeps its lemmas in rules/lemmas/. desk.stet has the saved state. Each address has a file in screens/, which draws on forms/, parts/ and map/.

The page uses Stet's look, data_table, zoomable, uploads, icons, dialog, toasts, tabs, tooltips and combobox. A party's printout and an invoice are plain tables, since data_table's has buttons for headers, and prints at most 10,000 rows. The page leaves out extra/undo, since a slip is corrected or voided in the open, and an undo could erase another tab's work. It leaves out menus and shortcuts, since no screen has more than a few commands, and they all fit as buttons.
