# Flower Trolley Return Book

Flowers leave an auction on trolleys, shelves and buckets that should all come back. This page is the clerk's register of them. It shows what each grower and buyer owes and for how long, bills the rent, and finds buyers who could take their empties straight to a nearby grower. It has no server, and keeps the book in one browser.

To start it, run this with Node 22.15 or later, and open http://127.0.0.1:8080.

    stet run --watch

## From an empty book to a paid invoice

A first visit opens a sample with made-up traders. Click **Start my own book** and then **Replace the book**. This example's dates are all in January 2024, so it gives the same figures on whatever day you try it. In a new book, a trolley has 3 free days and then costs €1.20 a day.

1. **Add the parties.** In Parties, use **New party** to add the depot Auction in Aalsmeer, the buyer Bos in Lisse, and the grower Groen in Hillegom. Give Groen a working stock of 6 trolleys.
2. **Record the fleet.** In Overview, click **Record the fleet**, and save 100 trolleys dated 2 January 2024.
3. **Write a slip.** Click **New slip**, and save 10 trolleys from Auction to Bos, dated 10 January 2024. Overview now shows that Bos owes 10.
4. **Make a direct handover.** Handovers suggests "Bos → Groen" with 6 trolleys, which saves 22.5 km. Click **Draft slip**, change its date to 20 January 2024, and save it.
5. **Record a return.** In Slips, save a new slip for 4 trolleys from Bos to Auction, dated 25 January 2024.
6. **Close the month.** In Invoices, click **Close January 2024**. The question lists €108.00 for Bos and €57.60 for Groen. Click **Close the month**, and open invoice No. 1. It bills Bos for 90 trolley-days, since after the free days Bos kept 6 trolleys for 7 days and 4 for 12.
7. **Record the payment.** Click Bos's name and then **Record a payment**, and save 108. Bos's balance is now €0.00, and invoice 1 says "This is paid."

For a real book, first set your own terms and details in Settings, and download a backup there often.

## What is proved, and what is only tested

The page is written in Stet, whose compiler proves claims about the code. What's *proved* holds for every book, and what's *only tested* has been tried on examples. The rules themselves are in the next section.

| Subject | Proved | Only tested |
|-|-|-|
| Holdings | They add up, and so do Overview's four shares. Each kind follows from its own lines on the slips. Returns take the right items, and the age bands go by those that are left. | A slip's "Matched to" list and a party's disputed figure are only tested. That a settlement covers just what was disputed is checked on every call. |
| Rent | Each day's rent is for just the undisputed items that are past their free days, and a depot pays none. Every item gets its free days, and never has more of them left than the terms gave. | Overview's total is only tested. If the terms change during a dispute, the claim about free days allows either number, or any between. |
| Statements | The lines add up to all that the party received, to what it owes, to what's in dispute, and to its rent. | Which line an item is on, each line's own dates, days and rent, and the sum of the months are only tested. |
| Handovers | Nothing that's disputed or needed later is offered, and no grower gets more than it lacks. Each suggested trip keeps the rules, none is missed, the largest saving comes first, and the total follows its rule. | The order of equal savings, the choice between equally near depots, and the drafted slip are only tested. |
| Terms | Each day has the right terms, and a closed month's never change. Terms are accepted or removed just when the rules allow, and change only the figures that are given. | Which figures the form counts as typed, and what it shows of the others, are only tested. |
| Closing a month | Months close in order, once they're over and after a yes. A closing bills just what was agreed to, and lists exactly the unpriced losses. Each party's invoices then add up to its rent and losses. | The split of that amount into lines, that the invoice gets them unaltered, and that working them out ends are only tested. So is that each party has one invoice, in order, and each loss is listed once. |
| Invoices | They have no gaps in their numbers, and never change. Nor does the copy of our details that's kept for them. Due dates and being overdue follow their rules. | That an invoice goes on using that copy, or has none if it's too old, is only tested. |
| Our details | They're accepted just when all four are within their limits. They affect no amount, balance or invoice number. | Saving them, that this changes nothing else, and what counts as a line break are only tested. |
| Payments | One is accepted just when the rules allow, is never deleted, and is voided only after a yes. Balances are right, and credit covers the oldest invoices first. | |
| Slips and parties | The book takes a change just when the rules allow, and then nothing else in it changes. No settlement is altered without a yes. | The forms' own refusals, which come first, are only tested. |
| Keeping the book | The book is always sound, and a saved one opens just if it can be read and is sound. Replacing it follows a yes, and any other save follows a yes or a check that it could be read. | That check is only tested, and so is that no ordinary change puts a whole new book in place. |

These gaps apply to every row.

- Everything that you see or type is only tested. That's the screens, forms, questions, warnings, searches, printouts and files, and that each gives a rule the right values and date. So a proved "yes" is a yes to some question.
- Saving, reading back, updating an older book and the room that a book has are only tested.
- "Never" means within one book, since restoring a backup or starting over replaces everything.
- The proofs take on trust which days make up a month, and how far apart two places are.
- The proofs don't rule out a calculation that stops with an internal error, as an overflow would.

The tests compare the ledger, statements, closings, handovers, the terms form and the reading of amounts with slow, plain models. They also run the example above, and a book of 150 parties and 10,000 slips, whose speed is checked only against a limit of some minutes. Printing and the limits of storage are tested in Chromium alone.

## The rules

### Parties

- A party is a grower, a buyer or a depot. It needs a town, and a name that isn't blank or another party's.
- A listed town brings its own coordinates. A latitude or a longitude that's typed takes a point or a comma, and any number of decimals. It's rounded to six, with halves away from zero, and then has to be in range.
- A party that has a slip, an invoice or a payment, even a void one, can't be removed or change its role.

### Slips

- A slip records a handover between two different parties, new equipment that goes to a depot, or a loss. It needs at least one quantity, and a date from 2000 to today.
- Slips count in the order of their dates, and within a day by number. A slip or a change to one is refused if anyone would then hand on more than they held undisputed, on that slip or a later one.
- Open a slip to print, correct, void or settle it, or to see which issues it was matched to. No slip is deleted, and a correction writes over the old figures without keeping them.

### Holdings and disputes

- For each kind, everyone's holdings add up to the fleet, less recorded losses. Returned buckets never cancel owed trolleys. Overview shows where the fleet is, and ages each party's debts from their dates of issue.
- A return or a loss takes the oldest issues first, by their dates and then their slips' numbers. Of one issue, it takes first the items that have been in hand the longest without a break. So those that were never disputed go first, and the rest go in the order of their settlements.
- Only a handover can be disputed. Under *Disputed*, put how many the other side denies getting. A slip takes its agreed items before its disputed ones.
- Disputed items stay in the sender's holding, set apart. *Who owes what* and the statements show them beside both parties, so that column can add up to more than the fleet has in dispute.
- A settlement says how many arrived, and is dated from the slip's date to today. Those that arrived are the first disputed ones that the slip took. They're aged from the slip, and count as in hand from the settlement. The others stay with the sender, and keep their old age.
- *Reopen the dispute* erases a settlement. It asks first, with the settlement's date and how many of each disputed kind arrived.

### Slips that are ahead

A slip is *ahead* if it isn't void, and is dated or settled after today. Only a backup or a wrong clock can bring one.

- It counts at once in holdings and ages. Every screen warns of such slips, counts them and leads to them. On paper, only a statement has the warning, which counts and names its own party's.
- Its growers and buyers are left out of the handovers, and that screen names them. The others are planned as if those had nothing spare and needed nothing. Its depot still counts as a nearest depot.
- All of this ends within a minute of the day's coming, or when the slip is voided or put right. To put it right, correct its date, or reopen its dispute and settle it again. If both of its dates are after today, it has to be voided and written again.

### Rent

- Rent is per item per calendar day, at that day's rent. The day of issue and the free days after it cost nothing, and the day of return or loss is charged.
- An item gets the free days in force on its slip's date, and later terms don't change them.
- Rent on a disputed item stops on the slip's date, and nobody ever pays for the days in dispute. An item that's found to have arrived starts its free days at the settlement, under that day's terms. Any other keeps the free days that it had left.
- A loss is billed at the price on its slip's date, which no figure of rent includes. Depots pay neither rent nor losses.

### Terms

- Terms give each kind up to 365 free days, a daily rent of up to €1,000, and a loss price of up to €1,000,000.
- They start on a past or future date, hold until the next start, and replace any with the same date. So a backdated price lasts only until later terms start.
- The first terms start on 1 January 2000, and none can start earlier. All but the first can be removed. The sample and an empty book start with loss prices of zero.
- Terms that start in or before a closed month can't be added, replaced or removed.
- The form starts with today's date. Each figure that hasn't been typed in, since the form opened or was last saved, is the one in force on the chosen date. What's typed stays, even if it was shown already. A blank date, or one before 2000, changes no figure.

### Handovers

- A buyer has empties when it holds more than its *working stock*, and a grower needs them when it holds less. Disputed items are never offered.
- A trip is suggested if it saves some distance, and is no longer than the longest handover in Settings. That's from 1 to 500 km, and is saved apart from the terms.
- Distances are as the crow flies, and the map's backdrop is only a sketch of the Netherlands. A trip saves the distance to each side's nearest depot, less the direct one.
- The largest saving is served first, with all that's still spare and needed, though that isn't always the best plan overall. Equal savings go by the buyer that was added first, and then the grower.
- **Skip** sets a trip aside until the page is reloaded, or one of its parties is renamed.
- The total saving counts each listed party's trip to its depot once, less all the listed direct trips, and is never below zero. Each card counts both of its parties' trips, so the cards can add up to more. A depot trip counts as saved even if the party is left with empties or is still short.

### Statements

- A grower's or a buyer's page is its statement, with its rent by month and by issue, its invoices, its payments and its balance.
- Each item that it received is on one line of *Rent by issue*, as handed on, lost, in an open dispute or still owed. A settled item is handed on if it arrived, and otherwise is owed again. The last column of the CSV file, `status`, tells the four apart.
- A line's days charged are all that its items cost, before and after any disputes. Items share a line if their kind, issue slip, outcome, outcome's slip and days charged are the same.
- A printed statement, from *Print* or the browser's own command, names the chosen table and has all of its lines and columns, in the order that's on screen. The screen's page, search and filters make no difference. If there are any invoices or payments, it has them all, with the balance. Other screens' lists are printed as they're shown.

### Closing a month

- Months are closed in order, each once it's over, starting with that of the earliest slip that isn't void. A month with nothing to bill is closed like any other.
- Closing can't be undone, so the page shows each party's total and asks.
- A grower's or a buyer's loss is *unpriced* if it isn't void, and its kind's loss price on that date is zero. The question names each one in the month, with its party, count, kind and slip. It warns that they'll never be billed unless a price is set first, and the clerk may still say yes. An unpriced loss that's written late, for a month that's already closed, brings no warning.
- A yes is refused if the month has been closed meanwhile. It's also refused if the unpriced losses, or any line, party's name or town on the invoices, would now differ, even with the same totals. Other changes don't matter.

### Invoices

- An invoice goes to each grower or buyer that has any line, even if the lines add up to €0.00. Numbers run on from 1, in the order that the parties were added. One with a negative total is headed "Credit note". There's no VAT.
- It has a line for the item-days of each kind at each daily rent, and one for each kind on each loss slip. Lines of €0.00 are left out.
- It also has an adjustment for each earlier month whose rent and losses now differ from all that's been invoiced for it. So a slip can still be written or changed in a closed month, or before the first.
- It's dated on the day of closing, has the party's name and town and our details as they were at the yes, and never changes. Our name and address go above the party's, less any that's blank.
- It's due on its date plus the days to pay, in calendar days. It says "Please pay by March 15, 2027 to NL00 TEST 0123 4567 89, quoting invoice 3.", even once it's paid. Without days to pay it has no due date and no "by" part, without an account it has no "to" part, and without both it has no sentence. A credit note or an invoice for €0.00 has no due date and no sentence.
- It's overdue just when some of it is unpaid and today is after its due date. Both lists of invoices mark that under Due, also on a printed statement. The invoice's own printout shows neither that mark nor what's unpaid.
- Invoices offers its list as a CSV file, whose last column is `due`.

### Our details

- Our details are our name, address, bank account and days to pay. Each is optional, starts blank, and can be changed or cleared at any time. They never affect an amount, a balance or an invoice's number.
- The first three are each one line, trimmed, of at most 80 Unicode code points, so an accent that's typed as a separate mark counts as one more. Days to pay is a whole number from 0 to 365. If one is refused, none is saved.

### Payments

- A payment is a grower's or a buyer's, is above zero and at most €1,000,000,000, and is dated from 2000 to today. It can be voided after a question, but never deleted or reinstated.
- A balance is a party's invoices less its payments that aren't void, and may be in credit.
- Payments and credit notes cover the party's oldest invoices first, and what's left over covers its next ones. A credit note has nothing unpaid.

### Amounts and searches

- A payment, a daily rent and a loss price are read alike in every language. A point or a comma before the last one or two digits is the decimal mark. Either may also set apart thousands, if those marks are all alike and differ from the decimal mark. So "1.250,00", "1,250.00", "1250,0" and "1250" are all €1,250.00, and "1.250.000" is €1,250,000.00.
- A lone mark before three digits, as in "1.250", could mean either, so it's refused with advice on how to write the amount. Thousands come in threes and not after a leading zero, so "1,25,000" and "0.250,00" are refused too. Other scripts' digits, a sign, an exponent and a decimal mark with nothing after it are accepted.
- A table's search finds each row that shows all of the words typed, in any order and whatever their capitals. It may find others too, as by part of a word or a slip's note. Only the counts and rent in the lists of slips and parties aren't searched.

### Keeping the book

- A saved book or a backup opens only if it's *sound*. That means that its slips keep the rules above, though they may be ahead, and that no two parties share an id or a name. Its invoices and payments must be numbered without gaps and belong to growers and buyers, and no invoice may be for an open month.
- Restoring a backup or starting over asks first, and replaces everything, including our details and the invoices.
- A saved book that can't be read is offered for download, and the sample is shown in its place. No change is taken until the clerk restores a backup or starts over, which erases it.
- The page says so if a save fails, and that change is lost at a reload. The browser then asks before it's closed or reloaded, as it does while a form has something typed in it. Cancel and Escape close a form without asking.
- Tabs share the book. A change to a slip, a party or a payment is refused if another tab has changed that meanwhile. But if two tabs save within a few milliseconds, one change may be lost.
- Books in the older formats open with the same figures. One from before billing has nothing closed and loss prices of zero, and an invoice from before *Our details* has none. A page from before *Our details* can't read today's book, so reload any tab that still has it.
- A book has the same room whichever page saved it. On opening, the page removes any hidden copy that an earlier page left. A hidden copy of a book that couldn't be read is moved to IndexedDB instead, as `book.unread`, and no screen offers it. Both are left alone while the book itself can't be read.

## Known limits

- A wrong clock can close months early, and empty months are closed one at a time.
- After an older backup is restored, invoice numbers are used again.
- A party that's in credit is still asked to pay, and a payment can't name an invoice.
- A tab whose save has failed saves no more once another tab has saved.
- A later slip can block the correction of an earlier one.
- A disputed delivery doesn't count toward a grower's working stock.
- Names that differ only in their inner spaces are different parties.
- The map is crowded in a large book.

Chromium gives the book about 5.2 million characters, which is about 20,000 slips. There's no way to close a year, and closing a month frees no room. A slip takes about 250 characters, an invoice 205, a payment 80, a set of terms 230, a party 170, and our details 120 for each closed month. So if 150 parties are invoiced and pay every month, each year of billing takes the room of about 2,000 slips.

With 10,000 slips, saving one took about half a second, and closing a month in a nearly full book took about three. Printing a statement of 15,600 lines took about 40 seconds.

## For the programmer

    stet prove --thorough
    stet test --thorough --scripts   # some tests need Chromium
    stet release                     # writes site/dist

Serve site/dist at the top of a site, and have it answer unknown paths with index.html. Stet's pages are still experimental.

The code is in site/src.

- rules/ has the rules and their claims, and no vars or views. rules/book.stet is all that's saved, and its changes are in rules/book/. Run `stet accept` after changing a saved type. The lemmas are in rules/lemmas/. The spec functions and the slow models are kept apart from the code that they check.
- desk.stet has the saved book and the commands that change it, and calendar.stet has today's date. app.stet claims which commands need a yes.
- Each address has a file in screens/, which draws on forms/, parts/ and map/.
- Tests are beside the code that they test. Their shared books, clocks, steps and readers are all in testing/, so look there before you write a helper.

The page uses Stet's look, data_table, zoomable, uploads, icons, dialog, toasts, tabs, tooltips and combobox. A party's printout and an invoice are plain tables, since data_table's has buttons for headers, and prints at most 10,000 rows. The page leaves out extra/undo, since a slip is corrected or voided in the open, and an undo could erase another tab's work. It leaves out menus and shortcuts, since each screen's few commands all fit as buttons.
