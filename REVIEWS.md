# Reviews

## 8 January 2027, of commit 234903b

I read the code and drove the built page in Chromium, with its real storage and printing. I found one bug.

### Bug: a book that the previous page saved can lose half of its room, for good

**Input.** All of this is in one browser profile, at one address, on 1 March 2027.

1. Serve the page from before *Our details* (commit 1a4b5bc). Restore a book of 150 parties and 10,400 slips over 20 months, with nothing closed. It takes 2.6 million characters.
2. Serve the present page instead, reload, and save a name under *Our details*.
3. Close July 2025, and then August 2025.

To do without the old page, put such a book with `"stet_version":2` straight into local storage, under `stet-account/:unsent/book`. Restoring it as a backup doesn't show the bug.

**The right answer.** Both months are closed and saved. README.md gives the book about 5.2 million characters, or 16,000 slips with two years of billing. The same book, restored in a fresh profile, closed all 20 months and saved its 2,727 invoices.

**What it did.** August was shown as closed, with "This browser couldn't save your latest changes." After a reload, August was open again and its invoices were gone.

- From step 2 on, local storage also held the whole old book, under `stet-account/:unsent/book.replaced`. The page never mentions it.
- Nothing that I tried in the page gave the room back. After *Start an empty book*, a backup of 11,000 slips still couldn't be saved, though a fresh profile saves one of 15,000. The copy was still there with the clock six months on.
- A book loses as much room as it took at the upgrade, so one of 100 slips lost only 51,000 characters. One of 19,000 slips, too large to be held twice, lost none. Nor did one of 10,000 from the page before billing.

### For the owner to decide

These follow README.md, so they aren't bugs, but each could hurt. I saw each one. The book is the one in the cases of "Say who an invoice is from, and when to pay it".

1. **A loss can go unbilled without a word.** Start with loss prices of zero, as every book does. On 1 March, save €90.00 for a lost trolley, and leave the form's starting date at today. Close January and February. Bos's loss of 20 February is on no invoice, the question doesn't mention it, and February's terms are then locked. Should a closing warn of a loss that has no price?
2. **A wrong clock can close months that aren't over.** With the clock a year fast, I closed January to March 2027. With it put right, to 1 March 2027, March stayed closed, and the invoices were dated 1 March 2028 and due on 15 March 2028. No screen warned of them. Only an earlier backup undoes that. Should the page warn of invoices that are ahead, as it does of slips?
3. **A mistyped year can cost 240 closings.** Date slip 1 in 2007 by mistake, and close January 2007, which has nothing to bill. After the date is corrected, the next month to close is still February 2007. Should months with nothing to bill be closed together?
4. **Restoring an older backup uses invoice numbers again.** Over a book with eight invoices, the question was just "Restore a backup of 7 slips?", with the usual advice to download a backup. Should it say how many invoices and payments will go?
5. **A party that has paid in advance is asked to pay.** Bos pays €500.00 before January is closed. Invoice 1, for €80.00, is printed with "Please pay by March 15, 2027", and nothing of the credit. Should a new invoice mention credit?
6. **Paying the invoice that's due can leave it overdue.** Close January with 14 days to pay, and February with 0. Bos pays the €328.00 of invoice 3 that day. On 2 March, invoice 3 is overdue for €80.00, since the money went first to invoice 1, which isn't due yet. Invoices ask for their number to be quoted. Should a payment be able to name one?

### What I tried, and found right

- **Billing against a model of my own,** which follows each trolley a day at a time: 12 random books and 60 closings, with disputes, settlements, losses, dated terms, late and void slips, and payments. Each party's total matched, and so did every amount unpaid, due date and Overdue mark. An invoice for €149 trillion was right to the cent.
- **Our details:** the ticket's cases 1 and 3, the limits of each kind of field, line breaks, emoji and broken Unicode, and the Overdue mark appearing after midnight in an open tab.
- **Typing and files:** amounts in English, Dutch and German, names like `=1+1` and `'t Hoekje` in the CSV, and backups that are cut short, empty or from a later version.
- **Doing things twice, or at once:** double clicks on saving, closing, voiding and removing terms, a second tab's changes during the closing question, full storage, and killing the browser just after a closing.
- **Printing to PDF:** an invoice, a slip, and statements of up to seven pages.
- **Size:** with 2,000 parties and 5,000 slips, opening the page or saving a slip took about six seconds.

I didn't try other browsers or paper, and I only read the code that chooses the handovers and draws the map.

## 8 January 2027, a second review, of commit 04c77c2

I drove the built page in Chromium, where the review above hadn't looked: the handovers, the map, the statements' lines, the searches and the forms. I found one bug, which changes no saved figure. The code is the same as above, so that review's bug is still open.

*The book* below is the one in the cases of "Say who an invoice is from, and when to pay it". Today is 1 March 2027, unless I say otherwise.

### Bug: a search misses rows that show the very words, and can list another month's invoices

**Input.** Save 14 days to pay in the book, and close January and February. Close March, April and May, each on the first of the next month. Then, on 1 June, type these into the tables' search boxes.

| Table | Search | The right answer | What it did |
|-|-|-|-|
| Invoices | `May 2027` | Includes 12, 13 and 14, whose Month says "May 2027" | Listed only 9, 10 and 11, which are April's |
| Invoices | `January` | 1 and 2, whose Month says "January 2027" | "No results" |
| Invoices | `Overdue` | 1 to 11, which are marked "Overdue" | "No results" |
| Invoices, and Slips | `No. 3` | Includes the row "No. 3" | "No results" |
| Bos's *Rent by issue* | `Still owed` | The line of 5 trolleys that says so | "No results" |
| Bos's *Rent by issue* | `Lost` | The line of 1 trolley that says so | "No results" |

**Why.** Each of those rows shows just what was typed, and other words on screen are found, such as `Feb 10`, `Disputed` and `Lost` in Slips. So the clerk has no reason to doubt the answer, and may conclude that nobody is overdue, or that May wasn't billed. January's invoices are found by `2027-01`, which no screen shows.

### For the owner to decide

I saw each of these. None goes against README.md, but each could hurt. They're numbered on from the six above.

7. **Backdating a loss price also changes the old rent.** Take the book with no loss prices. Type €90.00 for a lost trolley, set the start to 1 January 2000, and save. The form also holds today's rent and free days, so those replaced January's without a question. Bos's January invoice went from €80.00 to €90.00, and Kok's from €12.00 to €6.00. The loss of 20 February still wasn't billed, since the terms of 15 February kept their price of zero. Should the form show the terms of the date that's chosen, or ask before it replaces any?
8. **Two tabs in a nearly full book can each hold changes that the other lacks.** I filled the storage to within 180 characters. Tab A couldn't save two slips, and said so. Tab B then saved a payment of €50.00, which is smaller. A's *Download them* gave a backup with the slips and without the payment, so restoring it would erase the payment. A saved nothing more, even once there was room. Should it say that another tab has changed the book?
9. **A later slip can block a true correction.** Bos hands Groen 10 trolleys, and Groen returns 10 to the depot. Marking 2 of Bos's as disputed is then refused, because Groen would be short. Likewise, a forgotten issue can't come before a return of the same day: correcting that return from 4 to 10 was refused, though the missing 6 had been entered for that day. The return has to be voided and written again. Should such a dispute be allowed, and should a day's issues count before its returns?
10. **A grower is offered what it may already have.** Groen's working stock is 10, and it disputes all 10 of a delivery. Handovers suggests 10 more from Bos, and doesn't mention the dispute. If the first 10 did arrive, Groen pays rent on 20. Should the card say so?
11. **Two parties can have names that look the same.** "De Wit" was accepted three times: with one space, with two, and with a no-break space, as pasted text may have. The slip form then offers three identical choices, so one trader's slips could be split among them. Should those count as one name?
12. **The map is of little use for a large or scattered book.** With 150 parties in seven towns, the arrows hid each other and some pins were in the sea. With one grower in Kenya, all the Dutch parties were in one clump. The cards aren't affected. Should the map show only the parties in a handover?

### What I tried, and found right

- **Handovers against a model of my own:** 30 random books with ties, several depots, disputes, void slips and slips that are ahead, and 246 cards in all. The order, loads, distances, total saving and number of arrows matched, also after skipping trips and saving 38 drafted slips. With 500 parties, the screen opened in under two seconds.
- **Statements against a model that follows each trolley:** 15 random books with disputes, settlements, losses and three sets of terms. All 525 lines of the *Rent by issue* files matched, as did the age bands on Overview and 60 "Matched to" lists.
- **Forms:** counts like `1.000`, `1,5`, `1e3` and `12a`, picking among Bos, Bös and Bosman, going Back with a form open, and correcting a slip while another tab renames its party.
- **Dates and languages:** either side of a month's end in Amsterdam, at UTC+14 and at UTC−11, and browsers set to Persian, Arabic and Thai.
- **Keeping the book:** a tab that's frozen, or brought back by Back, after another has saved; storage that's blocked; and choosing the same backup twice, or one with a byte order mark.
- **Screens:** addresses that lead nowhere, and nine screens at a phone's width, none of which scrolled sideways.

I didn't try other browsers, a touch screen or a screen reader.
