# Reviews

## 8 January 2027, of commit 234903b

I read the code and drove the built page in Chromium, with its real storage and printing. I found one bug.

### Bug: a book that the previous page saved can lose half of its room, for good

**Input.** All of this is in one browser profile, at one address, on 1 March 2027.

1. Serve the page from before *Our details* (commit 1a4b5bc). Restore a book of 150 parties and 10,400 slips over 20 months, with nothing closed. It takes 2.6 million characters.
2. Serve the present page instead, reload, and save a name under *Our details*.
3. Close July 2025, and then August 2025.

To do without the old page, put such a book with `"stet_version":2` straight into local storage, under `stet-account/:unsent/book`. Restoring it as a backup doesn't show the bug.

**The right answer.** Both months are closed and saved. README.md gives the book about 5.2 million characters, or 16,000 slips with two years of billing. The same book, restored in a fresh profile, closed all 20 months and saved its 2,727 invoices.

**What it did.** August was shown as closed, with "This browser couldn't save your latest changes." After a reload, August was open again and its invoices were gone.

- From step 2 on, local storage also held the whole old book, under `stet-account/:unsent/book.replaced`. The page never mentions it.
- Nothing that I tried in the page gave the room back. After *Start an empty book*, a backup of 11,000 slips still couldn't be saved, though a fresh profile saves one of 15,000. The copy was still there with the clock six months on.
- A book loses as much room as it took at the upgrade, so one of 100 slips lost only 51,000 characters. One of 19,000 slips, too large to be held twice, lost none. Nor did one of 10,000 from the page before billing.

### For the owner to decide

These follow README.md, so they aren't bugs, but each could hurt. I saw each one. The book is the one in the cases of "Say who an invoice is from, and when to pay it".

1. **A loss can go unbilled without a word.** Start with loss prices of zero, as every book does. On 1 March, save €90.00 for a lost trolley, and leave the form's starting date at today. Close January and February. Bos's loss of 20 February is on no invoice, the question doesn't mention it, and February's terms are then locked. Should a closing warn of a loss that has no price?
2. **A wrong clock can close months that aren't over.** With the clock a year fast, I closed January to March 2027. With it put right, to 1 March 2027, March stayed closed, and the invoices were dated 1 March 2028 and due on 15 March 2028. No screen warned of them. Only an earlier backup undoes that. Should the page warn of invoices that are ahead, as it does of slips?
3. **A mistyped year can cost 240 closings.** Date slip 1 in 2007 by mistake, and close January 2007, which has nothing to bill. After the date is corrected, the next month to close is still February 2007. Should months with nothing to bill be closed together?
4. **Restoring an older backup uses invoice numbers again.** Over a book with eight invoices, the question was just "Restore a backup of 7 slips?", with the usual advice to download a backup. Should it say how many invoices and payments will go?
5. **A party that has paid in advance is asked to pay.** Bos pays €500.00 before January is closed. Invoice 1, for €80.00, is printed with "Please pay by March 15, 2027", and nothing of the credit. Should a new invoice mention credit?
6. **Paying the invoice that's due can leave it overdue.** Close January with 14 days to pay, and February with 0. Bos pays the €328.00 of invoice 3 that day. On 2 March, invoice 3 is overdue for €80.00, since the money went first to invoice 1, which isn't due yet. Invoices ask for their number to be quoted. Should a payment be able to name one?

### What I tried, and found right

- **Billing against a model of my own,** which follows each trolley a day at a time: 12 random books and 60 closings, with disputes, settlements, losses, dated terms, late and void slips, and payments. Each party's total matched, and so did every amount unpaid, due date and Overdue mark. An invoice for €149 trillion was right to the cent.
- **Our details:** the ticket's cases 1 and 3, the limits of each kind of field, line breaks, emoji and broken Unicode, and the Overdue mark appearing after midnight in an open tab.
- **Typing and files:** amounts in English, Dutch and German, names like `=1+1` and `'t Hoekje` in the CSV, and backups that are cut short, empty or from a later version.
- **Doing things twice, or at once:** double clicks on saving, closing, voiding and removing terms, a second tab's changes during the closing question, full storage, and killing the browser just after a closing.
- **Printing to PDF:** an invoice, a slip, and statements of up to seven pages.
- **Size:** with 2,000 parties and 5,000 slips, opening the page or saving a slip took about six seconds.

I didn't try other browsers or paper, and I only read the code that chooses the handovers and draws the map.
