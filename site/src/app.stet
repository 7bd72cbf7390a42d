// The rules are in rules/, the state is in desk.stet, and each address has a file in screens/.
import calls { CallError }
import widgets/dialog
import ./desk
import ./rules/book { Book }
import ./rules/slips { keeps_settlement }
import ./screens/book_settings
import ./screens/handover_list
import ./screens/invoice_detail
import ./screens/invoice_list
import ./screens/layout { Layout }
import ./screens/overview
import ./screens/party_detail
import ./screens/party_list
import ./screens/slip_detail
import ./screens/slip_list

// The book is never replaced without asking.
claim before desk.replace_book(_) { dialog.confirm returned true }

// Nor is one that can't be read saved over, and nothing else writes to the browser's storage, but
// for the two functions that clear out old copies. Each of those claims which key it may touch.
claim before Storage.set {
  dialog.confirm returned true or desk.check_readable returned _
}

claim never uses Storage.set except [
  desk.change_book,
  desk.replace_book,
  desk.drop_old_copy,
  desk.move_unread_copy,
]

// A settlement is never erased or altered without the clerk's yes.
claim before Book.replace_slip(_, seen, changed, _) {
  keeps_settlement(seen, changed) or dialog.confirm returned true
}

// Terms are only ever saved as changes to those in force, so no form can save a figure unasked.
claim never uses Book.put_terms except [Book.amend_terms]

// No month is closed without a yes, and no payment is voided.
claim before Book.close_month { dialog.confirm returned true }
claim before Book.void_payment { dialog.confirm returned true }

view NotFound(error: CallError) at else in Layout {
  <title>"Not found · Return Book"</title>
  <div class="empty"><h1>{error.message}</h1><a href="/">"Go to the overview"</a></div>
}
