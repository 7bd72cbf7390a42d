// The rules are in rules/, the state is in desk.stet, and each address has a file in screens/.
import calls { CallError }
import widgets/dialog
import ./desk
import ./screens/book_settings
import ./screens/handover_list
import ./screens/layout { Layout }
import ./screens/overview
import ./screens/party_detail
import ./screens/party_list
import ./screens/slip_detail
import ./screens/slip_list

// The book is never replaced without asking.
claim before desk.replace_book(_) { dialog.confirm returned true }

view NotFound(error: CallError) at else in Layout {
  <title>"Not found · Return Book"</title>
  <div class="empty"><h1>{error.message}</h1><a href="/">"Go to the overview"</a></div>
}
