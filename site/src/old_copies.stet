// The slot makes hidden copies of a book, which take up the room that the book itself needs. This
// keeps it from making any, and clears out those that earlier pages left.
part of desk

// Where the slot puts a book of an earlier version as it saves over it, and one that it can't read.
// The claims below spell these out, so that a slip here can't turn a function on the book itself.
const replaced_key = "book.replaced"
const unread_key = "book.unread"

// Every save begins with this. The slot's copy of an earlier version's book is never used, and may
// leave no room for the save itself. It makes none if the book's been brought up to date.
fn make_room() {
  drop_old_copy()
  saved = saved_text()
  if not is_up_to_date(saved) and read_saved(saved) is some(book) {
    _ = Storage.set(:unsent, book_key, json.encode(book))
  }
}

// Both copies are left alone while the book itself can't be read, since either may help to mend it.
task take_back_room {
  restart on @is_unreadable

  check_readable() catch _ { return }
  drop_old_copy()
  await move_unread_copy()
}

fn drop_old_copy() {
  claim before Storage.set(_, key, value) { key == "book.replaced" and value is none }

  if Storage.keys(:unsent).has(replaced_key) { _ = Storage.set(:unsent, replaced_key, none) }
}

// What an earlier page couldn't read may be the only copy of a book. So it's moved to the browser's
// files, which take none of the book's room.
fn move_unread_copy() {
  claim before Storage.set(_, key, _) { key == "book.unread" }

  text = Storage.get(:unsent, unread_key) else return
  if await Storage.set_file(unread_key, File([text], "return-book-unreadable.json")) {
    _ = Storage.set(:unsent, unread_key, none)
  }
}
