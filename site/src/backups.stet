// Downloading the book, and replacing it with another.
import browser
import json
import router
import widgets/dialog
import ./calendar
import ./desk
import ./parts/feedback { show_refusal }
import ./rules/book { Book, is_sound, read_book }
import ./sample { sample_book }

pub fn download() {
  Files.download(File([json.encode(desk.current)], "return-book-{calendar.today}.json"))
}

pub fn download_unreadable() {
  Files.download(File([desk.saved_text()], "return-book-unreadable.json"))
}

var chosen: File? = none
var files_chosen = 0

pub fn restore(file: File) {
  @chosen = file
  @files_chosen += 1
}

// A file field is replaced after each choice, which would withdraw a question that its handler had
// asked. So a task asks instead.
task restore_chosen {
  restart on @files_chosen

  file = copy (@chosen else return)
  text = await Files.read_text(file) else return refuse_file("It isn't text.")
  restored = read_book(text) catch e { return refuse_file(e.reason) }
  await ask_to_open(
    restored,
    "Restore a backup of {restored.slips.size.with_noun("slip", "slips")}?",
  )
}

pub action start_empty() {
  skip if running

  await ask_to_open(Book(), "Start an empty book?")
}

pub action open_sample() {
  skip if running

  await ask_to_open(sample_book(calendar.today), "Open the sample?")
}

fn refuse_file(reason: Str) { show_refusal("That file can't be restored. {reason}") }

fn ask_to_open(replacement: Book, question: Str) {
  proved require is_sound(replacement)

  detail = if desk.is_unreadable {
    "This erases your saved book, which can't be read. Download it first if you may want it mended."
  } else if desk.current.is_sample {
    "This takes the place of the sample, and of anything that you've added to it."
  } else {
    "This takes the place of your book. Download a backup first if you may want that again."
  }

  if not await dialog.confirm(
    question,
    detail: detail,
    accept: "Replace the book",
    is_destructive: true,
  ) {
    return
  }

  desk.replace_book(replacement)
  router.push("/")
}
