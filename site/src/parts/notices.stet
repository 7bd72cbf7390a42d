// What the clerk should know about the book itself, whichever screen is open.
import ../backups
import ../desk
import ./ahead { AheadNotice }

pub view Notices() {
  if desk.has_save_failed {
    <div class="alert danger notice" role="alert">
      <span>"This browser couldn't save your latest changes. They'll be lost when you leave."</span>
      <button class="small screen-only" on.click={backups.download()}>"Download them"</button>
    </div>
  } else if desk.is_unreadable {
    <div class="alert danger notice" role="alert">
      <span>
        "Your saved book can't be read, so this is the sample. Keep a copy, and then restore a backup or start over in Settings."
      </span>
      <button class="small screen-only" on.click={backups.download_unreadable()}>
        "Download what was saved"
      </button>
    </div>
  } else if desk.current.is_sample {
    <div class="alert notice screen-only">
      <span>"This is a sample, with made-up traders. Try anything you like."</span>
      <button class="small" on.click={backups.start_empty()}>"Start my own book"</button>
    </div>
  }
  <AheadNotice/>
}
