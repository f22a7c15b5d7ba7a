// Saves a backup, and restores one.
import icons { Icon }
import json
import uploads
import widgets/dialog
import widgets/toasts
import ../calendar
import ../storage_failure { StorageFailure }
import ./backup { Unreadable, read_backup }
import ./book { NotInBackup }
import ./restoring { make_backup, restore_backup }
import ./shelf

pub view BackupButtons() {
  <button disabled={shelf.is_unreadable} on.click={save_backup()}>
    <Icon name={icons.download}/>"Save a backup"
  </button>
  <uploads.FileButton
    accept=".json"
    multiple={false}
    on.files={for file in value { ask_to_restore(file) }}
  >
    <Icon name={icons.upload}/>"Restore"
  </uploads.FileButton>
}

fn save_backup() {
  text = json.encode(make_backup())
  Files.download(Files.from_bytes("estimates-{calendar.today}.json", "application/json", text))
}

action ask_to_restore(file: File) {
  skip if running

  await restore_from(file) catch e {
    reason: Text = match e {
      Unreadable(unreadable) => "That file can’t be wholly read as a backup ({unreadable.detail})."
      NotInBackup(lost) => "That file lacks {lost.number.label()}, as it was issued in this book."
      StorageFailure(failure) => failure.reason
    }

    toasts.show("Nothing was restored. {reason}", kind: :error)
  }
}

fn restore_from(file: File) {
  text = await Files.read_text(file) else fail Unreadable { detail: "it isn’t text" }
  backup = read_backup(text)
  shelf.check_nothing_is_lost(backup.book)
  if await dialog.confirm(
    "Restore {Files.name(file)}?",
    detail: "Your drafts, your customers’ answers, your prices and your letterhead will be replaced with the file’s.",
    accept: "Restore it",
    decline: "Keep mine",
    is_destructive: true,
  ) {
    restore_backup(backup)
    toasts.show("The backup was restored.")
  }
}
