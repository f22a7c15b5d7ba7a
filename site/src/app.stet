import icons { Icon }
import widgets/dialog
import widgets/tabs
import widgets/toasts
import widgets/tooltips
import ./bench/bench { Bench }
import ./book/book { Book }
import ./book/estimates { Estimates }
import ./book/restoring
import ./book/shelf
import ./crash_copy
import ./customer/customer_copy { CustomerCopy }
import ./prices { Prices }
import ./saved_work
import ./settings
import ./shop

// Drafts that are deleted or restored over can't be brought back.
claim before restoring.restore_backup(_) { dialog.confirm returned true }
claim before shop.delete_draft(_) { dialog.confirm returned true }

// Nor can an estimate be taken back once it's issued.
claim before Book.issue(_, _, _, _, _, _) { dialog.confirm returned true }
claim before shelf.set_aside_unreadable() { dialog.confirm returned true }

table Screen | label: Str {
  bench      | "Bench"
  customer   | "Customer’s copy"
  estimates  | "Estimates"
  prices     | "Prices"
}

view Page() {
  var screen = Screen.bench

  fn start_draft() {
    shop.start_draft()
    @screen = :bench
  }

  fn open(id: Str) {
    shop.open(id)
    @screen = :bench
  }

  <header class="masthead">
    <h1><Icon name={icons.coffee}/>"While the Machine Is Open"</h1>
    <tabs.Tabs
      id="screens"
      aria-label="Screens"
      items={Screen.all}
      selected={@screen}
      on.select={@screen = value}
    >
      view label(choice) { <span>{choice.label}</span> }
    </tabs.Tabs>
    <button on.click={start_draft()}>
      <Icon name={icons.file_plus}/>"New estimate"
    </button>
  </header>
  <main>
    <Losses/>
    <tabs.Panel id="screens">
      match @screen {
        :bench => <Bench/>
        :customer => <CustomerCopy on.go_to_bench={@screen = :bench}/>
        :estimates => <Estimates on.open={open(value)}/>
        :prices => <Prices/>
      }
    </tabs.Panel>
  </main>
  <dialog.ConfirmDialog/>
  <toasts.ToastList/>
  <tooltips.Tooltips/>
}

action ask_to_go_on() {
  skip if running

  if await dialog.confirm(
    "Go on without the estimates that can’t be read?",
    detail: "Their numbers may be given out again.",
    accept: "Go on without them",
    is_destructive: true,
  ) {
    shelf.set_aside_unreadable() catch failure { toasts.show(failure.reason, kind: :error) }
  }
}

view Losses() {
  if shelf.is_unreadable {
    <p class="alert warning" role="alert">
      "Your issued estimates couldn’t be read, so no more can be issued. Restore a backup under Estimates."
      <button class="small" on.click={ask_to_go_on()}>"I have no backup"</button>
    </p>
  }
  if saved_work.were_prices_lost {
    <p class="alert warning" role="alert">
      "Your saved prices couldn’t be read, and went back to the list’s. Enter yours under Prices."
      <button class="small" on.click={settings.confirm_prices()}>"I’ve checked my prices"</button>
    </p>
  }
  if saved_work.were_drafts_lost {
    <p class="alert warning" role="alert">
      "Your draft estimates couldn’t be read. Pick their repairs and enter their customers again."
    </p>
  }
  if crash_copy.is_at_risk {
    <p class="alert warning" role="alert">
      "This browser can’t keep your drafts and prices safe from a crash. Check them, and save a backup."
    </p>
  }
}
