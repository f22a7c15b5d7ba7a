import icons { Icon }
import widgets/dialog
import widgets/tabs
import widgets/toasts
import widgets/tooltips
import ./bench/bench { Bench }
import ./customer/customer_copy { CustomerCopy }
import ./prices { Prices }
import ./shop
import ./ticket { Ticket }

// A cleared estimate can't be brought back.
claim before shop.start_new_ticket() { dialog.confirm returned true }

table Screen | label: Str {
  bench      | "Bench"
  customer   | "Customer’s copy"
  prices     | "Prices"
}

view Page() {
  var screen = Screen.bench

  action start_over() {
    skip if running

    detail = "This one’s repairs and customer will be cleared. Your prices are kept."
    if await dialog.confirm(
      "Start a new estimate?",
      detail: detail,
      accept: "Clear it",
      decline: "Keep it",
    ) {
      shop.start_new_ticket()
      @screen = :bench
    }
  }

  <header class="masthead">
    <h1><Icon name={icons.coffee}/>"While the Machine Is Open"</h1>
    <tabs.Tabs
      id="screens"
      aria-label="Screens"
      items={Screen.all}
      selected={@screen}
      on.select={@screen = value}
    >
      view label(choice) { <span>{choice.label}</span> }
    </tabs.Tabs>
    <button disabled={shop.ticket == Ticket {}} on.click={start_over()}>
      <Icon name={icons.file_plus}/>"New estimate"
    </button>
  </header>
  <main>
    <Losses/>
    <tabs.Panel id="screens">
      match @screen {
        :bench => <Bench/>
        :customer => <CustomerCopy on.go_to_bench={@screen = :bench}/>
        :prices => <Prices/>
      }
    </tabs.Panel>
  </main>
  <dialog.ConfirmDialog/>
  <toasts.ToastList/>
  <tooltips.Tooltips/>
}

view Losses() {
  if shop.were_prices_lost {
    <p class="alert warning" role="alert">
      "Your saved prices couldn’t be read, and went back to the list’s. Enter yours under Prices."
      <button class="small" on.click={shop.confirm_prices()}>"I’ve checked my prices"</button>
    </p>
  }
  if shop.was_ticket_lost {
    <p class="alert warning" role="alert">
      "Your saved estimate couldn’t be read. Pick its repairs and enter its customer again."
    </p>
  }
}
