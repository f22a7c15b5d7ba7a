import icons { Icon }
import widgets/tabs
import widgets/tooltips
import ./bench/bench { Bench }
import ./customer/customer_copy { CustomerCopy }
import ./prices { Prices }

table Screen | label: Str {
  bench      | "Bench"
  customer   | "Customer’s copy"
  prices     | "Prices"
}

view Page() {
  var screen = Screen.bench

  <header class="masthead">
    <h1><Icon name={icons.coffee}/>"While the Machine Is Open"</h1>
    <tabs.Tabs
      id="screens"
      aria-label="Screens"
      items={Screen.all}
      selected={@screen}
      on.select={@screen = value}
    >
      view label(choice) { <span>{choice.label}</span> }
    </tabs.Tabs>
  </header>
  <main>
    <tabs.Panel id="screens">
      match @screen {
        :bench => <Bench/>
        :customer => <CustomerCopy on.go_to_bench={@screen = :bench}/>
        :prices => <Prices/>
      }
    </tabs.Panel>
  </main>
  <tooltips.Tooltips/>
}
