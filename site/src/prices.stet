// The screen where the workshop sets its letterhead, its rate and its own prices.
import fields
import extra/data_table
import widgets/toasts
import ./figures { euros, read_amount, typed_amount }
import ./parts { Part }
import ./saved_work
import ./seals { Seal }
import ./settings
import ./tariff { HourlyRate, Item, MinimumMinutes, Percent, Price }

pub view Prices() {
  <div class="prices">
    <Settings/>
    <PriceList/>
  </div>
}

view Settings() {
  <section class="panel">
    <h2>"Your workshop"</h2>
    <label>
      "Workshop name"
      <input value={saved_work.workshop.name} on.input={settings.set_workshop_name(value)}/>
    </label>
    <label>
      "Address, phone and VAT number"
      <textarea
        value={saved_work.workshop.address}
        on.input={settings.set_address(value)}
      ></textarea>
    </label>
    <label>
      "Euros an hour, before VAT"
      <NumberField
        inputmode="decimal"
        text={typed_amount(saved_work.workshop.tariff.hourly_rate)}
        on.enter={enter_rate(value)}
      />
    </label>
    <label>
      "Minimum labor, minutes"
      <NumberField
        inputmode="numeric"
        text="{saved_work.workshop.tariff.minimum_minutes}"
        on.enter={enter_minimum(value)}
      />
    </label>
    <label>
      "VAT percent"
      <NumberField
        inputmode="numeric"
        text="{saved_work.workshop.tariff.vat_percent}"
        on.enter={enter_vat(value)}
      />
    </label>
    <p class="muted">"These are kept in this browser, and apply to every draft."</p>
  </section>
}

// A half-typed number mustn't be charged, so an entry only counts once its field or the page is
// left.
view NumberField(text: Str, on.enter: Text, ...input) {
  var typed: Text? = none

  fn finish() {
    if @typed.take() is some(entry) { on.enter(entry) }
  }

  task finish_as_page_is_left {
    run while @typed is not none

    // The first of these comes soonest, which leaves time for the copy that outlasts a crash.
    await Window.wait_for(["beforeunload", "pagehide", "visibilitychange"])
    finish()
  }

  <input
    value={@typed else text}
    on.input={@typed = value}
    on.change={finish()}
    on.blur={finish()}
    ...
  />
}

fn enter_rate(typed: Str) {
  if read_amount(typed) is some(cents) and HourlyRate.of(cents) is some(rate) {
    settings.set_hourly_rate(rate)
  } else {
    toasts.show("The rate wasn’t changed. Enter one from 1 to 1000 euros.", kind: :error)
  }
}

// A field that held a number would never pass on a bad entry, and would go on showing it.
fn enter_vat(typed: Str) {
  if typed.trim().to_int() is some(number) and Percent.of(number) is some(percent) {
    settings.set_vat(percent)
  } else {
    toasts.show("The VAT wasn’t changed. Enter a whole number from 0 to 100.", kind: :error)
  }
}

fn enter_minimum(typed: Str) {
  if typed.trim().to_int() is some(number) and MinimumMinutes.of(number) is some(minutes) {
    settings.set_minimum(minutes)
  } else {
    toasts.show("The minimum wasn’t changed. Enter a whole number from 0 to 240.", kind: :error)
  }
}

data Stock { name: Text, position: Size }
Stock is fields.Fields

const items: List<Item> =
  Part.all.map(part => Item.spare(part)) + Seal.all.map(seal => Item.seal(seal))

const stock: List<Stock> =
  List.filled_by(items.size, position => Stock { name: items[position].label(), position })

view PriceList() {
  live columns = [
    data_table.column("name", "Spare or seal", cell_class: "wrap"),
    data_table.column("list", "List price", numeric: true, has_data: false),
    data_table.column("own", "Your price", numeric: true, has_data: false),
  ]
  live table = data_table.table(stock, row => row.name, @columns)

  <section class="panel lines">
    <h2>"Spares and seals"</h2>
    <p class="muted">"The list prices are only examples. Enter your own, before VAT."</p>
    <data_table.Search table={@table} label="Search the price list"/>
    <data_table.Table table={@table} label="Price list" cards={false}>
      view cell(row, field) {
        match field {
          "name" => <span class="title">{row.name}</span>
          "list" => "{euros(items[row.position].list_price())}"
          else => <OwnPrice item={items[row.position]}/>
        }
      }
    </data_table.Table>
    <data_table.Footer table={@table}/>
  </section>
}

view OwnPrice(item: Item) {
  price = saved_work.workshop.tariff.own_prices.get(item).map(cents => typed_amount(cents)) else ""

  <NumberField
    class="own-price"
    inputmode="decimal"
    aria-label="Your price: {item.label()}"
    text={price}
    on.enter={enter_price(item, value)}
  />
}

fn enter_price(item: Item, typed: Str) {
  if typed.is_blank() {
    settings.set_price(item, none)
  } else if read_amount(typed) is some(cents) and Price.of(cents) is some(price) {
    settings.set_price(item, price)
  } else {
    toasts.show("The price wasn’t changed. Enter one from 0 to 10000 euros.", kind: :error)
  }
}
