// The screen where the workshop sets its letterhead, its rate and its own prices.
import fields
import extra/data_table
import ./figures { euros }
import ./parts { Part }
import ./seals { Seal }
import ./shop
import ./tariff { Item }

type Euros = Decimal(2)
type TypedRate = Euros where 1 <= it <= 1000, "Enter a rate from 1 to 1,000 euros."
type TypedPrice = Euros where 0 <= it <= 10_000, "Enter a price from 0 to 10,000 euros."

pub view Prices() {
  <div class="prices">
    <Settings/>
    <PriceList/>
  </div>
}

view Settings() {
  live rate: TypedRate = Euros.units(shop.tariff.hourly_rate)

  <section class="panel">
    <h2>"Your workshop"</h2>
    <label>
      "Workshop name" <input value={shop.workshop.name} on.input={shop.set_workshop_name(value)}/>
    </label>
    <label>
      "Address, phone and VAT number"
      <textarea value={shop.workshop.address} on.input={shop.set_address(value)}></textarea>
    </label>
    <label>
      "Euros an hour, before VAT"
      <input inputmode="decimal" value={@rate} on.change={shop.set_hourly_rate(value.units)}/>
    </label>
    <label>
      "VAT percent"
      <input inputmode="numeric" value={shop.tariff.vat_percent} on.change={shop.set_vat(value)}/>
    </label>
    <p class="muted">
      "These are kept in this browser, and apply to the estimate that’s open too."
    </p>
  </section>
}

data Stock { name: Text, position: Size }
Stock is fields.Fields

const items: List<Item> =
  Part.all.map(part => Item.spare(part)) + Seal.all.map(seal => Item.seal(seal))

const stock: List<Stock> =
  List.filled_by(items.size, position => Stock { name: items[position].label(), position })

view PriceList() {
  live columns = [
    data_table.column("name", "Spare or seal", cell_class: "wrap"),
    data_table.column("list", "List price", numeric: true, has_data: false),
    data_table.column("own", "Your price", numeric: true, has_data: false),
  ]
  live table = data_table.table(stock, row => row.name, @columns)

  <section class="panel lines">
    <h2>"Spares and seals"</h2>
    <p class="muted">"The list prices are only examples. Enter your own, before VAT."</p>
    <data_table.Search table={@table} label="Search the price list"/>
    <data_table.Table table={@table} label="Price list" cards={false}>
      view cell(row, field) {
        match field {
          "name" => <span class="title">{row.name}</span>
          "list" => "{euros(items[row.position].list_price())}"
          else => <OwnPrice item={items[row.position]}/>
        }
      }
    </data_table.Table>
    <data_table.Footer table={@table}/>
  </section>
}

view OwnPrice(item: Item) {
  live price: TypedPrice? = if shop.tariff.own_prices.get(item) is some(cents) {
    Euros.units(cents)
  } else {
    none
  }

  <input
    class="own-price"
    inputmode="decimal"
    aria-label="Your price: {item.label()}"
    value={@price}
    on.change={shop.set_price(item, value?.units)}
  />
}
