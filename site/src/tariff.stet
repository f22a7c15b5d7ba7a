// What the workshop charges. Money is counted in euro cents throughout.
import json { Json }
import ./parts { Part }
import ./repairs { repair_of }
import ./seals { Seal }

pub type HourlyRate = Int where 100 <= it <= 100_000
pub type MinimumMinutes = Int where 0 <= it <= 240
pub type Percent = Int where 0 <= it <= 100
pub type Price = Int where 0 <= it <= 1_000_000

pub const usual_minimum = 30

// Something that's taken from the shelf.
pub type Item = spare(Part) | seal(Seal)
pub Item is Json

pub fn Item.label(self) -> Str {
  match self {
    :spare(part) => repair_of(part).spare
    :seal(seal) => seal.label
  }
}

pub fn Item.list_price(self) -> Price {
  match self {
    :spare(part) => repair_of(part).cents
    :seal(seal) => seal.cents
  }
}

pub data Tariff {
  hourly_rate: HourlyRate = 4500,
  // The least labor that a visit is charged for.
  minimum_minutes: MinimumMinutes = usual_minimum,
  vat_percent: Percent = 22,
  own_prices: Map<Item, Price> = Map(),
}

pub Tariff is Json

pub fn Tariff.price_of(self, item: Item) -> Price {
  claim if @own_prices.get(item) is some(own) { result == own } else { result == item.list_price() }

  @own_prices.get(item) else item.list_price()
}

// With no price, the item goes back to its list price.
pub fn Tariff.set_price(edit self, item: Item, price: Price?) {
  claim @price_of(item) == (price else item.list_price())
  claim every other: Item {
    other == item or @price_of(other) == (old self).price_of(other)
  }

  claim @hourly_rate == old @hourly_rate and @vat_percent == old @vat_percent
  claim @minimum_minutes == old @minimum_minutes

  if price is some(own) { @own_prices[item] = own } else { _ = @own_prices.swap_remove(item) }
}

// The same prices, with the list's written in, so that a new price list won't change them.
pub fn Tariff.fixed(self) -> Tariff {
  claim every item: Item { result.own_prices.get(item) == @price_of(item) }
  claim result.hourly_rate == @hourly_rate and result.vat_percent == @vat_percent
  claim result.minimum_minutes == @minimum_minutes

  var own_prices = Map<Item, Price>()
  for at, part in Part.all {
    invariant every done in Part.all[..at] {
      own_prices.get(:spare(done)) == @price_of(:spare(done))
    }

    own_prices[:spare(part)] = @price_of(:spare(part))
  }

  for at, seal in Seal.all {
    invariant every part: Part { own_prices.get(:spare(part)) == @price_of(:spare(part)) }
    invariant every done in Seal.all[..at] { own_prices.get(:seal(done)) == @price_of(:seal(done)) }

    own_prices[:seal(seal)] = @price_of(:seal(seal))
  }

  Tariff { ..self, own_prices }
}

pub fn Tariff.labor_for(self, minutes: Int) -> Int {
  // It's the nearest cent, and half a cent goes up.
  claim if minutes >= 0 { -30 < 60 * result - minutes * @hourly_rate <= 30 }

  (minutes * @hourly_rate + 30) / 60
}

pub fn Tariff.vat_on(self, net: Int) -> Int {
  claim if net >= 0 { -50 < 100 * result - net * @vat_percent <= 50 }

  (net * @vat_percent + 50) / 100
}
