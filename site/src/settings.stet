// The changes that the mechanic can make to the workshop's settings.
import ./customer/wording { Language }
import ./saved_work { change_workshop }
import ./tariff { HourlyRate, Item, MinimumMinutes, Percent, Price }

pub fn confirm_prices() { change_workshop(it => it.were_prices_lost = false) }

pub fn set_workshop_name(name: Str) { change_workshop(it => it.name = name) }

pub fn set_address(address: Str) { change_workshop(it => it.address = address) }

pub fn set_hourly_rate(rate: HourlyRate) { change_workshop(it => it.tariff.hourly_rate = rate) }

pub fn set_minimum(minutes: MinimumMinutes) {
  change_workshop(it => it.tariff.minimum_minutes = minutes)
}

pub fn set_vat(percent: Percent) { change_workshop(it => it.tariff.vat_percent = percent) }

pub fn set_price(item: Item, price: Price?) {
  change_workshop(it => it.tariff.set_price(item, price))
}

pub fn set_language(language: Language) { change_workshop(it => it.language = language) }
