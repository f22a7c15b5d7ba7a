// The terms as they were saved before there was a minimum charge.
import json { Json }
import ../tariff { HourlyRate, Item, Percent, Price, Tariff }
import ./issued { Terms }

pub data TariffV1 {
  hourly_rate: HourlyRate = 4500,
  vat_percent: Percent = 22,
  own_prices: Map<Item, Price> = Map(),
}

pub TariffV1 is Json

pub data TermsV1 { name: Text, address: Text, tariff: TariffV1 }
pub TermsV1 is Json

// An issued copy never changes, so one that had no minimum mustn't be given the usual one.
pub fn TermsV1.with_no_minimum(self) -> Terms {
  claim result.tariff.minimum_minutes == 0
  claim result.name == @name and result.address == @address
  claim result.tariff.hourly_rate == @tariff.hourly_rate
  claim result.tariff.vat_percent == @tariff.vat_percent
  claim result.tariff.own_prices == @tariff.own_prices

  tariff = Tariff {
    hourly_rate: @tariff.hourly_rate,
    minimum_minutes: 0,
    vat_percent: @tariff.vat_percent,
    own_prices: @tariff.own_prices,
  }

  Terms { name: @name, address: @address, tariff }
}
