// Prices a job.
import ./job { Job }
import ./tariff { Tariff }
import ./work { Work, work_for }

pub data Estimate { work: Work, labor: Int, parts: Int, vat: Int, total: Int }

pub fn Estimate.subtotal(self) -> Int { @labor + @parts }

pub fn estimate_for(job: Job, tariff: Tariff) -> Estimate {
  claim never panics
  claim result.work == work_for(job)
  claim result.labor == tariff.labor_for(result.work.minutes)
  claim result.parts == result.work.items.sum(item => tariff.price_of(item))
  claim result.vat == tariff.vat_on(result.labor + result.parts)
  claim result.total == result.labor + result.parts + result.vat

  // Even with free parts, a repair costs its final test, so its price can be divided by.
  claim job.worn.is_empty() or result.total > 0

  // No total is negative, and none is so large that comparing two could overflow.
  claim 0 <= result.total <= 10_000_000_000

  work = work_for(job)

  // Labor and VAT are each rounded once, on their totals.
  labor = tariff.labor_for(work.minutes)
  parts = work.items.sum(item => tariff.price_of(item))
  vat = tariff.vat_on(labor + parts)
  Estimate { work, labor, parts, vat, total: labor + parts + vat }
}
