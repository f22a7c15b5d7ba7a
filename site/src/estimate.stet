// Prices a job.
import ./job { Job }
import ./tariff { Tariff }
import ./work { Work, work_for }

// `minutes` are those that are charged, and `work` has those that the job really takes.
pub data Estimate { work: Work, minutes: Int, labor: Int, parts: Int, vat: Int, total: Int }

pub fn Estimate.subtotal(self) -> Int { @labor + @parts }

// The minutes that the minimum charge adds.
pub fn Estimate.top_up(self) -> Int { @minutes - @work.minutes }

pub fn estimate_for(job: Job, tariff: Tariff) -> Estimate {
  claim never panics
  claim result.work == work_for(job)

  // A visit pays for the greater of its own minutes and the minimum. No repair means no visit.
  claim if job.worn.is_empty() {
    result.minutes == 0 and result.total == 0
  } else if result.work.minutes < tariff.minimum_minutes {
    result.minutes == tariff.minimum_minutes
  } else {
    result.minutes == result.work.minutes
  }

  claim result.labor == tariff.labor_for(result.minutes)
  claim result.parts == result.work.items.sum(item => tariff.price_of(item))
  claim result.vat == tariff.vat_on(result.labor + result.parts)
  claim result.total == result.labor + result.parts + result.vat

  // Even with free parts, a repair costs its final test, so its price can be divided by.
  claim job.worn.is_empty() or result.total > 0

  // No total is negative, and none is so large that comparing two could overflow.
  claim 0 <= result.total <= 10_000_000_000

  work = work_for(job)
  minutes = if job.worn.is_empty() { 0 } else { max(work.minutes, tariff.minimum_minutes) }

  // Labor and VAT are each rounded once, on their totals.
  labor = tariff.labor_for(minutes)
  parts = work.items.sum(item => tariff.price_of(item))
  vat = tariff.vat_on(labor + parts)
  Estimate { work, minutes, labor, parts, vat, total: labor + parts + vat }
}
