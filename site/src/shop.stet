// The page's state: the machine that's on the bench, and all that follows from it.
import json { Json }
import storage
import ./estimate { estimate_for }
import ./job { Job }
import ./parts { Part }
import ./suggestions { suggestions_for }
import ./tariff { Tariff }

pub data Ticket { job: Job = Job {} }
pub Ticket is Json

live saved_ticket = storage.slot("ticket", Ticket {})

pub live ticket = @saved_ticket.value
pub live job = @ticket.job
pub live tariff = Tariff {}
pub live estimate = estimate_for(@job, @tariff)
pub live suggestions = suggestions_for(@job, @tariff)

pub fn toggle(part: Part) { @saved_ticket.change(it => it.job = it.job.toggling(part)) }

pub fn add(part: Part) { @saved_ticket.change(it => it.job = it.job.adding([part])) }

pub fn drop(part: Part) { @saved_ticket.change(it => it.job = it.job.dropping(part)) }

pub fn set_element_seized(is_seized: Bool) {
  @saved_ticket.change(it => it.job = it.job.with_element_seized(is_seized))
}
