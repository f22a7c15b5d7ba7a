// The mechanic's screen: the drawing, and the estimate that grows beside it.
import widgets/tabs
import ../book/which { WhichIsOpen }
import ../drawing/sheet { DrawingSheet }
import ../parts { Part }
import ../shop
import ./breakdown { Labor, PartsList }
import ./cheap_jobs { CheapJobs }
import ./finder { Finder }
import ./summary { Repairs, Total }

pub view Bench() {
  <div class="bench">
    <DrawingSheet/>
    <div class="side" tabindex="-1">
      <WhichIsOpen/>
      <Total/>
      if shop.is_draft { <div class="finder"><Finder/></div> }
      if shop.agreed_job.worn.is_empty() {
        <Welcome/>
      } else {
        <Repairs/>
        <Details/>
      }
    </div>
  </div>
}

table Detail | label: Str {
  cheap      | "While it’s open"
  labor      | "Comes off"
  parts      | "Parts"
}

fn count_for(detail: Detail) -> Int {
  match detail {
    :cheap => shop.suggestions.size
    :labor => shop.agreed_estimate.work.removals.size
    :parts => shop.agreed_estimate.work.items.size
  }
}

view Details() {
  var chosen = Detail.cheap
  live details = Detail.all.filter(detail => detail != :cheap or shop.is_draft)
  live shown = if @details.has(@chosen) { @chosen } else { :labor }

  <section class="panel">
    <tabs.Tabs
      id="details"
      aria-label="Details"
      items={@details}
      selected={@shown}
      on.select={@chosen = value}
    >
      view label(detail) {
        <span>{detail.label}</span>
        <span class="badge">{count_for(detail)}</span>
      }
    </tabs.Tabs>
    <tabs.Panel id="details" class="details">
      match @shown {
        :cheap => <CheapJobs/>
        :labor => <Labor/>
        :parts => <PartsList/>
      }
    </tabs.Panel>
  </section>
}

const complaints: List<(Text, Part)> = [
  ("It trips the power", :element),
  ("The steam wand drips", :steam_tap),
  ("It’s loud, and the coffee trickles", :pump),
  ("It’s full of scale", :boiler),
]

view Welcome() {
  <section class="panel">
    <h2>"What’s worn?"</h2>
    <p>
      "Click a part in the drawing. Everything in its way is gathered here and charged once, "
      "with the seals that can’t go back in. Then you’ll see which other jobs have become cheap."
    </p>
    <p class="muted">"Or start from what the customer said:"</p>
    for (complaint, part) in complaints key part {
      <button class="complaint" on.click={shop.add(part)}>
        <q>{complaint}</q>
        <small>{part.label}</small>
      </button>
    }
  </section>
}
