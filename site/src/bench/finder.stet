// Picks a part by its English or Italian name, which is easier than the drawing on a small screen.
import text_search
import widgets/combobox
import ../customer/italian
import ../parts { Part }
import ../shop

fn is_match(part: Part, typed: Str) -> Bool {
  text_search.contains("{part.label} {italian.names_of(part).part}", typed.trim())
}

pub view Finder() {
  var typed = ""
  live matches = Part.all
    .filter(part => not shop.agreed_job.worn.has(part) and is_match(part, @typed))
    .sorted_by(part => part.label)

  fn pick(part: Part) {
    shop.add(part)
    @typed = ""
  }

  <combobox.Combobox
    aria-label="Add a part by name"
    placeholder="Add a part by name, in English or Italian"
    no_options="No other part has that name."
    text={@typed}
    options={@matches}
    mode={:auto_highlight}
    on.input={@typed = value}
    on.pick={pick(value)}
  >
    view row(part) {
      <span>{part.label}</span>
      <small class="muted" lang="it">{italian.names_of(part).part}</small>
    }
  </combobox.Combobox>
}
