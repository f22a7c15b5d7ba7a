// The screen where the mechanic fills in the customer's copy and prints it.
import icons { Icon }
import ../book/which { WhichIsOpen }
import ../figures { euros }
import ../saved_work
import ../settings
import ../shop
import ./answer { CustomersAnswer }
import ./issue_buttons { IssueButton, ReviseButton }
import ./paper { Paper }
import ./wording { Language }

pub view CustomerCopy(on.go_to_bench) {
  if shop.printed_job.worn.is_empty() {
    <div class="panel empty">
      <WhichIsOpen/>
      <h2>"There’s nothing to quote yet"</h2>
      <button class="primary" on.click={on.go_to_bench()}>"Pick the worn parts"</button>
    </div>
    return
  }

  <div class="customer-copy">
    <Controls on.go_to_bench={on.go_to_bench()}/>
    <Paper language={saved_work.workshop.language}/>
  </div>
}

view Controls(on.go_to_bench) {
  <section class="panel controls" aria-label="What the copy says">
    <WhichIsOpen/>
    if shop.is_draft { <Names/> }
    <div class="segmented" role="group" aria-label="Language">
      for language in Language.all {
        <button
          aria-pressed={saved_work.workshop.language == language}
          on.click={settings.set_language(language)}
        >
          {language.label}
        </button>
      }
    </div>
    if not shop.suggestions.is_empty() { <OfferChoices/> }
    if shop.is_draft { <IssueButton/> }
    <button class.primary={not shop.is_draft} on.click={Window.print()}>
      <Icon name={icons.printer}/>"Print"
    </button>
    if shop.issued is some(issued) {
      if issued.standing != :replaced { <ReviseButton on.go_to_bench={on.go_to_bench()}/> }
      <CustomersAnswer key={shop.open_id} issued={issued}/>
    }
  </section>
}

view Names() {
  <label>
    "Customer" <input value={shop.ticket.customer} on.input={shop.set_customer(value)}/>
  </label>
  <label>
    "Machine"
    <input
      placeholder="Make, model, serial number"
      value={shop.ticket.machine}
      on.input={shop.set_machine(value)}
    />
  </label>
}

view OfferChoices() {
  <fieldset>
    <legend>"Jobs to offer"</legend>
    for suggestion in shop.suggestions {
      part = suggestion.part
      <label>
        <input
          type="checkbox"
          aria-label="Offer: {part.label}"
          checked={shop.offers.any(offer => offer.part == part)}
          on.change={shop.set_offered(part, checked)}
        />
        {part.label}
        <small>"+{euros(suggestion.price.now)}"</small>
      </label>
    }
  </fieldset>
}
