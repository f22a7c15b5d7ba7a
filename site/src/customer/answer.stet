// Records what the customer said to an issued estimate.
import widgets/toasts
import ../book/book { Answer }
import ../book/issued { Issued }
import ../book/shelf
import ../figures { euros }
import ../parts { Part }
import ../shop

pub view CustomersAnswer(issued: Issued) {
  <section id="answer" aria-label="The customer’s answer">
    <h3>"The customer’s answer"</h3>
    match issued.standing {
      :unanswered => <Choice issued={issued}/>
      :accepted(offers) => {
        <Ticks issued={issued} ticked={offers}/>
        <TakeBack/>
      }
      :declined => <TakeBack/>
      :replaced => <p class="muted">
        "This has been replaced, so it can’t be answered or revised."
      </p>
    }
  </section>
}

view Choice(issued: Issued) {
  var ticked = List<Part>()

  fn toggle(part: Part) {
    if @ticked.has(part) { @ticked.retain(other => other != part) } else { @ticked.push(part) }
  }

  <Ticks issued={issued} ticked={@ticked} on.toggle={toggle(value)}/>
  <div class="choices">
    <button on.click={record(:accept(@ticked))}>"Accept"</button>
    <button on.click={record(:decline)}>"Decline"</button>
  </div>
}

view Ticks(issued: Issued, ticked: List<Part>, on.toggle: Part) {
  for offer in issued.offers() {
    <label>
      <input
        type="checkbox"
        aria-label="Accept: {offer.part.label}"
        checked={ticked.has(offer.part)}
        disabled={issued.standing != :unanswered}
        on.change={on.toggle(offer.part)}
      />
      {offer.part.label}
      <small>"+{euros(offer.price.now)}"</small>
    </label>
  }
  <p role="status">
    "Agreed total "<strong id="agreed">{euros(issued.total_with(ticked))}</strong>
  </p>
}

view TakeBack() {
  <button on.click={record(:take_back)}>"Take back the answer"</button>
}

fn record(answer: Answer) {
  shelf.answer(shop.open_id, answer) catch reason {
    toasts.show("The answer wasn’t changed. {reason}", kind: :error)
  }
}
