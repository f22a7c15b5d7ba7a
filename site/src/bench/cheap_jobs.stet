// The suggested repairs, each with what it would add to the total.
import icons { Icon }
import ../figures { euros }
import ../repairs { repair_of }
import ../shop
import ../suggestions { Suggestion }

pub view CheapJobs() {
  if shop.suggestions.is_empty() {
    <p class="muted">"No other job has become cheap."</p>
    return
  }

  <p class="muted">"At least half of their labor is already covered. Prices include VAT."</p>
  <ul id="suggestions">
    for suggestion in shop.suggestions { <CheapJob suggestion={suggestion}/> }
  </ul>
}

view CheapJob(suggestion: Suggestion) {
  (part, price) = (suggestion.part, suggestion.price)

  <li>
    <div>
      <span class="title">{repair_of(part).title}</span>
      <strong class="now">"+{euros(price.now)}"</strong>
      <span class="bar"><span style.width="{price.percent()}%"></span></span>
      <small class="later">"{euros(price.later)} later"</small>
    </div>
    <button class="small" aria-label="Add: {part.label}" on.click={shop.add(part)}>
      <Icon name={icons.plus}/>"Add"
    </button>
  </li>
}
