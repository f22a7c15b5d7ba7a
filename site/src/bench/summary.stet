// The total, and the repairs that it's for.
import icons { Icon }
import ../figures { euros, hours_and_minutes }
import ../repairs { repair_of }
import ../shop

pub view Total() {
  estimate = shop.agreed_estimate
  is_agreed = shop.issued?.standing is some(:accepted(_))

  <section class="total" aria-label="Estimate">
    <p role="status">
      <small>
        if is_agreed { "Agreed total with VAT" } else { "Total with VAT" }
      </small>
      <strong id="total">{euros(estimate.total)}</strong>
    </p>
    <dl>
      <dt>"Labor, {hours_and_minutes(estimate.minutes)}"</dt>
      <dd>{euros(estimate.labor)}</dd>
      <dt>"Parts and seals"</dt>
      <dd>{euros(estimate.parts)}</dd>
      <dt>"VAT {shop.tariff.vat_percent}%"</dt>
      <dd>{euros(estimate.vat)}</dd>
    </dl>
  </section>
}

pub view Repairs() {
  <section class="panel" id="repairs">
    <h2>"Repairs"</h2>
    <ul>
      for part in shop.agreed_estimate.work.repairs {
        <li>
          <span class="title">{repair_of(part).title}</span>
          if shop.is_draft {
            <button
              class="ghost icon small"
              aria-label="Leave out: {part.label}"
              on.click={shop.drop(part)}
            >
              <Icon name={icons.x}/>
            </button>
          }
          if part == :element { <SeizedSwitch/> }
        </li>
      }
    </ul>
  </section>
}

view SeizedSwitch() {
  <label>
    <input
      type="checkbox"
      role="switch"
      disabled={not shop.is_draft}
      checked={shop.agreed_job.is_element_seized}
      on.change={shop.set_element_seized(checked)}
    />
    "It’s seized, so the boiler comes out too"
  </label>
}
