// The colored label that says whether an estimate is a draft, or what has become of it.
import ./issued { State }

pub view StateBadge(state: State) {
  <span
    class="state badge"
    class.waiting={state == :waiting}
    class.warning={state == :expired}
    class.success={state == :accepted}
    class.danger={state == :declined}
  >
    {state.label}
  </span>
}
