import icons { Icon }
import widgets/tooltips
import ./bench/bench { Bench }

view Page() {
  <header class="masthead">
    <h1><Icon name={icons.coffee}/>"While the Machine Is Open"</h1>
  </header>
  <main><Bench/></main>
  <tooltips.Tooltips/>
}
