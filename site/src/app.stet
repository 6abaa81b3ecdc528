import ./views/gauges { Gauges }
import ./views/masthead { Masthead }

view Page() {
  <div class="console">
    <Masthead/>
    <Gauges/>
  </div>
}
