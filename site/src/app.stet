import ./views/checking { Checking }
import ./views/gauges { Gauges }
import ./views/masthead { Masthead }

view Page() {
  <div class="console">
    <Masthead/>
    <Gauges/>
    <div class="desk">
      <Checking/>
    </div>
  </div>
}
