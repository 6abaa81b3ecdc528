// The form in which a parish gives its own figures. Their types say what's allowed, and why not.
import ../console
import ../lens
import ./modal { Modal }
import ./restart

pub view Planning() {
  var goal = console.figures.goal_text()

  live figures = console.figures

  <Modal title="Plan our own project" is_narrow={true}>
    <p>"It opens on 1 February with nothing read, so that you can set the checking beforehand."</p>
    <form on.submit={restart.with_figures(form)}>
      <fieldset name="pages">
        <div class="pair">
          <Count label="Pages of births" name="pages.births" count={@figures.pages.births}/>
          <Count
            label="Pages of marriages"
            name="pages.marriages"
            count={@figures.pages.marriages}
          />
        </div>
      </fieldset>
      <p class="muted hint">"Up to 80 of each. A page is twelve lines and one year, from 1811."</p>
      <div class="pair">
        <Count label="Readers" name="readers" count={@figures.readers}/>
        <Count label="Experts" name="experts" count={@figures.experts}/>
      </div>
      <div class="pair">
        <div>
          <label>
            "Deadline"
            <input name="deadline" type="date" value={@figures.deadline}/>
          </label>
        </div>
        <div>
          <label>
            "Error goal, in percent"
            // A comma is the decimal point in Swedish, whatever the browser's language is.
            <input
              name="error_goal"
              inputmode="decimal"
              value={edit @goal}
              form-value={@goal.replace(",", ".")}
            />
          </label>
        </div>
      </div>
      <footer>
        <button type="button" on.click={lens.close()}>"Keep this project"</button>
        <button class="primary">"Start the project"</button>
      </footer>
    </form>
  </Modal>
}

// A field's message comes after its label, so the two have a box to themselves.
view Count(label: Str, name: Literal, count: Int) {
  <div>
    <label>{label} <input name={name} inputmode="numeric" value={count}/></label>
  </div>
}
