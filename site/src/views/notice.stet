// The note above the gauges: the task at the start, and the verdict at the end.
import ../console
import ../lens
import ../sim/calendar { day_text, goal_day, goal_error_percent, is_accurate_enough }
import ../sim/session { Session, takeover_day }
import ./restart

pub view Notice() {
  live day = console.session.project.day
  live now = console.session.now()
  live entry_count = console.session.project.entry_count()

  if console.has_lost_the_save {
    <p class="panel notice unreadable" role="alert">
      "The project that was saved in this browser couldn't be read, so this is a new one."
    </p>
  }
  if console.outcome != :under_way {
    <section
      class="panel notice ending"
      role="status"
      class.is-won={console.outcome == :finished and is_won(@day, @now.wrong, @entry_count)}
    >
      <p>
        match console.outcome {
          :finished => <b>
            {headline(@day, @now.wrong, @entry_count)}
          </b> " {account_of(console.session)}"
          :stuck => <b>
            "The project is stuck."
          </b> " Nobody who is left may take the last {(@entry_count - @now.published).with_noun("entry", "entries")}, and nothing is published on one person's reading."
          else => <b>
            "The parish has given up."
          </b> " After three years, {@now.published.with_commas()} of {@entry_count.with_commas()} entries are published."
        }
      </p>
      <button on.click={restart.same_parish()}>"Try this parish again"</button>
      <button class="primary" on.click={restart.new_parish()}>"Try new books"</button>
    </section>
  } else if @day == takeover_day {
    <section class="panel notice">
      <p>
        <b>"You're the new coordinator."</b>
        " The parish wants its index by Midsummer, with at most {goal_error_percent}% of it wrong. "
        "Adjust the checking, find out which readers to trust, and press Run."
      </p>
      <button class="small" on.click={lens.open(:guide)}>"How it works"</button>
    </section>
  }
}

fn account_of(session: Session) -> Text {
  published_on = session.all_published_since() else panic("a finished project has every entry")
  (day, wrong) = (session.project.day, session.now().wrong)
  checking = if day > published_on { " Checking them went on until {day_text(day)}." } else { "" }
  "All {session.project.entry_count().with_commas()} entries were published by {day_text(published_on)}, and {wrong} of them would mislead a family historian.{checking}"
}

fn is_won(day: Int, wrong: Int, entry_count: Int) -> Bool {
  day <= goal_day and is_accurate_enough(wrong, entry_count)
}

fn headline(day: Int, wrong: Int, entry_count: Int) -> Str {
  verdict(day <= goal_day, is_accurate_enough(wrong, entry_count))
}

table verdict(is_on_time: Bool, is_accurate: Bool) -> Str {
  true  | true  => "Glad midsommar! You met both goals."
  true  | false => "On time, but with too many errors."
  false | true  => "Accurate, but too late for Midsummer."
  false | false => "Late, and with too many errors."
}
