// The note above the gauges: the task at the start, and the verdict at the end.
import ../console
import ../lens
import ../sim/calendar { day_text }
import ../sim/figures { Figures }
import ../sim/session { Session }
import ./restart

pub view Notice() {
  live day = console.session.project.day
  live now = console.session.now()
  live entry_count = console.session.project.entry_count()

  if console.has_lost_the_save {
    <p class="panel notice unreadable" role="alert">
      "The project that was saved in this browser couldn't be read, so this is a new one."
    </p>
  }
  if console.outcome != :under_way {
    <section
      class="panel notice ending"
      role="status"
      class.is-won={console.outcome == :finished and is_won(@day, @now.wrong, console.figures)}
    >
      <p>
        match console.outcome {
          :finished => <b>
            {headline(@day, @now.wrong, console.figures)}
          </b> " {account_of(console.session)}"
          :stuck => <b>"The project is stuck."</b> " {why_stuck(console.session)}"
          else => <b>
            "The parish has given up."
          </b> " After three years, {@now.published.with_commas()} of {@entry_count.with_commas()} entries are published."
        }
      </p>
      <button on.click={restart.same_parish()}>"Try this parish again"</button>
      <button class="primary" on.click={restart.new_parish()}>"Try new books"</button>
    </section>
  } else if @day == console.opening_day {
    <section class="panel notice">
      <p>
        <b>"You're the new coordinator."</b>
        " {task_of(console.figures)} "
        "Adjust the checking, find out which readers to trust, and press Run."
      </p>
      <button class="small" on.click={lens.open(:guide)}>"How it works"</button>
      <button class="small" on.click={lens.open(:planning)}>"Plan our own project…"</button>
    </section>
  }
}

fn why_stuck(session: Session) -> Text {
  missing = session.project.entry_count() - session.now().published
  advice = if session.project.can_anyone_join() {
    " A newcomer would help, and you can take one on under Volunteers."
  } else {
    ""
  }

  "Nobody who is left may take the last {missing.with_noun("entry", "entries")}, and nothing is published on one person's reading.{advice}"
}

fn account_of(session: Session) -> Text {
  published_on = session.all_published_since() else panic("a finished project has every entry")
  (day, wrong) = (session.project.day, session.now().wrong)
  checking = if day > published_on { " Checking them went on until {day_text(day)}." } else { "" }
  "All {session.project.entry_count().with_commas()} entries were published by {day_text(published_on)}, and {wrong} of them would mislead a family historian.{checking}"
}

fn is_won(day: Int, wrong: Int, figures: Figures) -> Bool {
  figures.is_on_time(day) and figures.is_accurate_enough(wrong)
}

fn headline(day: Int, wrong: Int, figures: Figures) -> Str {
  verdict(figures.is_on_time(day), figures.is_accurate_enough(wrong), figures.is_due_at_midsummer())
}

table verdict(is_on_time: Bool, is_accurate: Bool, is_due_at_midsummer: Bool) -> Str {
  true  | true  | true  => "Glad midsommar! You met both goals."
  true  | true  | false => "You met both goals."
  true  | false | _     => "On time, but with too many errors."
  false | true  | true  => "Accurate, but too late for Midsummer."
  false | true  | false => "Accurate, but too late for the deadline."
  false | false | _     => "Late, and with too many errors."
}

fn task_of(figures: Figures) -> Text {
  date = if figures.is_due_at_midsummer() { "" } else { ", {day_text(figures.deadline_day())}" }
  "The parish wants its index by {figures.deadline_name()}{date}, with at most {figures.goal_text()}% of it wrong."
}
