// A row of either of Plans' tables: a choice, and what's forecast for it.
import fields

import ../console
import ../sim/calendar { day_text }
import ../sim/forecast { Forecast }
import ./percent { percent_text }

// A table sorts by these fields. `finished` is none until the forecast has come.
pub data Row<Choice> {
  choice: Choice,
  name: Text,
  day: Int?,
  finished: Int?,
  error_percent: F64?,
  warning: Text?,
}

pub Row<Choice: fields.Fields> is fields.Fields

pub fn row_of<Choice: Key + Owned + Copy>(
  choice: Choice,
  name: Str,
  forecasts: Map<Choice, Forecast>,
) -> Row<Choice> {
  forecast = forecasts.get(choice)
  Row {
    choice,
    name,
    day: forecast?.finish?.likeliest,
    finished: forecast?.finished,
    error_percent: forecast?.finish?.error_percent,
    warning: forecast?.warning(console.outcome),
  }
}

pub fn Row.finish_text(self) -> Text {
  if @finished is none { return "…" }
  @day.map(day => day_text(day)) else "None in sight"
}

pub fn Row.rate_text(self) -> Text { @error_percent.map(it => percent_text(it)) else "–" }
