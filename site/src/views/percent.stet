// How an error rate is written, wherever it's shown.

pub fn percent_text(percent: F64) -> Text { "{percent.to_fixed(1)}%" }
