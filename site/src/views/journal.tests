import test_tabs { css }

import ../sim/samples { decided_at_takeover }
import ../visit { open_screen }

test "each kind of event is told in a sentence" {
  events: [Event] = [
    :handed_in(0, 1, 12, 0), :handed_in(1, 40, 1, 1), :taken_back(2, 0, 9), :settled(12, 13),
    :spot_checked(13, 0, true), :spot_checked(14, 0, false), :failed_test(3), :recalled(4, 1),
    :joined(5), :joined(14),
  ]

  project = Project(1)
  expect events.map(event => describe(project, event)) == [
    "Astrid Lind handed in 12 lines of Births 1812.",
    "Bengt Åkesson handed in 1 line of Marriages 1811, with 1 in dispute.",
    "Births 1811 was taken back from Cecilia Holm after 9 silent days.",
    "Margit Tegnér ruled on Births 1812, line 2.",
    "Ragnar Frisk spot-checked Births 1811, line 1, and corrected it.",
    "Ulla Cederlund spot-checked Births 1811, line 1, and upheld it.",
    "David Nyberg missed a test entry.",
    "Elsa Sjögren was recalled, which reopened 1 entry.",
    "Farid Rahimi joined as a reader.",
    "Ulla Cederlund joined as an expert.",
  ]
}

test "the newest note comes first" with test_tabs {
  tab = open_screen(:journal, story: decided_at_takeover([:recall(1)]))
  expect tab.texts(css(".journal h3"))[0] == "1 March"
  expect tab.texts(css(".journal .note"))[0]
    == "Bengt Åkesson was recalled, which reopened 0 entries."
}
