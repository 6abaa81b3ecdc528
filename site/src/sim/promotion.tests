// Making a reader an expert, which touches the project, its session and the day's work.
import ../rules/entry { VolunteerId }
import ./calendar { day_text, last_day }
import ./desk { Desk }
import ./figures { Figures }
import ./parish { Pages }
import ./policy { Policy }
import ./project { answer_count }
import ./samples { a_reader, an_expert, with_only }
import ./session { Session }
import ./staffing { doubtful_readers }
import ./story { Dated, Decision, Seed, Story, takeover_day }
import ./volunteer

// Readers of the first parish, and its first expert.
const bengt = 1
const cecilia = 2
const elsa = 4
const margit = 12

fn expect_to_be_refused(take session: Session, volunteer: VolunteerId) {
  before = copy session
  session.decide(:promote(volunteer))
  expect session.story == before.story and session.project.index == before.project.index
  expect session.project.desks == before.project.desks
}

test "a promotion shelves the page in hand, and changes nothing else today" {
  var session = Session(Story {})
  before = copy session.project
  sheet = before.desks[bengt].sheet else panic("he has a page in hand")
  session.decide(:promote(bengt))
  project = session.project
  expect project.index.experts == [12, 13, 14, bengt] and project.team == before.team
  expect project.index.entries == before.index.entries
  expect project.desks[bengt] == Desk { ..before.desks[bengt], sheet: none }
  expect project.holders_of(sheet.page) == before.holders_of(sheet.page).filter(id => id != bengt)
  expect project.journal.last_items(1).map(it => it.event) == [:promoted(bengt)]
}

test "the promoted rule and make spot checks, and read pages only if experts do" {
  (reader, experts_read) = (each(bengt, cecilia), each(false, true))
  var session = Session(Story {})
  session.decide(:promote(reader))
  read_before = session.project.desks[reader].lines_read

  // One ruling or check takes Bengt's whole evening, so he's only idle while those are few.
  session.decide(:set_policy(Policy { route: :more_readers, experts_read }))
  session.advance(21)
  session.decide(:set_policy(Policy { route: :third_reader, spot_check_percent: 10, experts_read }))
  session.advance(last_day)
  project = session.project
  expect project.outcome() == :finished
  expect answer_count(project, reader, :ruling) > project.desks[reader].spot_checks > 0
  expect (answer_count(project, reader, :reading) > read_before) == experts_read
}

test "Elsa takes no page while disputes are waiting for her" {
  var session = Session(Story {})
  session.decide(:set_policy(Policy { experts_read: true }))
  session.decide(:promote(elsa))
  session.advance(3)
  expect day_text(session.project.day) == "4 March" and session.project.desks[elsa].sheet is none
  expect answer_count(session.project, elsa, :ruling) == 1
  session.advance(24)
  expect answer_count(session.project, elsa, :ruling) == 8
  session.advance(last_day)
  expect day_text(session.project.day) == "16 June" and session.now().wrong == 41
  desk = session.project.desks[elsa]
  expect desk.lines_read == 36 and desk.pages_lost == 0
}

test "a ruling is what its author would have read as a reader, slips and all" {
  figures = Figures { pages: Pages { births: 10, marriages: 0 }, readers: 3, experts: 0 }
  var reading = Session(Story.opening(1, figures)), ruling = copy reading
  ruling.decide(:promote(cecilia))
  ruling.decide(:recall(0))
  reading.advance(last_day)
  ruling.advance(last_day)
  var compared = 0
  for id, entry in reading.project.index.entries {
    as_reader = entry.answers.first_where(it => it.author == cecilia) else continue
    expect ruling.project.index.entries[id].published_texts() == [as_reader.text]
    compared += 1
  }

  expect compared > 60 and ruling.now().wrong > 10
}

test "the promoted keep their own pace, so a careful one rules once in a sitting" {
  var session = Session(with_only([0, bengt, cecilia, 9]))
  session.decide(:promote(bengt))
  session.advance(60)
  days =
    session.project.journal.filter(it => it.event is :settled(promotion.bengt, _)).map(it => it.day)
  expect days.size > 10 and Set.of(days).size == days.size and days[0] > takeover_day
}

test "with every reader promoted, each entry that somebody may still take gets published" (
  seed: Seed,
  experts_read: Bool,
) {
  set_time_limit(120s)
  figures = Figures { pages: Pages { births: 4, marriages: 0 }, readers: 3, experts: 0 }
  var session = Session(Story { ..Story.opening(seed, figures), day: 7 })
  session.decide(:set_policy(Policy { experts_read }))
  for reader in 0..3 { session.decide(:promote(reader)) }

  session.advance(last_day)
  project = session.project
  expect project.outcome() != :out_of_time
  expect project.index.entries.all(entry => entry.is_published() or entry.reading_count() == 3)
}

test "it makes no difference in which order people join or are promoted on one day" (seed: Seed) {
  set_time_limit(120s)
  figures = Figures { pages: Pages { births: 8, marriages: 2 }, readers: 6, experts: 1 }
  orders: List<List<Decision>> = [
    [a_reader, an_expert, :promote(7), :promote(0)],
    [:promote(0), an_expert, a_reader, :promote(8)],
  ]
  histories = orders.map(decisions => {
    dated = decisions.map(decision => Dated { day: 10, decision })
    Session(Story { seed, day: last_day, decisions: dated, own_figures: figures }).history
  })

  expect histories[0] == histories[1]
}

test "the promoted count toward both limits even when recalled, and take no place on a waiting list" {
  var session = Session(Story.opening(1, Figures { readers: 29, experts: 4 }))
  session.decide(:promote(bengt))
  session.decide(:recall(bengt))
  for decision in [a_reader, an_expert, a_reader, an_expert] { session.decide(decision) }

  expect session.project.team[33..].map(it => it.name) == ["Gösta Uggla", "Hedvig Lagerberg"]
  expect not session.project.can_anyone_join()
  expect_to_be_refused(session, 0)
}

test "nobody is promoted who is recalled, or is an expert already" {
  var session = Session(Story {})
  session.decide(:recall(cecilia))
  session.decide(:promote(bengt))
  expect session.project.can_promote(0)
  expect_to_be_refused(session, each(cecilia, bengt, margit))
}

test "nobody is promoted while the project is finished, but may be once a recall reopens it" {
  var session = Session(Story { day: last_day })
  expect day_text(session.project.day) == "23 July"
  expect_to_be_refused(session, bengt)
  session.decide(:recall(cecilia))
  expect session.project.can_promote(bengt)
}

test "nobody is promoted after the three years" {
  var session = Session(Story { ..with_only([bengt, margit]), day: last_day - 1 })
  expect session.project.can_promote(bengt)
  session.advance(1)
  expect_to_be_refused(session, bengt)
}

test "a doubtful reader who is promoted is no longer named among the doubtful readers" {
  var session = Session(Story {})
  session.decide(:promote(cecilia))
  expect doubtful_readers(session.project) == ["Joakim Dahl"]
}
