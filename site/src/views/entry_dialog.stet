// One entry up close: the handwriting, the answers, and where it goes next.
import ../console
import ../lens
import ../rules/entry { Kind, VolunteerId }
import ../rules/index { EntryId }
import ../rules/routing
import ../sim/parish { page_of }
import ../sim/project { Project }
import ../sim/stage { Stage }
import ../sim/truth
import ./comparison { Comparison }
import ./handwriting { WrittenLine }
import ./modal { Modal }

pub view EntryDialog(id: EntryId) {
  live project = console.session.project
  live page = @project.parish.pages[page_of(id)]
  live stage = console.stages[id]

  fn refer(kind: Kind) { console.decide(:refer(id, kind)) }

  <Modal title={@project.parish.title_of(id)}>
    <div class="paper paper-{@page.condition.name}">
      <WrittenLine line={@project.parish.lines[id]} book={@page.book}/>
    </div>
    <p class="verdict stage-{@stage.name}" role="status">
      {explain(@project, id, @stage).join(" ")}
      if lens.shows_truth and truth.is_wrong(@project, id) {
        <strong>" It's wrong, though."</strong>
      }
      if lens.shows_truth and truth.has_lost_spelling(@project, id) {
        <b>" It's right, but has lost the book's spelling."</b>
      }
    </p>
    <Comparison project={@project} id={id} shows_truth={lens.shows_truth}/>
    <footer>
      <button disabled={not @project.can_refer(id, :reading)} on.click={refer(:reading)}>
        "Ask another reader"
      </button>
      <button disabled={not @project.can_refer(id, :ruling)} on.click={refer(:ruling)}>
        "Rush to an expert"
      </button>
    </footer>
  </Modal>
}

fn explain(project: Project, id: EntryId, stage: Stage) -> List<Text> {
  entry = project.index.entries[id]
  var sentences: List<Text> = [verdict_text(project, id)]
  holders = project.team.filter(it => project.desks[it.id].holds(id)).map(it => it.id)
  if project.referrals.get(id) == :ruling and project.need_of(id) == :expert {
    sentences.push("It's at the front of the experts' queue.")
  } else if stage == :with_experts {
    sentences.push("It's waiting for an expert.")
  } else if stage == :stranded {
    sentences.push("Nobody who is left may take it.")
  } else if not entry.is_published() and holders.is_empty() {
    sentences.push("It's waiting for a reader.")
  }

  if not holders.is_empty() {
    sentences.push("It's out with {names_of(project, holders)}.")
  }

  barred = project.index.experts.filter(expert => {
    entry.answers.any(it => it.author == expert and it.stands_as(:reading))
  })

  if not barred.is_empty() {
    sentences.push("{names_of(project, barred)} read it, and so may not rule on it.")
  }

  sentences
}

fn verdict_text(project: Project, id: EntryId) -> Text {
  entry = project.index.entries[id]
  match entry.verdict {
    :agreed(first, second) => {
      authors = [entry.answers[first].author, entry.answers[second].author]
      "Published, because {names_of(project, authors)} agree."
    }
    :ruled(by) => "Published on a ruling by {project.team[entry.answers[by].author].name}."
    :open => match entry.reading_count() {
      0 => "It needs two readings."
      1 => "It needs a second reading."
      else => {
        headings = project.parish.pages[page_of(id)].book.headings()
        disputed = routing.disputed(entry).map(field => headings[field].lower_ascii())
        "The readings differ on: {disputed.join(", ")}."
      }
    }
  }
}

fn names_of(project: Project, volunteers: [VolunteerId]) -> Text {
  volunteers.map(id => project.team[id].name).join(" and ")
}
