// Where each entry has got to, as the coordinator sees it.
import ../rules/entry { Entry }
import ../rules/routing { Need }
import ./project { Project }

pub table Stage | label: Str {
  unread        | "Unread"
  read_once     | "Read once"
  with_readers  | "For another reader"
  with_experts  | "For an expert"
  agreed        | "Two readers agree"
  ruled         | "An expert ruled"
  stranded      | "Nobody left to ask"
}

pub fn stages_of(project: Project) -> List<Stage> {
  needs = project.needs()
  project.all_entries().map(id => stage_of(project.index.entries[id], needs[id]))
}

fn stage_of(entry: Entry, need: Need) -> Stage {
  claim (result is :agreed | :ruled) == entry.is_published()

  match entry.verdict {
    :agreed(_, _) => :agreed
    :ruled(_) => :ruled
    :open if need == :expert => :with_experts
    :open if need == :nobody_left => :stranded
    :open => match entry.reading_count() {
      0 => :unread
      1 => :read_once
      else => :with_readers
    }
  }
}
