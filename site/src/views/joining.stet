// Taking people on.
import widgets/toasts

import ../console
import ../sim/calendar { last_day }
import ../sim/project { Project }
import ../sim/volunteer { Newcomers, Role }

pub view Joining() {
  <div class="joining">
    <TakeOn label="Take on a reader" role={:reader} newcomer={Newcomers { readers: 1 }}/>
    <TakeOn label="Take on an expert" role={:expert} newcomer={Newcomers { experts: 1 }}/>
    <p class="muted">{joining_hint(console.session.project)}</p>
  </div>
}

fn joining_hint(project: Project) -> Str {
  if project.can_anyone_join() { return "A newcomer can work from tomorrow." }
  if project.outcome() == :finished { return "Nobody can join a finished project." }
  if project.day >= last_day { "The three years are over." } else { "The team is full." }
}

view TakeOn(label: Str, role: Role, newcomer: Newcomers) {
  live project = console.session.project

  <span>
    <button
      class="small"
      disabled={not @project.can_take_on(newcomer)}
      on.click={take_on(newcomer)}
    >
      {label}
    </button>
    <small class="muted">"{@project.places_taken(role)} of {role.most}"</small>
  </span>
}

pub fn take_on(newcomers: Newcomers) {
  size_before = console.session.project.team.size
  if not console.decide(:take_on(newcomers)) { return }
  match console.session.project.team[size_before..] {
    [] => {}
    [only] => toasts.show("{only.name} has joined.")
    else => toasts.show("{newcomers.count()} volunteers have joined.")
  }
}
