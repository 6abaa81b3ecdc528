pub fn answer_count(project: Project, author: VolunteerId, kind: Kind) -> Int {
  project.index.entries.sum(
    entry => entry.answers.count(it => it.author == author and it.kind == kind)
  )
}
