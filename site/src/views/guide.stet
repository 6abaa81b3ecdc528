import ../console
import ../sim/parish { Book }
import ../sim/project { Project }
import ./modal { Modal }

pub view Guide() {
  <Modal title="How it works" is_narrow={true}>
    <p>
      "{introduction(console.session.project)} Every line goes to two "
      "readers, who can't see each other's work. Their answers are compared field by field, and a "
      "dispute goes on to another reader or to an expert."
    </p>
    <h3>"The rules"</h3>
    <ul>
      <li>"Nobody checks or settles their own reading."</li>
      <li>"An entry is published only when two readings agree, or an expert has ruled."</li>
      <li>"Carl and Karl can count as one name, but each is kept as it was typed."</li>
      <li>"A recall reopens just the entries that can't stand without that person."</li>
    </ul>
    <h3>"The catch"</h3>
    <p>
      "A blot can lead two readers into the same mistake, and then a wrong entry is published with "
      "nobody the wiser. That's the hidden error rate. You can see it only because this is a "
      "simulation, which also rehearses the rest of the project to make its forecasts."
    </p>
    <h3>"Things to try"</h3>
    <ul>
      <li>"Under " <b>"Books"</b> ", click a handwritten line to compare its readings."</li>
      <li>"Under " <b>"Volunteers"</b> ", plant tests, and recall whoever keeps missing them."</li>
      <li>"Under " <b>"Plans"</b> ", see where the experts would do the most good."</li>
    </ul>
  </Modal>
}

fn introduction(project: Project) -> Text {
  experts = project.index.experts.size
  readers = in_words(project.team.size - experts, "reader")
  books = Book.all.count(book => project.parish.pages.any(page => page.book == book))
  "{readers[..1].upper_ascii()}{readers[1..]} and {in_words(experts, "expert")} are indexing {in_words(books, "old church book")}."
}

const number_words: List<Text> = [
  "no", "one", "two", "three", "four", "five", "six", "seven", "eight", "nine", "ten", "eleven",
  "twelve", "thirteen", "fourteen", "fifteen", "sixteen", "seventeen", "eighteen", "nineteen",
  "twenty", "twenty-one", "twenty-two", "twenty-three", "twenty-four", "twenty-five", "twenty-six",
  "twenty-seven", "twenty-eight", "twenty-nine", "thirty",
]

fn in_words(count: Int, noun: Str) -> Text {
  "{number_words[count]} {noun}{if count == 1 { "" } else { "s" }}"
}
