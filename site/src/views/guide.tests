import ../sim/figures { Figures }
import ../sim/parish { Pages }

test "the guide counts this project's people and books" {
  expect introduction(Project(1))
    == "Twelve readers and three experts are indexing two old church books."
  expect introduction(Project(1, figures: Figures { readers: 30, experts: 0 }))
    == "Thirty readers and no experts are indexing two old church books."
  small = Figures { pages: Pages { births: 0, marriages: 1 }, readers: 2, experts: 1 }
  expect introduction(Project(1, figures: small))
    == "Two readers and one expert are indexing one old church book."
}
