// The figures that a project starts from. The defaults are those of a first visit.
import ./parish { Pages }

pub data Figures { pages: Pages = Pages {} }
