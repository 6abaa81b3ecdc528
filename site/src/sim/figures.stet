// The figures that a project starts from. The defaults are those of a first visit.
import ./parish { Pages }
import ./volunteer { most_experts, most_readers }

pub type ReaderCount = Int where 2 <= it <= most_readers, "There can be from 2 to 30 readers."
pub type ExpertCount = Int where 0 <= it <= most_experts, "There can be from 0 to 6 experts."

pub data Figures { pages: Pages = Pages {}, readers: ReaderCount = 12, experts: ExpertCount = 3 }
