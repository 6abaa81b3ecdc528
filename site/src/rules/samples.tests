// Transcripts for the rules' tests. Carl and Karl are one name, and the others are misreadings.
import ./transcript { Transcript }

pub type Sample = carl | karl | carin | lars

pub fn Sample.text(self) -> Transcript {
  child = match self {
    :carl => "Carl"
    :karl => "Karl"
    :carin => "Carin"
    :lars => "Lars"
  }

  ["3 Maj", child, "Nils Ersson", "Anna Larsdotter", "Ekeby"]
}
