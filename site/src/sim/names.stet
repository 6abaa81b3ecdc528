// The names of the invented parish, spelled as its clerk would have.

pub const men: List<Text> = [
  "Anders", "Andreas", "Carl", "Pehr", "Eric", "Gustaf", "Olof", "Jacob", "Swen", "Nils", "Mats",
  "Lars", "Hans", "Johan", "Jonas", "Jöns", "Måns", "Magnus",
]

pub const women: List<Text> = [
  "Anna", "Maria", "Maja", "Märta", "Christina", "Catharina", "Cajsa", "Carin", "Brita", "Greta",
  "Stina", "Lena", "Lisa", "Lowisa", "Sophia", "Ingrid", "Sigrid", "Elin",
]

// A family name is the father's name, followed by "son" or "dotter".
pub const fathers: List<Text> = [
  "Anders", "Carls", "Pehrs", "Erics", "Olofs", "Swens", "Nils", "Mats", "Lars", "Hans", "Johans",
  "Jöns", "Måns",
]

pub const farms: List<Text> = [
  "Qvarntorp", "Westanå", "Ekeby", "Hofgården", "Beckebo", "Lunden", "Linden", "Norrby", "Näsby",
  "Sjötorp", "Stentorp", "Backa", "Berga", "Hult", "Holm",
]

pub const months: List<Text> = [
  "Jan", "Febr", "Mars", "Apr", "Maj", "Juni", "Juli", "Aug", "Sept", "Oct", "Nov", "Dec",
]
