// One line of a book, as it was written.
import ../script/pen { handwrite, width_of }
import ../sim/misreading { misreading }
import ../sim/parish { Book, Line }

// Where each column begins, and where the last one ends.
pub fn column_edges(book: Book) -> [F64; 6] {
  match book {
    :births => [0.0, 104.0, 224.0, 444.0, 704.0, 840.0]
    :marriages => [0.0, 104.0, 324.0, 452.0, 712.0, 840.0]
  }
}

pub view WrittenLine(line: Line, book: Book) {
  live edges = column_edges(book)

  <svg class="written" viewBox="0 0 840 42" aria-hidden="true">
    for field, text in line.truth key field {
      <g transform="translate({@edges[field] + 8.0} 28)">
        if field > 0 { <line class="ruling" x1="-8" x2="-8" y1="-28" y2="14"/> }
        <path
          class="ink"
          class.smudged={line.smudged == field}
          d={handwrite(text, line.quirk + field)}
        />
        if line.smudged == field {
          <Blot center={blot_center(text, line.quirk)} quirk={line.quirk}/>
        }
      </g>
    }
  </svg>
}

// The blot falls on the word that readers are likeliest to get wrong.
fn blot_center(text: Str, quirk: Int) -> F64 {
  (first, some(second)) = text.cut(' ') else return width_of(text) / 2.0
  if misreading(text, quirk).starts_with("{first} ") {
    width_of("{first} ") + width_of(second) * 0.3
  } else {
    width_of(first) / 2.0
  }
}

expect blot_center("Nils Larsson", 0) < width_of("Nils") < blot_center("Nils Larsson", 1)

view Blot(center: F64, quirk: Int) {
  <g class="blot" transform="translate({center} -6) rotate({quirk % 40 - 20})">
    <ellipse class="halo" rx="27" ry="14"/>
    <ellipse rx={7 + quirk % 4} ry="5"/>
    <circle cx="7" cy="3" r="3.6"/>
    <circle cx="-15" cy={quirk % 13 - 6} r="1.4"/>
  </g>
}

pub view WrittenTitle(text: Str) {
  <svg class="title" viewBox="-4 -29 150 46" aria-hidden="true">
    <path class="ink" d={handwrite(text, 1)}/>
  </svg>
}
