// Draws pictures for tests, and reads them back.
import ./layout
import ./lesson { Step }
import ./lines { Spot }
import ./network { Network }
import ./plan { Plan }
import ./scene { Ink, Scene }
import ./street_map { Zoom }

// What to draw, and how large.
pub data Subject { county: Network, shown: Scene, columns: Size, rows: Size }

pub fn at_step(county: Network, step: Step) -> Subject {
  Subject { county, shown: Scene(Plan(county), step), columns: 24, rows: 5 }
}

// This can show lanes in a mix of inks that no step would give them.
pub fn in_inks(county: Network, inks: [Ink], columns: Size, rows: Size) -> Subject {
  shown = Scene { inks, surpluses: List.filled(county.junctions.size, 0) }
  Subject { county, shown, columns, rows }
}

// The picture's rows, without the spaces at their ends.
pub fn picture(subject: Subject, zoom: Zoom = 0) -> List<Text> {
  Subject { county, shown, columns, rows } = subject
  frame = street_map.draw(county, layout.points(county), shown, zoom, columns, rows)
  frame.text().lines().map(row => Text(row.trim_end()))
}

pub fn arrows_in(picture: [Text]) -> Map<Spot, Char> {
  var arrows = Map<Spot, Char>()
  for y, row in picture {
    for x, char in row.char_list() {
      if "→↘↓↙←↖↑↗".char_list().has(char) { arrows[Spot { x, y }] = char }
    }
  }

  arrows
}
