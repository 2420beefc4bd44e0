// Saves the directions in a file, ready to print.
import io
import ./directions
import ./plan { Plan }

// `map` is the file that was loaded, which mustn't be replaced.
pub data Printer { out: Path, map: Path? }

// Returns a line that says how it went.
pub fn Printer.print(self, made: Plan) -> Text {
  {
    if @map is some(map) and io.is_same_file(map, @out) {
      return "Not saved: {@out.display()} is the map. Name another file with --out."
    }

    io.save(@out, directions.sheet(made))
  } catch e {
    return "Not saved: {e}"
  }

  "Saved the directions in {@out.display()}"
}
