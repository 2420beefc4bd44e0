// Saves the directions in a file, ready to print.
import io
import ./directions
import ./plan { Plan }

// `map` is the file that was loaded, which mustn't be replaced.
pub data SheetFile { out: Path, map: Path? }

pub data NotSaved { reason: Text }

pub fn SheetFile.save(self, made: Plan) {
  {
    if @map is some(map) and io.is_same_file(map, @out) {
      fail NotSaved { reason: "{@out.display()} is the map. Name another file with --out." }
    }

    io.save(@out, directions.sheet(made))
  } catch io.Error(error) {
    fail NotSaved { reason: "{error}" }
  }
}
