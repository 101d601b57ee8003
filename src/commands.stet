// What each command does. Their arguments are in main.stet.
import io
import ./building { Building }
import ./drawing
import ./folder
import ./report

// A drawing, a building or a request that's wrong, as opposed to a file that can't be accessed.
pub data Refusal { message: Text }

pub fn bake(target: Path, source: Path) {
  tiles = drawing.parse(io.read_text(source))
      .map(layout => layout.bake()) catch drawing.Mistake(mistake) {
    fail in_drawing(source, mistake)
  }

  if tiles.is_empty() { fail Refusal { message: "{source} has no tiles" } }

  baked = Building.join(tiles) catch clash { fail Refusal { message: "{source}: {clash}" } }
  folder.create(target, tiles)
  Console.print("baked {report.totals(baked)}")
}

fn in_drawing(source: Path, mistake: drawing.Mistake) -> Refusal {
  Refusal { message: "{source}:{mistake.line}: {mistake.message}" }
}
