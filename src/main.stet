import cli
import io
import ./answer_plate
import ./puzzle_plate
import ./survey

// Draws a field guide plate of an invented launderette, as an SVG, with a red sock to track down.
data Options {
  seed: Int,       // a signed 64-bit number; the same one always gives the same plates
  answer: Bool,    // draw the second plate, which reveals the route and the sock
  out: cli.File?,  // save the plate here, and don't print it
}

Options is cli.Cli { seed as "SEED", out as "-o --out FILE" }

fn main() -> u8 {
  options = cli.read<Options>("red-sock") catch e { return cli.report(e) }
  surveyed = survey.of_seed(options.seed)
  plate = if options.answer { answer_plate.draw(surveyed) } else { puzzle_plate.draw(surveyed) }
  io.save_or_print(options.out?.path(), add => add(plate)) catch e {
    return io.report(1, "red-sock: {e}")
  }

  0
}
