import cli
import io
import ./answer_plate
import ./blotting { Level }
import ./hints
import ./papers { Paper }
import ./puzzle_plate
import ./survey

type HintCount = Int where it >= 1, "must be at least 1"

// Draws a field guide plate of an invented launderette, as an SVG, with a red sock to track down.
data Options {
  seed: Int,             // a signed 64-bit number; the same one always gives the same plates
  level: Level = :easy,  // how much of the notes is blotted out
  answer: Bool,          // draw the second plate, which reveals the route and the sock
  paper: Paper = :a3,    // the sheet to fit the plate to; the sock is life size on either
  hint: HintCount?,      // print the first N hints, in place of a plate
  out: cli.File?,        // save the plate or the hints here, and don't print them
} where not answer or hint is none, "--hint can't be used with --answer"

Options is cli.Cli {
  seed as "SEED", level as "--level", paper as "--paper", hint as "--hint N", out as "-o --out FILE"
}

fn main() -> u8 {
  options = cli.read<Options>("red-sock") catch e { return cli.report(e) }
  surveyed = survey.of_seed(options.seed)
  printed = blotting.blot(surveyed, options.level)
  output = if options.hint is some(count) {
    hints.all(surveyed, printed).first_items(count).map(hint => "{hint}\n").join("")
  } else if options.answer {
    answer_plate.draw(surveyed, options.level, printed, options.paper)
  } else {
    puzzle_plate.draw(surveyed, options.level, printed, options.paper)
  }

  io.save_or_print(options.out?.path(), add => add(output)) catch e {
    return io.report(1, "red-sock: {e}")
  }

  0
}
