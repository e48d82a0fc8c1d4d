import cli
import io
import ./key
import ./puzzle { Level }
import ./sheet

// Makes a shortest-path puzzle on a glass box, as a page of SVG.
data Options {
  page: Page,
  level: Level = :beginner,  // how hard the puzzle is
  seed: Int = 1,             // which puzzle to make
  out: cli.File?,            // save the page here, and don't print it
}

type Page =
  | sheet  // the pupil's page, with the measured tank
  | key    // the answers to the sheet with the same level and seed

Options is cli.Cli {
  page as "COMMAND", level as "-l --level", seed as "-s --seed", out as "-o --out"
}

fn main() -> u8 {
  options = cli.read<Options>("gecko") catch e { return cli.report(e) }
  made = puzzle.make(options.level, options.seed)
  drawing = match options.page {
    :sheet => sheet.draw(made, options.seed)
    :key => key.draw(made, options.seed)
  }

  io.save_or_print(options.out?.path(), add => add(drawing)) catch e {
    return io.report(1, "gecko: {e}")
  }

  0
}
