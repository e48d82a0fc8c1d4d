import cli
import io
import markup
import ./key
import ./marking
import ./puzzle { Level }
import ./roster
import ./seating
import ./sheet

// Makes a shortest-path puzzle on a glass box, as a page of SVG.
data Options {
  command: Command,
  level: Level = :beginner,  // how hard the puzzle is
  seed: Int = 1,             // which puzzle to make
  out: cli.File?,            // save the page here, and don't print it
}

type Command =
  | sheet         // the pupil's page, with the measured tank
  | key           // the answers to the sheet with the same level and seed
  | class(Class)  // a puzzle for each pupil, starting at the seed, and their marking list

data Class {
  names: cli.File,  // a line for each pupil: a name, and perhaps a tab and their own level
}

Options is cli.Cli {
  command as "COMMAND", level as "-l --level", seed as "-s --seed", out as "-o --out"
}

Class is cli.Cli { names as "--names FILE" }

fn main() -> u8 {
  options = cli.read<Options>("gecko") catch e { return cli.report(e) }
  (level, seed, out) = (options.level, options.seed, options.out?.path())
  {
    match options.command {
      :sheet => put_page(sheet.draw(puzzle.make(level, seed), seed), out)
      :key => put_page(key.draw(puzzle.make(level, seed), seed), out)
      :class(class) => make_class(class.names.path(), level, seed)
    }
  } catch e {
    return match e {
      io.Error(reason) => io.report(1, "gecko: {reason}")
      roster.Error(reason) => io.report(2, "gecko: {reason}")
      seating.OutOfSeeds { place } =>
        io.report(2, "gecko: the pupil in place {place} would need a seed above the largest")
    }
  }

  0
}

fn put_page(drawing: Html, out: Path?) { io.save_or_print(out, add => add(drawing.xml())) }

fn make_class(names: Path, level: Level, first_seed: Int) {
  seats = seating.deal(roster.parse(io.read_text(names), level), first_seed)
  io.write_stdout(marking.with_tabs(seats))
}
