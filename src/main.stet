import cli
import io
import markup
import ./booklet
import ./key
import ./marking
import ./puzzle { Level }
import ./roster
import ./saving
import ./seating
import ./sheet

// Makes a shortest-path puzzle on a glass box, as a page of SVG.
data Options {
  command: Command,
  level: Level = :beginner,  // how hard the puzzle is
  seed: Int = 1,  // which puzzle to make
  out: cli.File?,  // save the page here and don't print it, or save a class's pages in this folder
}

type Command =
  | sheet  // the pupil's page, with the measured tank
  | key    // the answers to the sheet with the same level and seed
  // a puzzle for each pupil, starting at the seed, and their marking list. For new puzzles, --seed
  // has to be above every number dealt in earlier lessons
  | class(Class)

data Class {
  // a line for each pupil: a name, perhaps a tab and their own level, and perhaps another tab and
  // the number of a puzzle to keep. The level may be empty
  names: cli.File,
}

Options is cli.Cli {
  command as "COMMAND", level as "-l --level", seed as "-s --seed", out as "-o --out"
}

Class is cli.Cli { names as "--names FILE" }

fn main() -> u8 {
  options = cli.read<Options>("gecko") catch e { return cli.report(e) }
  (level, seed, out) = (options.level, options.seed, options.out?.path())
  {
    match options.command {
      :sheet => put_page(sheet.draw(puzzle.make(level, seed), seed), out)
      :key => put_page(key.draw(puzzle.make(level, seed), seed), out)
      :class(class) => make_class(class.names.path(), level, seed, out)
    }
  } catch e {
    return match e {
      io.Error(reason) => io.report(1, "gecko: {reason}")
      saving.Error(reason) => io.report(1, "gecko: {reason}")
      roster.Error(reason) => io.report(2, "gecko: {reason}")
      seating.Error(reason) => io.report(2, "gecko: {reason}")
    }
  }

  0
}

fn put_page(drawing: Html, out: Path?) { io.save_or_print(out, add => add(drawing.xml())) }

fn make_class(names: Path, level: Level, first_seed: Int, out: Path?) {
  // `deal` is proved to keep to whatever limit it's given, and teachers are promised this one. The
  // number is spelled out, so that a slip in `search_limit` can't change it too.
  claim before seating.deal(_, _, most_tries) { most_tries == 500 }

  class = roster.parse(io.read_text(names), level)
  for number in class.lines_missing_tabs {
    Log.line(
      "gecko: warning: line {number}: the level is read as part of the name, since columns need tabs between them"
    )
  }

  seats = seating.deal(class.pupils, first_seed)
  if out is some(folder) {
    saving.save(folder, booklet.sheets(seats).text(), booklet.keys(seats).text())
  }

  io.write_stdout(marking.with_tabs(seats)) catch cause {
    if out is none { fail cause }

    // The pages are saved, but a bare failure would let the teacher think the old ones were there.
    fail saving.Error.after_change(cause)
  }
}
