// Runs `class` to see what's on its pages.
import server/scenarios { run_command }
import ./main { Pages, pages_in, pasted_names, run_class, with_tool }
import ./reader { between }

// Returns what's inside each element of this kind.
fn contents(html: Str, tag: Str) -> List<Text> {
  html.split_text("<{tag}>")[1..].map(rest => Text(rest.cut_text("</{tag}>").0))
}

fn unescaped(html: Str) -> Text {
  expect not html.has('<')
  html.replace("&lt;", "<").replace("&gt;", ">").replace("&#39;", "'").replace("&amp;", "&")
}

// Returns the file's pictures, which have to run to the end of its body.
fn pictures(html: Str) -> List<Text> {
  between(html, "<body>", "</body>").split_text("<svg ")[1..].map(rest => "<svg {rest}")
}

// Checks that a picture has this name and place, and returns it without them.
fn without_tag(picture: Str, place: Str, name: Str) -> Text {
  (before, some(tagged)) = picture.cut_text("<g class=\"name\">") else panic("there's no name")
  expect unescaped(between(tagged, ">", "</text>")) == name
  (_, some(after)) = tagged.cut_text(">Place {place}</text>\n") else panic("there's no place")
  before + after
}

test "each pupil's sheet, key and line are those of the puzzle that the list names" with scenarios {
  set_time_limit(120s)

  // The second class has to skip some seeds, and the third keeps some puzzles.
  (names, options): (Text, Text) = each(
    (pasted_names, "-l intermediate -s 2"),
    ("A\nA\n</svg>&lt;\nD\nE\nF\nG", ""),
    ("A\nB\t\t001\nC\tintermediate\t-3\nD", ""),
  )
  with_tool(() => {
    ran = run_class(names, "{options} --out year/set")
    expect ran == run_class(names, options)
    rows = ran.stdout.lines()[1..].map(line => line.split('\t').map(cell => Text(cell)))
    pages = pages_in("year/set")
    sheets = pictures(pages.sheets else panic("the sheets are saved"))
    keys = pictures(pages.keys else panic("the keys are saved"))
    expect rows.size >= 4 and sheets.size == rows.size and keys.size == rows.size

    for i, row in rows {
      [place, name, level, seed, first, second, route] = row else panic("there are seven columns")
      expect without_tag(sheets[i], place, name) == run_command("sheet -l {level} -s {seed}").stdout
      expect without_tag(keys[i], place, name) == run_command("key -l {level} -s {seed}").stdout

      key = reader.Page(keys[i])
      expect key.lines_under(key.label("The obvious walk"))[0] == first
      expect key.lines_under(key.label("The shortest walk"))[..2] == [second, route]
    }
  })
}

test "the keys begin with the marking list, and the sheets have no answers" with scenarios {
  with_tool(() => {
    printed = run_class(pasted_names, "--out set").stdout.lines()
    Pages { sheets: some(sheets), keys: some(keys) } = pages_in("set") else panic("both are saved")
    rows = contents(between(keys, "<body>", "<svg "), "tr")
    expect rows.size == printed.size
    for i, row in rows {
      cells = contents(row, if i == 0 { "th" } else { "td" })
      expect cells.map(cell => unescaped(cell)).join("\t") == printed[i]
    }

    expect between(sheets, "<body>", "<svg ").is_blank() and not sheets.contains("√")
  })
}
