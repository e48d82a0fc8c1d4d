// A whole class's pages, as HTML files that stand alone and print on A4.
import markup
import ./key
import ./marking
import ./page { name_tag }
import ./seating { Seat }
import ./sheet

const style: Html = embed "booklet_style.html"

pub fn sheets(seats: [Seat]) -> Html {
  pages = seats.map(seat => sheet.draw(seat.puzzle, seat.seed, name_tag(seat.place, seat.name)))
  document("The Gecko's Shortest Walk", Html.join(pages))
}

pub fn keys(seats: [Seat]) -> Html {
  pages = seats.map(seat => key.draw(seat.puzzle, seat.seed, name_tag(seat.place, seat.name)))
  document("Keys: The Gecko's Shortest Walk", Html.join([marking_table(seats), Html.join(pages)]))
}

fn marking_table(seats: [Seat]) -> Html {
  var headings: Html = "", rows: Html = ""
  for heading in marking.headings { headings.add("<th>{heading}</th>") }
  for seat in seats {
    var cells: Html = ""
    for cell in marking.cells(seat) { cells.add("<td>{cell}</td>") }
    rows.add("<tr>{cells}</tr>\n")
  }

  """
    <section>
    <h1>Marking list</h1>
    <table>
    <thead><tr>{headings}</tr></thead>
    <tbody>
    {rows}</tbody>
    </table>
    </section>\n
    """
}

fn document(title: Str, body: Html) -> Html {
  """
    <!doctype html>
    <html lang="en">
    <head>
    <meta charset="utf-8">
    <title>{title}</title>
    {style}</head>
    <body>
    {body}</body>
    </html>\n
    """
}
