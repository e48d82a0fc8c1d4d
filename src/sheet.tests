import ./drawn_tank { DrawnTank }
import ./reader { Page }
import ./samples { Edition, editions }

fn read_sheet(edition: Edition) -> Page { Page(draw(edition.puzzle(), edition.seed)) }

test "the story and the picture both give the puzzle's tank" {
  edition = each(editions())
  sheet = read_sheet(edition)
  expect sheet.scene() == edition.scene
  DrawnTank(sheet.part(drawn_tank.on_sheet)).expect_shows(edition.scene)
}
