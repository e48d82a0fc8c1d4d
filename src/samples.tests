// Scenes that several modules' tests share.
import ./tank { Scene, Style, Tank }

// Dudeney's "The Spider and the Fly" (1903). The obvious route is 42 long, and the best is 40.
pub fn dudeney(style: Style = :all_glass) -> Scene {
  tank = Tank { length: 30, depth: 12, height: 12, style }
  Scene { tank, gecko: tank.spot(:left, 6, 11), cricket: tank.spot(:right, 6, 1) }
}

// The animals are high on neighboring walls. Round the corner is 16, and over the lid is √200.
pub fn neighbors(style: Style = :all_glass) -> Scene {
  tank = Tank { length: 20, depth: 15, height: 10, style }
  Scene { tank, gecko: tank.spot(:front, 12, 8), cricket: tank.spot(:right, 8, 8) }
}
