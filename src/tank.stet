// The terrarium: a box whose faces are mostly glass, and the places where its animals sit.
// Every measurement is a whole number of centimeters.

// x runs from the left wall to the right, y from the front to the back, and z from the floor up.
pub type Axis = x | y | z

pub table Face | axis: Axis | is_at_zero: Bool | title: Str {
  left         | :x         | true             | "left wall"
  right        | :x         | false            | "right wall"
  front        | :y         | true             | "front wall"
  back         | :y         | false            | "back wall"
  floor        | :z         | true             | "floor"
  lid          | :z         | false            | "lid"
}

pub fn Face.opposite(self) -> Face {
  claim result.axis == @axis and result != self

  match self {
    :left => :right
    :right => :left
    :front => :back
    :back => :front
    :floor => :lid
    :lid => :floor
  }
}

pub fn Face.is_wall(self) -> Bool { @axis != :z }

// Returns true if the two faces share an edge.
pub fn Face.meets(self, other: Face) -> Bool { @axis != other.axis }

pub type Style = all_glass | open_top | sand_floor

pub table is_glass(style: Style, face: Face) -> Bool {
  :open_top   | :lid   => false
  :sand_floor | :floor => false
  _           | _      => true
}

// An animal can sit on any wall of any tank.
claim every style: Style, face: Face {
  if face.is_wall() { is_glass(style, face) }
}

pub data Point { x: Int, y: Int, z: Int }

pub data Tank { length: Int, depth: Int, height: Int, style: Style = :all_glass }
  where length > 0 and depth > 0 and height > 0

// Returns the distance from a face to the opposite one.
pub fn Tank.span(self, face: Face) -> Int {
  match face.axis {
    :x => @length
    :y => @depth
    :z => @height
  }
}

// Returns how far a point in the tank is from a face.
pub fn Tank.distance(self, point: Point, face: Face) -> Int {
  match face {
    :left => point.x
    :right => @length - point.x
    :front => point.y
    :back => @depth - point.y
    :floor => point.z
    :lid => @height - point.z
  }
}

pub data Spot { wall: Face, point: Point }

// Returns the spot on a wall that is `along` from its left or front edge, and `up` from the floor.
pub fn Tank.spot(self, wall: Face, along: Int, up: Int) -> Spot {
  require wall.is_wall()
  claim result.wall == wall and @distance(result.point, wall) == 0

  wall_at = if wall.is_at_zero { 0 } else { @span(wall) }
  (x, y) = if wall.axis == :x { (wall_at, along) } else { (along, wall_at) }
  Spot { wall, point: Point { x, y, z: up } }
}

// Returns whichever of a face and its opposite is nearer to the spot, which is measured from there.
pub fn Tank.nearer_face(self, spot: Spot, face: Face) -> Face {
  is_nearer = @distance(spot.point, face) <= @distance(spot.point, face.opposite())
  if is_nearer { face } else { face.opposite() }
}

// Returns true if the spot is on its wall and clear of that wall's edges.
pub fn Tank.holds(self, spot: Spot) -> Bool {
  spot.wall.is_wall()
    and @distance(spot.point, spot.wall) == 0
    and Face.all.all(face => face == spot.wall or @distance(spot.point, face) > 0)
}

pub data Scene { tank: Tank, gecko: Spot, cricket: Spot }
  where tank.holds(gecko) and tank.holds(cricket) and gecko.wall != cricket.wall
