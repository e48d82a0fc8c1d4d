// Lays a sequence of faces flat, each hinged to the one before, with the outside of the tank up.
import ./tank { Face, Point, Scene, Tank }

// A point on the paper. x runs east, and y north.
pub data Flat { x: Int, y: Int }

pub type Heading = east | north | west | south

pub spec fn Heading.reversed(self) -> Heading {
  match self {
    :east => :west
    :north => :south
    :west => :east
    :south => :north
  }
}

// Returns how far a point lies in this direction.
pub spec fn Heading.measure(self, point: Flat) -> Int {
  match self {
    :east => point.x
    :north => point.y
    :west => -point.x
    :south => -point.y
  }
}

// A face as it lies on the paper. `east` and `north` are the faces beyond those two edges.
pub data Panel { face: Face, east: Face, north: Face, low: Flat, high: Flat }

// Returns true if the panel has the size of its face, and its edges are that face's edges.
pub spec fn Panel.fits(self, tank: Tank) -> Bool {
  @face.meets(@east)
    and @face.meets(@north)
    and @east.meets(@north)
    and @high.x - @low.x == tank.span(@east)
    and @high.y - @low.y == tank.span(@north)
}

// Returns where a point of this panel's face lands on the paper.
pub fn Panel.place(self, tank: Tank, point: Point) -> Flat {
  Flat { x: @high.x - tank.distance(point, @east), y: @high.y - tank.distance(point, @north) }
}

// Returns which of this panel's edges it shares with a neighboring face.
pub fn Panel.heading_to(self, next: Face) -> Heading {
  if next == @east {
    :east
  } else if next == @north {
    :north
  } else if next == @east.opposite() {
    :west
  } else {
    :south
  }
}

// Returns the face that's beyond one of this panel's edges.
pub spec fn Panel.beyond(self, heading: Heading) -> Face {
  match heading {
    :east => @east
    :north => @north
    :west => @east.opposite()
    :south => @north.opposite()
  }
}

// Returns how far this panel reaches in a direction.
pub spec fn Panel.reach(self, heading: Heading) -> Int {
  heading.measure(if heading is :east | :north { @high } else { @low })
}

// Returns true if the point is on this panel, and on none of its edges.
pub spec fn Panel.surrounds(self, point: Flat) -> Bool {
  @low.x < point.x < @high.x and @low.y < point.y < @high.y
}

// Returns true if the next panel lies against the whole of the edge that their faces share.
pub spec fn Panel.is_hinged_to(self, next: Panel) -> Bool {
  ahead = @heading_to(next.face)
  behind = ahead.reversed()
  @beyond(ahead) == next.face
    and next.beyond(behind) == @face
    and -next.reach(behind) == @reach(ahead)
    and -@reach(behind) < @reach(ahead) < next.reach(ahead)
    and every side: Heading {
      if side != ahead and side != behind {
        next.beyond(side) == @beyond(side) and next.reach(side) == @reach(side)
      }
    }
}

// Lays a wall upright, as someone outside the tank sees it.
pub fn upright(tank: Tank, wall: Face) -> Panel {
  claim result.face == wall and result.fits(tank)

  east: Face = match wall {
    :front => :right
    :right => :back
    :back => :left
    :left => :front
    :floor | :lid => panic("only a wall stands upright")
  }

  high = Flat { x: tank.span(east), y: tank.height }
  Panel { face: wall, east, north: :lid, low: Flat { x: 0, y: 0 }, high }
}

// Swings a neighboring face about the edge that it shares with this panel, until it lies flat.
pub fn Panel.open(self, tank: Tank, next: Face) -> Panel {
  require @face.meets(next)
  claim result.face == next
  claim if @fits(tank) { result.fits(tank) and @is_hinged_to(result) }

  // The glass isn't torn: each point of the shared edge lands in one place.
  claim every point: Point {
    if @fits(tank) and tank.distance(point, @face) == 0 and tank.distance(point, next) == 0 {
      result.place(tank, point) == @place(tank, point)
    }
  }

  // Nor is it folded back over itself.
  claim result.low.x == @high.x
    or result.high.x == @low.x
    or result.low.y == @high.y
    or result.high.y == @low.y

  reach = tank.span(@face)
  var panel = Panel { ..self, face: next }
  match @heading_to(next) {
    :east => {
      panel.east = @face.opposite()
      panel.low.x = @high.x
      panel.high.x = @high.x + reach
    }
    :north => {
      panel.north = @face.opposite()
      panel.low.y = @high.y
      panel.high.y = @high.y + reach
    }
    :west => {
      panel.east = @face
      panel.low.x = @low.x - reach
      panel.high.x = @low.x
    }
    :south => {
      panel.north = @face
      panel.low.y = @low.y - reach
      panel.high.y = @low.y
    }
  }

  panel
}

// A face is never stretched: two of its points are as far apart on the paper as on the glass.
pub proof fn keeps_distances(tank: Tank, panel: Panel, a: Point, b: Point) {
  require panel.fits(tank), tank.distance(a, panel.face) == 0, tank.distance(b, panel.face) == 0

  spec flat_a = panel.place(tank, a)
  spec flat_b = panel.place(tank, b)
  claim square(flat_a.x - flat_b.x) + square(flat_a.y - flat_b.y)
    == square(a.x - b.x) + square(a.y - b.y) + square(a.z - b.z)
}

spec fn square(n: Int) -> Int { n * n }

// Some faces laid flat, and the straight line from the gecko (`start`) to the cricket (`end`).
pub data Unfolding { panels: List<Panel>, start: Flat, end: Flat }

// Returns true if each panel is hinged to the one before, and the animals are inside the end ones.
pub spec fn Unfolding.is_chain(self) -> Bool {
  @panels.size > 0
    and @panels[0].surrounds(@start)
    and @panels[@panels.size - 1].surrounds(@end)
    and every i in 1..@panels.size { @panels[i - 1].is_hinged_to(@panels[i]) }
}

pub spec fn Unfolding.repeats_no_face(self) -> Bool {
  every i in 0..@panels.size, j in 0..i { @panels[i].face != @panels[j].face }
}

// Returns true if the faces lead from the gecko's wall to the cricket's, edge to edge.
pub fn connects(scene: Scene, faces: [Face]) -> Bool {
  faces.first() == scene.gecko.wall
    and faces.last() == scene.cricket.wall
    and every i in 1..faces.size { faces[i - 1].meets(faces[i]) }
}

pub fn unfold(scene: Scene, faces: [Face]) -> Unfolding {
  require connects(scene, faces)
  claim result.panels.size == faces.size and result.is_chain()
  claim every i, panel in result.panels { panel.face == faces[i] and panel.fits(scene.tank) }
  claim every i in 1..faces.size {
    result.panels[i] == result.panels[i - 1].open(scene.tank, faces[i])
  }

  claim result.start == result.panels[0].place(scene.tank, scene.gecko.point)
  claim result.end == result.panels[faces.size - 1].place(scene.tank, scene.cricket.point)

  var panels: List<Panel> = [upright(scene.tank, faces[0])]
  for i in 1..faces.size { panels.push(panels[i - 1].open(scene.tank, faces[i])) }

  start = panels[0].place(scene.tank, scene.gecko.point)
  end = panels[faces.size - 1].place(scene.tank, scene.cricket.point)
  Unfolding { panels, start, end }
}

pub fn Unfolding.faces(self) -> List<Face> { @panels.map(panel => panel.face) }

// Returns the square of the line's length. Lengths are only ever compared in this exact form.
pub fn Unfolding.squared_length(self) -> Int {
  claim result == square(@end.x - @start.x) + square(@end.y - @start.y)

  (across, up) = (@end.x - @start.x, @end.y - @start.y)
  across * across + up * up
}
