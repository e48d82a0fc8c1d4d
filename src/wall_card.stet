// Draws an animal's wall face on, where its measurements are easier to read than in perspective.
import markup
import vectors { vec2 }
import ./animals { Animal }
import ./shapes
import ./svg { Font, Frame, Pen }
import ./tank { Scene }
import ./unfolding

pub fn draw(animal: Animal, scene: Scene, frame: Frame) -> Html {
  (tank, spot) = (scene.tank, animal.spot(scene))
  wall = unfolding.upright(tank, spot.wall)
  room = Frame {
    left: frame.left + 34.0,
    top: frame.top + 52.0,
    width: frame.width - 68.0,
    height: frame.height - 84.0,
  }

  fit = room.fit(shapes.corners(wall))
  outline = shapes.corners(wall).map(corner => fit.to_page(corner))

  // The spot is measured from the nearest corner, just as the story measures it.
  side = tank.nearer_face(spot, wall.east)
  floor_or_lid = tank.nearer_face(spot, :floor)
  nose = wall.place(tank, spot.point)
  at = fit.to_page(shapes.xy(nose))
  (bottom_left, top_right) = (outline[0], outline[2])
  corner = vec2(
    if side == wall.east { top_right.x } else { bottom_left.x },
    if floor_or_lid == :lid { top_right.y } else { bottom_left.y },
  )

  (on_side, on_floor_or_lid) = (vec2(corner.x, at.y), vec2(at.x, corner.y))
  names_y = if floor_or_lid == :lid { bottom_left.y + 15.0 } else { top_right.y - 7.0 }
  Html.join([
    svg.text(
      vec2(room.center().x, top_right.y - 38.0),
      "The {spot.wall.title}, from outside",
      Font { size: 13.0, color: animal.color, is_bold: true, anchor: :middle },
    ),
    svg.fill(outline, animal.pale),
    svg.stroke(outline + [outline[0]], Pen { width: 1.2 }),
    svg.stroke([on_side, at, on_floor_or_lid], Pen { dashes: "2 3" }),
    svg.measure(corner, on_floor_or_lid, room.center(), "{tank.distance(spot.point, side)} cm"),
    svg.measure(corner, on_side, room.center(), "{tank.distance(spot.point, floor_or_lid)} cm"),
    svg.text(
      vec2(room.center().x, names_y),
      "← {wall.east.opposite().name} · {wall.east.name} →",
      Font { size: 11.0, color: svg.faint_ink, anchor: :middle },
    ),
    animal.figure(wall, nose, point => fit.to_page(point)).draw(),
  ])
}
