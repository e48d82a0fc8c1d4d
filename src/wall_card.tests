import ./tank { Tank }

test "a card measures its animal from the nearest corner, and names the walls on either side" {
  tank = Tank { length: 30, depth: 20, height: 10 }
  scene = Scene { tank, gecko: tank.spot(:back, 4, 7), cricket: tank.spot(:left, 15, 2) }
  frame = Frame { left: 0.0, top: 0.0, width: 240.0, height: 200.0 }

  gecko = draw(:gecko, scene, frame).into_text()
  expect [">4 cm<", ">3 cm<", "The back wall", "← right · left →"].all(
    words => gecko.contains(words)
  )

  cricket = draw(:cricket, scene, frame).into_text()
  expect [">5 cm<", ">2 cm<", "The left wall", "← back · front →"].all(
    words => cricket.contains(words)
  )
}
