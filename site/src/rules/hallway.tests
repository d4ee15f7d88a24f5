test "a drawing gives the ground, the word and its squares" {
  plan = Plan.read("""
    #o.=
    .AB
    """)
  expect plan.word == "AB"
  expect plan.squares == [Square { x: 1, y: 1 }, Square { x: 2, y: 1 }]
  expect plan.hallway.rows == [[:wall, :furniture, :floor, :stairs], [:floor, :floor, :floor]]
  expect (plan.hallway.width(), plan.hallway.height()) == (4, 2)
  expect plan.hallway.squares_of(:stairs) == [Square { x: 3, y: 0 }]
}

test "beyond the drawing there is only wall" {
  (x, y) = each((-1, 0), (0, -1), (2, 0), (0, 1))
  expect Plan.read("..").hallway.at(Square { x, y }) == :wall
}
