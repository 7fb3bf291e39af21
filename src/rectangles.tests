test "a patch is marked if one rectangle holds it, with 6 more pixels to the right and below" {
  exact = Rectangle { left: 16, top: 0, width: 22, height: 22 }
  expect marks([exact], 3, 2) == [[false, true, false], [false, false, false]]

  short = each(
    Rectangle { ..exact, left: 15 },
    Rectangle { ..exact, left: 17 },
    Rectangle { ..exact, top: 1 },
    Rectangle { ..exact, width: 21 },
    Rectangle { ..exact, height: 21 },
  )

  expect marks([short], 3, 1) == [[false, false, false]]
}

test "two rectangles that only cover a patch together don't mark it" {
  left = Rectangle { left: 0, top: 0, width: 30, height: 22 }
  expect marks([left, Rectangle { ..left, left: 24 }], 3, 1) == [[true, false, true]]
}
