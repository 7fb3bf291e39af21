test "a square is marked if one rectangle holds it, with 6 more pixels to the right and below" {
  exact = Rectangle { left: 16, top: 0, width: 22, height: 22 }
  expect marks([exact], 3, 2) == [[false, true, false], [false, false, false]]

  short = each(
    Rectangle { ..exact, left: 15 },
    Rectangle { ..exact, left: 17 },
    Rectangle { ..exact, top: 1 },
    Rectangle { ..exact, width: 21 },
    Rectangle { ..exact, height: 21 },
  )

  expect marks([short], 3, 1) == [[false, false, false]]
}

test "two rectangles that only cover a square together don't mark it" {
  left = Rectangle { left: 0, top: 0, width: 30, height: 22 }
  expect marks([left, Rectangle { ..left, left: 24 }], 3, 1) == [[true, false, true]]
}

test parse {
  "1,2,30,40"                   => Rectangle { left: 1, top: 2, width: 30, height: 40 }
  ""                            => none
  "1,2,30"                      => none
  "1,2,30,40,"                  => none
  "1,,30,40"                    => none
  "-1,2,30,40"                  => none
  "+1,2,30,40"                  => none
  "1, 2,30,40"                  => none
  "1,2,30.0,40"                 => none
  "1,2,30,9223372036854775807"  => none
  "1,2,30,99999999999999999999" => none
}

test "a rectangle has a square just if it marks one" {
  (start, length) = (each(0..18), each(0, 21, 22, 23, 36, 37))
  rectangle = each(
    Rectangle { left: start, top: 16, width: length, height: 22 },
    Rectangle { left: 16, top: start, width: 22, height: length },
  )

  expect rectangle.has_a_square() == marks([rectangle], 4, 4).any(row => row.has(true))
}
