import ./helpers/marks { drawn, round_and_round }

const corners: List<(Int, Int)> = [(100, 200), (200, 200), (150, 110)]

test "it takes five taps to tell a triangle" {
  strokes = each(1..=12)
  expect is_triangle(round_and_round(corners, strokes, 150)) == (strokes >= 6)
}

test "a triangle is still one when every corner is 10 units out, by turns one way and the other" {
  (dx, dy) = each((10, 0), (0, 10), (8, 6), (-8, 6), (6, 8), (-6, 8))
  way = each(1, -1)
  rough = List.filled_by(6, i => {
    slip = if i % 2 == 0 { way } else { -way }
    (corners[i % 3].0 + slip * dx, corners[i % 3].1 + slip * dy)
  })

  expect is_triangle(round_and_round(rough, 10, 150))
}

test "a stroke may differ from the third before it by half the longer one's length" {
  reach = each(49, 50, 200, 201)
  mark = round_and_round(
    [(150, 110), (100, 200), (200, 200), (150, 110), (100, 200), (100 + reach, 200), (100, 100)],
    6,
    150,
  )
  expect is_triangle(mark) == (50 <= reach <= 200)
}

test "a side may bow by 18% of the average side" {
  // The sides are 100, 100 and 120 long, so that's just over 19.
  bow = each(19, 20)
  mark = round_and_round([(100, 200), (160, 200 + bow), (220, 200), (160, 120)], 13, 150)
  expect mark.taps.size == 9 and is_triangle(mark) == (bow == 19)
}

test "triangles that turn into a zigzag count if they make up most of the rounds" {
  // The first seven taps make three rounds, and each stroke of the zigzag starts another.
  zigzag = each(2, 3)
  mark = drawn(List.filled_by(9 + zigzag, i => {
    (x, y) = if i < 8 { corners[i % 3] } else { (200 + 10 * (i - 7), [300, 200][i % 2]) }
    (x, y, i * 150)
  }))

  expect mark.taps.size == 7 + zigzag and is_triangle(mark) == (zigzag == 2)
}
