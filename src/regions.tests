fn boxes(lines: [Str], width: Pixels, height: Pixels) -> List<(Int, Int, Int, Int)> {
  scale(Picture.of(lines), ScreenSize { width, height }).map(r => (r.x, r.y, r.width, r.height))
}

test "wide keys and staggered rows are scaled to fill the size" {
  expect boxes(["[q ][w ][e ]", "  [ space]"], 120, 50)
    == [(0, 0, 40, 25), (40, 0, 40, 25), (80, 0, 40, 25), (20, 25, 80, 25)]
}

test "neighbors share an edge when the size doesn't divide evenly" {
  expect boxes(["[a][b][c]"], 100, 7) == [(0, 0, 33, 7), (33, 0, 33, 7), (66, 0, 34, 7)]
  expect boxes(["[a]", "[b]"], 1, 7) == [(0, 0, 1, 3), (0, 3, 1, 4)]
}

test "a gap is kept, but a margin isn't" {
  expect boxes(["    [a]   [b]  "], 90, 10) == [(0, 0, 30, 10), (60, 0, 30, 10)]
}

test "a size that leaves a key without a pixel is refused" {
  expect boxes(["[a][b][c]"], 3, 1) == [(0, 0, 1, 1), (1, 0, 1, 1), (2, 0, 1, 1)]
  expect boxes(["[a][b][c]"], 2, 1) fails TooSmall { key: 0 }
  expect boxes(["[a]", "[b]"], 9, 1) fails TooSmall { key: 0 }
}

test "the largest size doesn't overflow" {
  most = Int.max_value()
  expect boxes(["[a][b]"], most, most)
    == [(0, 0, most / 2, most), (most / 2, 0, most / 2 + 1, most)]
}

type Few = Int where 0 <= it <= 4
type SmallSize = Int where 1 <= it <= 60

test "no pixel is in two regions, or off the screen" (
  rows: [List<(Few, Few)>; 3],
  width: SmallSize,
  height: SmallSize,
) {
  lines =
    rows.map(row => row.map(((gap, inside)) => "{" ".repeat(gap)}[{" ".repeat(inside)}]").join(""))
  regions = boxes(lines.map(line => line[..]), width, height) catch _ {
    expect height < 3 or lines.any(line => line.size > width)
    return
  }

  var taken = Set<(Int, Int)>()
  for (left, top, across, down) in regions {
    expect across > 0 and down > 0
    for x in left..left + across {
      for y in top..top + down {
        expect 0 <= x < width and 0 <= y < height and not taken.has((x, y))
        taken.add((x, y))
      }
    }
  }
}
