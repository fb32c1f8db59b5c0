import ./drawing
import ./model
import ./random_keyboards { draw, usable_sketches }

fn boxes(lines: [Str], width: Pixels, height: Pixels) -> List<(Int, Int, Int, Int)> {
  scale(Picture.of(lines), ScreenSize { width, height }).map(r => (r.x, r.y, r.width, r.height))
}

test "wide keys and staggered rows are scaled to fill the size" {
  expect boxes(["[q ][w ][e ]", "  [ space]"], 120, 50)
    == [(0, 0, 40, 25), (40, 0, 40, 25), (80, 0, 40, 25), (20, 25, 80, 25)]
}

test "neighbors share an edge when the size doesn't divide evenly" {
  expect boxes(["[a][b][c]"], 100, 7) == [(0, 0, 33, 7), (33, 0, 33, 7), (66, 0, 34, 7)]
  expect boxes(["[a]", "[b]"], 1, 7) == [(0, 0, 1, 3), (0, 3, 1, 4)]
}

test "a gap is kept, but a margin isn't" {
  expect boxes(["    [a]   [b]  "], 90, 10) == [(0, 0, 30, 10), (60, 0, 30, 10)]
}

test "a size that leaves a key without a pixel is refused" {
  expect boxes(["[a][b][c]"], 3, 1) == [(0, 0, 1, 1), (1, 0, 1, 1), (2, 0, 1, 1)]
  expect boxes(["[a][b][c]"], 2, 1) fails TooSmall { key: 0 }
  expect boxes(["[a]", "[b]"], 9, 1) fails TooSmall { key: 0 }
}

test "the largest size doesn't overflow" {
  most = Int.max_value()
  expect boxes(["[a][b]"], most, most)
    == [(0, 0, most / 2, most), (most / 2, 0, most / 2 + 1, most)]
}

type Few = Int where 0 <= it <= 4
type SmallSize = Int where 1 <= it <= 60

test "no pixel is in two regions, or off the screen" (
  rows: [List<(Few, Few)>; 3],
  width: SmallSize,
  height: SmallSize,
) {
  lines =
    rows.map(row => row.map(((gap, inside)) => "{" ".repeat(gap)}[{" ".repeat(inside)}]").join(""))
  regions = boxes(lines.map(line => line[..]), width, height) catch _ {
    expect height < 3 or lines.any(line => line.size > width)
    return
  }

  var taken = Set<(Int, Int)>()
  for (left, top, across, down) in regions {
    expect across > 0 and down > 0
    for x in left..left + across {
      for y in top..top + down {
        expect 0 <= x < width and 0 <= y < height and not taken.has((x, y))
        taken.add((x, y))
      }
    }
  }
}

// Each key's x and width, once it's widened.
fn spans(lines: [Str], width: Pixels, min_width: Pixels) -> List<(Int, Int)> {
  size = ScreenSize { width, height: 60 }
  widen(scale(Picture.of(lines), size), size, min_width).map(r => (r.x, r.width))
}

test "a narrow key grows on both sides, and an odd pixel goes on its right" {
  row = "[  a  ]   [,]   [  b  ]"
  expect spans([row], 230, 30) == [(0, 70), (100, 30), (160, 70)]
  expect spans([row], 230, 44) == [(0, 70), (93, 44), (160, 70)]
  expect spans([row], 230, 45) == [(0, 70), (93, 45), (160, 70)]
}

test "a widened key may touch its neighbor, but not overlap it" {
  expect spans(["[    a   ] [,]  [    b   ]"], 260, 51) == [(0, 100), (100, 51), (160, 100)]
  expect spans(["[    a   ] [,]  [    b   ]"], 260, 52) fails :overlap(0, 1)
  expect spans(["[    a   ]  [,] [    b   ]"], 260, 50) == [(0, 100), (110, 50), (160, 100)]
  expect spans(["[    a   ]  [,] [    b   ]"], 260, 51) fails :overlap(1, 2)
}

test "two narrow keys can't both have the same part of a gap" {
  lines = ["[     a     ]", "   [b] [c]"]
  expect spans(lines, 130, 40) == [(0, 130), (25, 40), (65, 40)]
  expect spans(lines, 130, 41) fails :overlap(1, 2)
}

test "a widened key may reach a side of the keyboard, but not pass it" {
  expect spans(["[a]  [  b  ]"], 120, 31) == [(0, 31), (50, 70)]
  expect spans(["[a]  [  b  ]"], 120, 32) fails :outside(0)
  expect spans(["[   a   ]", "     [b]"], 90, 50) == [(0, 90), (40, 50)]
  expect spans(["[   a   ]", "     [b]"], 90, 51) fails :outside(1)
}

test "the largest minimum width doesn't overflow" {
  most = Int.max_value()
  expect spans(["[a]"], most, most) == [(0, most)]
  expect spans(["      [a]", "[b]"], each(9, most), most) fails :outside(0)
}

test "keys are widened as the model's are, unless a pixel would be shared or outside" (seed: u64) {
  size = ScreenSize { width: 61, height: 4 }
  for sketch in usable_sketches(seed) {
    scaled = scale(drawing.read(draw(sketch)).picture, size)
    for min_width in 1..=size.width + 1 {
      expected = sketch.boxes(size.width, size.height).map(box => model.widened(box, min_width))
      wider = widen(scaled, size, min_width) catch _ {
        expect not model.have_own_pixels(expected, size.width)
        continue
      }

      expect model.have_own_pixels(expected, size.width)
      expect wider.map(r => [r.x, r.y, r.width, r.height]) == expected
    }
  }
}
