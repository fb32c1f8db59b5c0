// Scales a picture's keys into touch regions, and widens those that are too narrow.
import ./picture { Picture, Slot }

pub type Pixels = Int where it >= 1

pub data ScreenSize { width: Pixels, height: Pixels }

pub ScreenSize is Shown {
  fn text(self) -> Text { "{@width}x{@height}" }
}

pub ScreenSize is FromText {
  misfit = "must be a width and a height in pixels, such as 1024x320"

  fn read(text: Str) -> ScreenSize? {
    (width, height) = text.cut('x')
    ScreenSize { width: try parse_pixels(width), height: try parse_pixels(try height) }
  }
}

// No region is to be narrower than this. Each has a pixel anyway, so 1 widens none.
pub data MinWidth { pixels: Pixels }

pub MinWidth is Shown {
  fn text(self) -> Text { "{@pixels}" }
}

pub MinWidth is FromText {
  misfit = "must be a whole number of pixels, at least 1"

  fn read(text: Str) -> MinWidth? { MinWidth { pixels: try parse_pixels(text) } }
}

fn parse_pixels(digits: Str) -> Pixels? { Pixels.of(try digits.parse_digits(10)) }

// `x` and `y` are the top left pixel.
pub data Region { x: Int, y: Int, width: Int, height: Int }

// At the requested size, the key at this index would get no pixels.
pub data TooSmall { key: Size }

pub spec fn fits(region: Region, size: ScreenSize) -> Bool {
  0 <= region.x < region.x + region.width <= size.width
    and 0 <= region.y < region.y + region.height <= size.height
}

pub spec fn are_apart(a: Region, b: Region) -> Bool {
  a.x + a.width <= b.x or b.x + b.width <= a.x or a.y + a.height <= b.y or b.y + b.height <= a.y
}

// Each region is to the left of the later ones in its row, and above all the other later ones.
// So no two overlap.
spec fn are_in_rows(regions: [Region]) -> Bool {
  every j in 0..regions.size {
    every i in 0..j { comes_before(regions[i], regions[j]) }
  }
}

spec fn comes_before(a: Region, b: Region) -> Bool {
  a.y + a.height <= b.y or (a.y == b.y and a.x + a.width <= b.x)
}

// A Region whose numbers have no limit.
pub spec data Area { x: Int, y: Int, width: Int, height: Int }

// Where a key is once its picture is stretched to fill the size, with each edge rounded down.
pub spec fn stretched(picture: Picture, size: ScreenSize, slot: Slot) -> Area {
  leftmost = picture.keys.map(key => key.slot.left).min() else 0
  rightmost = picture.keys.map(key => key.slot.right).max() else 0
  x = exact_edge(slot.left - leftmost, rightmost - leftmost, size.width)
  y = exact_edge(slot.row, picture.rows, size.height)
  Area {
    x,
    y,
    width: exact_edge(slot.right - leftmost, rightmost - leftmost, size.width) - x,
    height: exact_edge(slot.row + 1, picture.rows, size.height) - y,
  }
}

// There's one region for each key, and it's where that key was drawn.
pub spec fn are_as_drawn(regions: [Region], picture: Picture, size: ScreenSize) -> Bool {
  regions.size == picture.keys.size
    and every at, key in picture.keys { fills(regions[at], stretched(picture, size, key.slot)) }
}

spec fn fills(region: Region, area: Area) -> Bool {
  (region.x, region.y, region.width, region.height) == (area.x, area.y, area.width, area.height)
}

// Returns a region for each key, in the picture's order. The picture is stretched to fill the size,
// without any margin that's to the left of all its rows.
pub fn scale(picture: Picture, size: ScreenSize) -> List<Region> {
  claim if succeeds { are_as_drawn(result, picture, size) }
  claim if succeeds { are_in_rows(result) }
  claim if succeeds {
    every region in result { fits(region, size) }
  }

  // A size is only refused for a key that would get no pixels.
  claim if fails TooSmall { key: at } {
    picture.keys.get(at) is some(key)
      and (stretched(picture, size, key.slot).width == 0
        or stretched(picture, size, key.slot).height == 0)
  }

  // A pixel for each column and row of the picture is always enough.
  claim if picture.rows <= size.height and picture.keys.all(key => key.slot.right <= size.width) {
    succeeds
  }

  margin = picture.keys.map(key => key.slot.left).min() else return []
  end = picture.keys.map(key => key.slot.right).max() else return []
  columns = end - margin
  var regions = List<Region>()
  for index, key in picture.keys {
    invariant every i in 0..index {
      fills(regions[i], stretched(picture, size, picture.keys[i].slot))
    }

    x = edge(key.slot.left - margin, columns, size.width)
    right = edge(key.slot.right - margin, columns, size.width)
    y = edge(key.slot.row, picture.rows, size.height)
    bottom = edge(key.slot.row + 1, picture.rows, size.height)
    if x == right or y == bottom { fail TooSmall { key: index } }

    // Each earlier key ends to the left of this one, or above it.
    prove every i in 0..index {
      (regions[i].y == y and regions[i].x + regions[i].width <= x)
        or regions[i].y + regions[i].height <= y
    } by {
      edges_keep_order(
        picture.keys[i].slot.right - margin,
        key.slot.left - margin,
        columns,
        size.width,
      )
      edges_keep_order(picture.keys[i].slot.row + 1, key.slot.row, picture.rows, size.height)
    }

    regions.push(Region { x, y, width: right - x, height: bottom - y })
  }

  regions
}

// Returns the pixel at which a column or a row begins. Edges are rounded, and not widths, so that
// keys that touch in the picture share an edge, and rounding errors don't add up along a row.
fn edge(cell: Int, cells: Int, pixels: Pixels) -> Int {
  require 0 <= cell <= cells, cells >= 1
  claim result == exact_edge(cell, cells, pixels)

  pixels.mul_div(cell, cells, :floor) else never
}

spec fn exact_edge(cell: Int, cells: Int, pixels: Int) -> Int {
  if cells < 1 { 0 } else { pixels * cell / cells }
}

proof fn edges_keep_order(a: Int, b: Int, cells: Int, pixels: Int) {
  claim if 0 <= a <= b and pixels >= 0 {
    exact_edge(a, cells, pixels) <= exact_edge(b, cells, pixels)
  }
}

// Widening would take the key at this index outside the size, or lay these two over each other.
pub type NoRoom = outside(Size) | overlap(Size, Size)

// Where a region is once it has `min_width`, with any odd pixel on its right.
spec fn widened(region: Region, min_width: Int) -> Area {
  extra = max(min_width - region.width, 0)
  Area { x: region.x - extra / 2, y: region.y, width: region.width + extra, height: region.height }
}

pub spec fn are_widened(wider: [Region], regions: [Region], min_width: Int) -> Bool {
  wider.size == regions.size
    and every at, region in regions { fills(wider[at], widened(region, min_width)) }
}

pub spec fn covers(outer: Region, inner: Area) -> Bool {
  outer.x <= inner.x
    and inner.x + inner.width <= outer.x + outer.width
    and outer.y <= inner.y
    and inner.y + inner.height <= outer.y + outer.height
}

spec fn sticks_out(area: Area, size: ScreenSize) -> Bool {
  area.x < 0 or area.x + area.width > size.width
}

spec fn share_a_pixel(a: Area, b: Area) -> Bool {
  max(a.x, b.x) < min(a.x + a.width, b.x + b.width)
    and max(a.y, b.y) < min(a.y + a.height, b.y + b.height)
}

pub spec fn would_happen(
  clash: NoRoom,
  regions: [Region],
  size: ScreenSize,
  min_width: Int,
) -> Bool {
  match clash {
    :outside(at) => at < regions.size and sticks_out(widened(regions[at], min_width), size)
    :overlap(a, b) => a < b < regions.size
      and share_a_pixel(widened(regions[a], min_width), widened(regions[b], min_width))
  }
}

// Widens each region that's narrower than `min_width`.
pub fn widen(regions: [Region], size: ScreenSize, min_width: Pixels) -> List<Region> {
  proved require are_in_rows(regions)
  proved require every region in regions { fits(region, size) }
  claim if succeeds {
    are_widened(result, regions, min_width) and are_in_rows(result)
  }

  claim if succeeds {
    every region in result { fits(region, size) }
  }

  claim if fails NoRoom(clash) { would_happen(clash, regions, size, min_width) }

  var wider = List<Region>()
  for index, region in regions {
    invariant are_widened(wider, regions[..index], min_width) and are_in_rows(wider)

    width = max(region.width, min_width)
    x = region.x - (width - region.width) / 2
    if x < 0 or x > size.width - width { fail NoRoom.outside(index) }

    // The earlier regions are still in order, so one that clears the last clears them all.
    if wider.last() is some(previous)
        and previous.y == region.y
        and previous.x + previous.width > x {
      fail NoRoom.overlap(index - 1, index)
    }

    wider.push(Region { ..region, x, width })
  }

  wider
}
