// Rectangles, and grids of values that are filled a rectangle at a time.

// Cells or pixels, from the top left up to but not including `right` and `bottom`.
pub data Rect { left: Int, top: Int, right: Int, bottom: Int }

pub fn Rect.at(left: Int, top: Int, width: Int, height: Int) -> Rect {
  Rect { left, top, right: left + width, bottom: top + height }
}

pub fn Rect.width(self) -> Int { @right - @left }

pub fn Rect.height(self) -> Int { @bottom - @top }

pub fn Rect.grown(self, margin: Int) -> Rect {
  Rect {
    left: @left - margin,
    top: @top - margin,
    right: @right + margin,
    bottom: @bottom + margin,
  }
}

pub fn Rect.has(self, x: Int, y: Int) -> Bool { @left <= x < @right and @top <= y < @bottom }

pub fn Rect.holds(self, inner: Rect) -> Bool {
  @left <= inner.left and inner.right <= @right and @top <= inner.top and inner.bottom <= @bottom
}

pub fn Rect.overlap(self, other: Rect) -> Rect? {
  common = Rect {
    left: max(@left, other.left),
    top: max(@top, other.top),
    right: min(@right, other.right),
    bottom: min(@bottom, other.bottom),
  }

  if common.left < common.right and common.top < common.bottom { common } else { none }
}

// Returns the smallest rectangle that holds both.
pub fn Rect.joined(self, other: Rect) -> Rect {
  Rect {
    left: min(@left, other.left),
    top: min(@top, other.top),
    right: max(@right, other.right),
    bottom: max(@bottom, other.bottom),
  }
}

// A value for each pixel of `window`, row by row.
pub type Grid<T> { pub readonly window: Rect, pub values: List<T> }

pub fn Grid.new<T: Plain>(window: Rect, value: T) -> Grid<T> {
  Grid { window, values: List.filled(window.width() * window.height(), value) }
}

pub fn Grid.offset(self, x: Int, y: Int) -> Int {
  (y - @window.top) * @window.width() + x - @window.left
}

pub fn Grid.at<T: Plain>(self, x: Int, y: Int) -> T {
  require @window.has(x, y)

  @values[@offset(x, y)]
}

// Like `at`, for claims. It's none outside the window.
pub spec fn Grid.value<T: Plain>(self, x: Int, y: Int) -> T? {
  if not @window.has(x, y) { return none }
  @values.get((y - @window.top) * (@window.right - @window.left) + x - @window.left)
}

pub fn Grid.row<T: Plain>(self, left: Int, y: Int, width: Int) -> [T] {
  require @window.holds(Rect.at(left, y, width, 1))

  @values[@offset(left, y)..@offset(left, y) + width]
}

pub fn Grid.cropped<T: Equal + Plain>(self, window: Rect) -> Grid<T> {
  claim result.window == window and every value in result.values { @values.has(value) }

  var values = List<T>()
  values.reserve(window.width() * window.height())
  for y in window.top..window.bottom { values.extend(@row(window.left, y, window.width())) }
  Grid { window, values }
}

// Passes each row of the part of `rect` that's in the window, with the x and y of its left end.
pub inline fn Grid.edit_rows<T: Plain>(edit self, rect: Rect, change: fn(Int, Int, edit [T])) {
  shown = rect.overlap(@window) else return
  for y in shown.top..shown.bottom {
    start = @offset(shown.left, y)
    change(shown.left, y, edit @values[start..start + shown.width()])
  }
}

pub fn Grid.fill<T: Plain>(edit self, rect: Rect, value: T) {
  @edit_rows(rect, (_, _, edit row) => row.fill(value))
}
