// Rectangles, and grids of values that are filled a rectangle at a time.

// Cells or pixels, from the top left up to but not including `right` and `bottom`.
pub data Rect { left: Int, top: Int, right: Int, bottom: Int }

pub fn Rect.at(left: Int, top: Int, width: Int, height: Int) -> Rect {
  Rect { left, top, right: left + width, bottom: top + height }
}

pub fn Rect.width(self) -> Int { @right - @left }

pub fn Rect.height(self) -> Int { @bottom - @top }

pub fn Rect.grown(self, margin: Int) -> Rect {
  Rect {
    left: @left - margin,
    top: @top - margin,
    right: @right + margin,
    bottom: @bottom + margin,
  }
}

pub fn Rect.moved(self, right: Int, down: Int) -> Rect {
  Rect.at(@left + right, @top + down, @width(), @height())
}

pub fn Rect.has(self, x: Int, y: Int) -> Bool { @left <= x < @right and @top <= y < @bottom }

pub fn Rect.holds(self, inner: Rect) -> Bool {
  @left <= inner.left and inner.right <= @right and @top <= inner.top and inner.bottom <= @bottom
}

pub fn Rect.overlap(self, other: Rect) -> Rect? {
  common = Rect {
    left: max(@left, other.left),
    top: max(@top, other.top),
    right: min(@right, other.right),
    bottom: min(@bottom, other.bottom),
  }

  if common.left < common.right and common.top < common.bottom { common } else { none }
}

// Returns the smallest rectangle that holds both.
pub fn Rect.joined(self, other: Rect) -> Rect {
  Rect {
    left: min(@left, other.left),
    top: min(@top, other.top),
    right: max(@right, other.right),
    bottom: max(@bottom, other.bottom),
  }
}

// Returns the four parts that are left around a hole, some of which may be empty. The first two
// cuts run the short way across, so that the parts don't turn into slivers.
pub fn Rect.around(self, hole: Rect) -> [Rect; 4] {
  cut = @overlap(hole) else panic("the hole is in the rectangle")
  if @width() * cut.height() >= @height() * cut.width() {
    [
      Rect { ..self, right: cut.left },
      Rect { ..self, left: cut.right },
      Rect { ..cut, top: @top, bottom: cut.top },
      Rect { ..cut, top: cut.bottom, bottom: @bottom },
    ]
  } else {
    [
      Rect { ..self, bottom: cut.top },
      Rect { ..self, top: cut.bottom },
      Rect { ..cut, left: @left, right: cut.left },
      Rect { ..cut, left: cut.right, right: @right },
    ]
  }
}

// A value for each pixel of `window`, row by row.
pub type Grid<T> { pub readonly window: Rect, pub values: List<T> }

pub fn Grid.new<T: Plain>(window: Rect, value: T) -> Grid<T> {
  Grid { window, values: List.filled(window.width() * window.height(), value) }
}

pub fn Grid.offset(self, x: Int, y: Int) -> Int {
  (y - @window.top) * @window.width() + x - @window.left
}

pub fn Grid.at<T: Plain>(self, x: Int, y: Int) -> T {
  require @window.has(x, y)

  @values[@offset(x, y)]
}

// Like `at`, for claims. It's none outside the window.
pub spec fn Grid.value<T: Plain>(self, x: Int, y: Int) -> T? {
  if not (@window.left <= x < @window.right and @window.top <= y < @window.bottom) { return none }
  @values.get((y - @window.top) * (@window.right - @window.left) + x - @window.left)
}

pub fn Grid.row<T: Plain>(self, left: Int, y: Int, width: Int) -> [T] {
  require @window.holds(Rect.at(left, y, width, 1))

  @values[@offset(left, y)..@offset(left, y) + width]
}

pub fn Grid.cropped<T: Equal + Plain>(self, window: Rect) -> Grid<T> {
  claim result.window == window and every value in result.values { @values.has(value) }

  var values = List<T>()
  values.reserve(window.width() * window.height())
  for y in window.top..window.bottom { values.extend(@row(window.left, y, window.width())) }
  Grid { window, values }
}

// Passes each row of the part of `rect` that's in the window, with the x and y of its left end.
pub inline fn Grid.edit_rows<T: Plain>(edit self, rect: Rect, change: fn(Int, Int, edit [T])) {
  shown = rect.overlap(@window) else return
  for y in shown.top..shown.bottom {
    start = @offset(shown.left, y)
    change(shown.left, y, edit @values[start..start + shown.width()])
  }
}

pub fn Grid.fill<T: Plain>(edit self, rect: Rect, value: T) {
  claim @window == (old self).window and is_filled(self, old self, rect, value)

  @edit_rows(rect, (_, y, edit row) => {
    invariant @window == (old self).window and @values.size == (old self).values.size
    invariant is_filled(self, old self, Rect { ..rect, bottom: min(y, rect.bottom) }, value)

    proof rows_are_apart(@window, y)
    row.fill(value)
  })
}

// Whether the rectangle has this value, and the rest is as it was.
pub spec fn is_filled<T: Plain>(grid: Grid<T>, before: Grid<T>, rect: Rect, value: T) -> Bool {
  every x in grid.window.left..grid.window.right {
    every y in grid.window.top..grid.window.bottom {
      identical(grid.value(x, y), if rect.has(x, y) { value } else { before.value(x, y) })
    }
  }
}

// A pixel's place in `values` is in one row's stretch, and in no other.
pub proof fn rows_are_apart(window: Rect, row: Int) {
  spec width = window.right - window.left
  claim every y: Int {
    if width > 0 {
      (y >= row or (y - window.top) * width + width <= (row - window.top) * width)
        and (y <= row or (row - window.top) * width + width <= (y - window.top) * width)
    }
  }
}
