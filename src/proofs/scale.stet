// The arithmetic behind scale.stet's claims, mostly along one axis at a time.
part of scale

spec fn Scale.pixel_after(self, cell: Int) -> Int {
  ((cell << @bits) + (1 << @view.level) - 1) >> @view.level
}

spec fn Scale.pixel_before(self, cell: Int) -> Int { (cell << @bits) >> @view.level }

spec fn Scale.cell_after(self, pixel: Int) -> Int {
  ((pixel << @view.level) + (1 << @bits) - 1) >> @bits
}

spec fn Scale.cell_before(self, pixel: Int) -> Int { (pixel << @view.level) >> @bits }

spec fn Scale.whole_pixels_have(self, cells: Rect, x: Int, y: Int) -> Bool {
  corner = @view.cells()
  @pixel_after(cells.left - corner.left) <= x < @pixel_before(cells.right - corner.left)
    and @pixel_after(cells.top - corner.top) <= y < @pixel_before(cells.bottom - corner.top)
}

spec fn Scale.shown_cells_have(self, pixels: Rect, address: u32) -> Bool {
  (corner, cell) = (@view.cells(), curve.cell_of(address))
  @cell_before(pixels.left) <= cell.x - corner.left < @cell_after(pixels.right)
    and @cell_before(pixels.top) <= cell.y - corner.top < @cell_after(pixels.bottom)
}

spec fn is_on_pixels(cells: Rect, corner: Rect, level: Level) -> Bool {
  (cells.left - corner.left) % (1 << level) == 0
    and (cells.right - corner.left) % (1 << level) == 0
    and (cells.top - corner.top) % (1 << level) == 0
    and (cells.bottom - corner.top) % (1 << level) == 0
}

proof fn to_pixels(scale: Scale, x: Int, y: Int, address: u32, cells: Rect) {
  require scale.shows(x, y, address)
  claim if scale.whole_pixels_have(cells, x, y) { has_address(cells, address) }
  claim if is_on_pixels(cells, scale.view.cells(), scale.pixel_level())
      and has_address(cells, address) {
    scale.whole_pixels_have(cells, x, y)
  }

  (corner, cell) = (scale.view.cells(), curve.cell_of(address))
  offsets_are_from_the_corner(scale.view, address)
  cell_edge(scale, x, cell.x, cells.left - corner.left)
  cell_edge(scale, x, cell.x, cells.right - corner.left)
  cell_edge(scale, y, cell.y, cells.top - corner.top)
  cell_edge(scale, y, cell.y, cells.bottom - corner.top)
}

proof fn to_cells(scale: Scale, x: Int, y: Int, address: u32, pixels: Rect) {
  require scale.shows(x, y, address) and pixels.has(x, y)
  claim scale.shown_cells_have(pixels, address)

  cell = curve.cell_of(address)
  offsets_are_from_the_corner(scale.view, address)

  // The cell is inside each of the window's four edges.
  pixel_edge(scale, x, cell.x, pixels.left)
  pixel_edge(scale, x, cell.x, pixels.right)
  pixel_edge(scale, y, cell.y, pixels.top)
  pixel_edge(scale, y, cell.y, pixels.bottom)
}

// A pixel and a cell that overlap are on the same side of an edge between cells.
proof fn cell_edge(scale: Scale, pixel: Int, cell: u16, edge: Int) {
  require scale.meets(pixel, cell)

  spec offset = Int(cell) % (1 << scale.view.level)
  claim if pixel >= scale.pixel_after(edge) { offset >= edge }
  claim if pixel < scale.pixel_before(edge) { offset < edge }
  claim if edge % (1 << scale.pixel_level()) == 0 {
    if offset < edge { pixel < scale.pixel_before(edge) } else { pixel >= scale.pixel_after(edge) }
  }
}

// And of an edge between pixels.
proof fn pixel_edge(scale: Scale, pixel: Int, cell: u16, edge: Int) {
  require scale.meets(pixel, cell)

  spec offset = Int(cell) % (1 << scale.view.level)
  claim if pixel < edge {
    offset < scale.cell_after(edge)
  } else {
    offset >= scale.cell_before(edge)
  }
}

proof fn offsets_are_from_the_corner(view: Square, address: u32) {
  require view.start <= address < view.end()

  spec cell = curve.cell_of(address)
  claim Int(cell.x) % (1 << view.level) == cell.x - view.cells().left
  claim Int(cell.y) % (1 << view.level) == cell.y - view.cells().top

  curve.every_address_has_its_own_cell(address, cell)
  squares.cells_hold_the_addresses(view, cell)
}

proof fn corners_are_on_pixels(square: Square, view: Square, level: Level) {
  require level <= square.level and level <= view.level
  claim is_on_pixels(square.cells(), view.cells(), level)

  // One square at a time is far quicker to prove than both at once.
  corners_are_aligned(square, level)
  corners_are_aligned(view, level)
}

proof fn corners_are_aligned(square: Square, level: Level) {
  require level <= square.level
  claim is_on_pixels(square.cells(), Rect.at(0, 0, 0, 0), level) by bits
}

proof fn around_is_a_square(a: u32, b: u32, level: Level) {
  spec one = curve.cell_of(a)
  spec other = curve.cell_of(b)
  claim (Square.around(a, level) == Square.around(b, level))
    == (u32(one.x) >> level == u32(other.x) >> level
      and u32(one.y) >> level == u32(other.y) >> level) by bits
}

proof fn meeting_cells_share_a_pixel(scale: Scale, pixel: Int, a: u16, b: u16) {
  require scale.meets(pixel, a)
  claim (u32(a) >> scale.view.level == u32(b) >> scale.view.level and scale.meets(pixel, b))
    == (u32(a) >> scale.pixel_level() == u32(b) >> scale.pixel_level()) by bits
}

proof fn pixels_hold_the_addresses(scale: Scale, square: Square, x: Int, y: Int, address: u32) {
  require square.level >= scale.pixel_level() and scale.shows(x, y, address)
  claim scale.pixels(square.cells()).has(x, y) == (square.start <= address < square.end())

  curve.every_address_has_its_own_cell(address, curve.cell_of(address))
  squares.cells_hold_the_addresses(square, curve.cell_of(address))
  corners_are_on_pixels(square, scale.view, scale.pixel_level())
  to_pixels(scale, x, y, address, square.cells())
}
