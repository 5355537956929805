// The lemmas behind labels.stet's claims.
part of labels

proof fn a_plate_in_a_room_fits(
  plate: Rect,
  room: Rect,
  flattened: Layers,
  scale: Scale,
  owner: Int,
) {
  require is_room_of(room, flattened, owner) and is_of_view(flattened, scale.view)
  require is_clear_of_the_walls(plate, room, scale)
  claim fits(plate, flattened, scale, owner)

  a_room_is_in_the_view(flattened, scale.view, room, owner)
}

proof fn a_room_is_in_the_view(flattened: Layers, view: Square, room: Rect, owner: Int) {
  require is_room_of(room, flattened, owner) and is_of_view(flattened, view)
  claim view.cells().holds(room)
  claim every address: u32 {
    if has_address(room, address) { is_owned_by(flattened, address, owner) }
  } by {
    curve.every_address_has_its_own_cell(address, curve.cell_of(address))
  }

  squares.cells_hold_the_addresses(view, Cell { x: u16(room.left), y: u16(room.top) })
  squares.cells_hold_the_addresses(view, Cell { x: u16(room.right - 1), y: u16(room.bottom - 1) })
}
