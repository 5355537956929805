// Gathers the addresses that each name owns, and the rooms that they have for its label.
import parallel
import ./curve { Cell }
import ./grid { Rect }
import ./layers { Layers }
import ./rooms
import ./runs { Addresses, Run, is_layer, value_at }
import ./squares { Square }

// `rooms` are in cells, so they serve for every zoom.
pub data Territory { name: Text, addresses: Addresses, rooms: List<Rect> }

// Returns a territory for each of the layers' names, in order.
pub fn gather(flattened: Layers) -> List<Territory> {
  claim are_territories(result, flattened)

  var owned = List.filled(flattened.names.size, List<Run<Bool>>())
  for done, run in flattened.owners {
    invariant every addresses in owned {
      is_layer(addresses) and every found in addresses {
        done > 0 and found.span.end <= flattened.owners[done - 1].span.end
      }
    }

    invariant every owner, addresses in owned { are_owned_by(flattened, addresses, owner) }

    owned[run.value].push(Run { span: run.span, value: true })
  }

  parallel.filled_by(owned.size, i => Territory {
    name: flattened.names[i],
    addresses: owned[i],
    rooms: rooms.find(owned[i]),
  })
}

pub spec fn is_owned_by(flattened: Layers, address: Int, owner: Int) -> Bool {
  value_at(flattened.owners, address) is some(found) and found == owner
}

spec fn are_owned_by(flattened: Layers, addresses: Addresses, owner: Int) -> Bool {
  every run in addresses {
    every address in run.span.start..run.span.end { is_owned_by(flattened, address, owner) }
  }
}

pub spec fn is_of_view(flattened: Layers, view: Square) -> Bool {
  every address: u32 {
    if value_at(flattened.owners, address) is not none { view.start <= address < view.end() }
  }
}

pub spec fn is_room_of(room: Rect, flattened: Layers, owner: Int) -> Bool {
  rooms.is_on_the_map(room) and every cell: Cell {
    if room.has(cell.x, cell.y) { is_owned_by(flattened, curve.address_at(cell), owner) }
  }
}

pub spec fn are_territories(all: [Territory], flattened: Layers) -> Bool {
  all.size == flattened.names.size and every owner, territory in all {
    territory.name == flattened.names[owner]
      and (every room in territory.rooms { is_room_of(room, flattened, owner) })
      and is_layer(territory.addresses)
      and are_owned_by(flattened, territory.addresses, owner)
  }
}
