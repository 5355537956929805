import ./model

test "shades that mean different things look different" {
  var shades = Set.of([stripe, stripe_gap])
  for open in 0..=16 {
    for blocked in 0..=16 - open {
      for unruled in 0..=16 - open - blocked {
        shades.add(ground(Counts { open, blocked, unruled }, 16))
      }
    }
  }

  shades.extend(
    shades.map(shade => shade + border_offset) + shades.map(shade => shade + plate_offset)
  )
  expect Set.of(shades.map(shade => colors[shade])).size == shades.size
}

test "one address in 65,536 changes a pixel's shade" {
  all_blocked = ground(Counts { blocked: 65_536 }, 65_536)
  nearly_blocked = ground(Counts { blocked: 65_535 }, 65_536)
  with_hole = ground(Counts { blocked: 65_535, open: 1 }, 65_536)
  expect Set.of([all_blocked, nearly_blocked, with_hole]).size == 3
}

test "a zone that has one of a pixel's addresses isn't drawn as having them all" {
  expect ground(Counts { unruled: 1 }, 4096) != ground(Counts { unruled: 4096 }, 4096)
}

// How well a pixel with this many addresses of one kind stands out from the background.
fn strength(address: Counts, covered: Int, capacity: Int) -> F64 {
  model.contrast(colors[ground(Counts {}.plus(address, covered), capacity)], colors[nothing])
}

test "a partly covered pixel of any kind is between the background and a full one" (
  level: u8,
  part: u32,
) {
  capacity = 4.pow(1 + Int(level) % 16)
  address = each(Counts { open: 1 }, Counts { blocked: 1 }, Counts { unruled: 1 })
  covered = each(1, 1 + Int(part) % (capacity - 1), capacity - 1)
  expect 1.1 < strength(address, covered, capacity) < strength(address, capacity, capacity)
}

expect [1, 2, 9, 10, 99, 100, 1 << 40].map(alerts => mark(alerts) - mark_ring)
  == [1, 2, 2, 3, 3, 4, 4]

test "nothing else has a mark's color" {
  for heat in Heat.all {
    expect colors[mark(heat.least)] == rgb(heat.hex)
    expect colors.count(color => color == rgb(heat.hex)) == 1
  }
}

test "a conflict's outline can be seen on any other ground, and only it has that color" {
  for color in colors[..stripe] {
    expect model.contrast(colors[conflict_outline], color) >= 3.0
  }

  expect colors.count(color => color == colors[conflict_outline]) == 1
}

test "the hatch's stripes can be seen, even on a label's plate" {
  offset = each(0, plate_offset)
  expect model.contrast(colors[stripe + offset], colors[stripe_gap + offset]) >= 3.0
}

test "a mark's dot can be seen in its ring" {
  expect model.contrast(colors[mark(each(Heat.all).least)], colors[mark_ring]) >= 3.0
}
