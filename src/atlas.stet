// What never changes, and so what everyone knows: the ports, their trades and the distances.

// `worth` is a lot's base price, in crowns, at a port that neither makes the good nor wants it.
pub table Good | worth: Int {
  grain        | 110
  salt         | 90
  timber       | 130
  wool         | 160
  wine         | 210
  spice        | 260
}

// `x` and `y` count days' sail east and south. No two ports share an initial.
pub table Port | title: Str   | x: Int | y: Int | makes: Good | wants: Good | also_wants: Good {
  aldermouth   | "Aldermouth" | 7      | 4      | :wool       | :wine       | :spice
  brinewick    | "Brinewick"  | 4      | 3      | :salt       | :timber     | :wool
  corvessa     | "Corvessa"   | 9      | 6      | :wine       | :grain      | :timber
  dunmarrow    | "Dunmarrow"  | 7      | 1      | :timber     | :grain      | :salt
  eskholm      | "Eskholm"    | 2      | 0      | :timber     | :wine       | :wool
  fennick      | "Fennick"    | 5      | 6      | :grain      | :salt       | :timber
  gullhallow   | "Gullhallow" | 0      | 4      | :wool       | :grain      | :spice
  hespera      | "Hespera"    | 13     | 7      | :spice      | :timber     | :wool
  ilvane       | "Ilvane"     | 10     | 2      | :grain      | :wool       | :wine
  jorrow       | "Jorrow"     | 14     | 1      | :salt       | :grain      | :spice
  kestrand     | "Kestrand"   | 8      | 9      | :spice      | :salt       | :grain
  lantry       | "Lantry"     | 1      | 8      | :wine       | :salt       | :wool
}

pub const home = Port.aldermouth

// The player's ships. `hold` is in lots, and `wages` in crowns for each day of a voyage.
pub table Ship | title: Str | captain: Str    | hold: Int | wages: Int {
  marigold     | "Marigold" | "Captain Oake"  | 50        | 36
  petrel       | "Petrel"   | "Captain Thole" | 40        | 26
  wren         | "Wren"     | "Captain Sable" | 30        | 18
}

// The fastest that any ship, and so any news, can get from one port to another.
pub fn sailing_days(from: Port, to: Port) -> Int {
  claim result >= 0 and (result == 0) == (from == to)

  across = (from.x - to.x).abs()
  down = (from.y - to.y).abs()
  max(across, down) + (min(across, down) + 1) / 2
}

pub const longest_delay = 3  // The most days that weather adds to a crossing.

pub proof fn no_detour_is_shorter(from: Port, via: Port, to: Port) {
  claim sailing_days(from, to) <= sailing_days(from, via) + sailing_days(via, to)
}

test sailing_days {
  :aldermouth, :aldermouth => 0
  :aldermouth, :dunmarrow  => 3
  :aldermouth, :brinewick  => 4
  :lantry, :jorrow         => 17
}

test "each good is made somewhere and wanted somewhere else" {
  good = each(Good.all)
  expect Port.all.any(it => it.makes == good)
  expect Port.all.any(it => it.wants == good or it.also_wants == good)
  expect not Port.all.any(it => it.makes == good and (it.wants == good or it.also_wants == good))
}
