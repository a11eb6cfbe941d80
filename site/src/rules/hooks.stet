// The inside of the tent: its four walls, and the hooks that the lantern can hang from.
//
// Lengths are whole numbers, so that nothing about a shadow depends on rounding. The block is 60
// units wide, which 3, 4 and 5 cubes all divide, and its center is the origin.
import ./shape { Cell, Side }
import ./triple { Triple }

pub const block_width = 60
pub const hook_distance = 96
pub const wall_distance = 144

// Someone who faces the north wall has made no turns, and each turn is a quarter to the left.
pub table Wall | turns: Int {
  north        | 0
  west         | 1
  south        | 2
  east         | 3
}

// A hook throws its shadow on the wall across the tent. `right` and `up` say where it hangs, for
// someone who faces that wall. No two hooks face each other squarely through the block, since
// those would throw much the same shadow.
pub table Hook | wall: Wall | right: Int | up: Int {
  one          | :north     | -40        | 48
  two          | :north     | 40         | 0
  three        | :west      | -40        | -36
  four         | :west      | 40         | 48
  five         | :south     | -40        | 0
  six          | :south     | 40         | 48
  seven        | :east      | -40        | -36
  eight        | :east      | 40         | 0
}

pub fn Hook.number(self) -> Int { Int(self) + 1 }

// Where the lantern is, for someone who faces the hook's wall.
pub fn Hook.lantern(self) -> Triple { Triple { x: @right, y: @up, z: hook_distance } }

// Where a point of the tent is, for someone who faces this wall.
fn Wall.facing(self, point: Triple) -> Triple {
  var turned = point
  for _ in 0..@turns { turned = Triple { x: -turned.z, y: turned.y, z: turned.x } }

  turned
}

// A cube's eight corners, for someone who faces this wall.
pub fn Wall.corners_of(self, cell: Cell, side: Side) -> List<Triple> {
  half_block = Triple { x: 1, y: 1, z: 1 }.times(block_width / 2)
  var corners = List<Triple>()
  for x in cell.x..=cell.x + 1 {
    for y in cell.y..=cell.y + 1 {
      for z in cell.z..=cell.z + 1 {
        corners.push(@facing(Triple { x, y, z }.times(block_width / side).minus(half_block)))
      }
    }
  }

  corners
}
