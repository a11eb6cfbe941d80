// Positions and directions in space, in whole numbers.

pub data Triple { x: Int, y: Int, z: Int }

pub fn Triple.plus(self, other: Triple) -> Triple {
  Triple { x: @x + other.x, y: @y + other.y, z: @z + other.z }
}

pub fn Triple.minus(self, other: Triple) -> Triple { @plus(other.times(-1)) }

pub fn Triple.times(self, factor: Int) -> Triple {
  Triple { x: @x * factor, y: @y * factor, z: @z * factor }
}

pub fn Triple.dot(self, other: Triple) -> Int { @x * other.x + @y * other.y + @z * other.z }

pub fn Triple.cross(self, other: Triple) -> Triple {
  Triple {
    x: @y * other.z - @z * other.y,
    y: @z * other.x - @x * other.z,
    z: @x * other.y - @y * other.x,
  }
}

// The same direction in lowest terms.
pub fn Triple.reduced(self) -> Triple {
  divisor = @x.gcd(@y).gcd(@z)
  Triple { x: @x / divisor, y: @y / divisor, z: @z / divisor }
}
