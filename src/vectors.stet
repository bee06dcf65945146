// Exact vectors of three integers. A determinant of contacts can outgrow an i128, so the integers
// have no limit.
import big { Integer }

pub data Vector { x: Integer, y: Integer, z: Integer }

// A Vector's value, for claims.
pub spec data Triple { x: Int, y: Int, z: Int }

pub spec fn Vector.value(self) -> Triple { Triple { x: @x.value(), y: @y.value(), z: @z.value() } }

pub spec fn is_nonzero(a: Triple) -> Bool { a.x != 0 or a.y != 0 or a.z != 0 }

pub spec fn dot_product(a: Triple, b: Triple) -> Int { a.x * b.x + a.y * b.y + a.z * b.z }

pub spec fn cross_product(a: Triple, b: Triple) -> Triple {
  Triple { x: a.y * b.z - a.z * b.y, y: a.z * b.x - a.x * b.z, z: a.x * b.y - a.y * b.x }
}

pub spec fn opposite(a: Triple) -> Triple { Triple { x: -a.x, y: -a.y, z: -a.z } }

pub spec fn determinant(a: Triple, b: Triple, c: Triple) -> Int {
  dot_product(a, cross_product(b, c))
}

pub fn Vector.is_zero(self) -> Bool {
  claim result == not is_nonzero(@value())

  @x.is_zero() and @y.is_zero() and @z.is_zero()
}

pub fn Vector.negated(self) -> Vector {
  claim result.value() == opposite(@value())

  Vector { x: @x.neg(), y: @y.neg(), z: @z.neg() }
}

// The sign of the dot product.
pub fn Vector.dot_sign(self, other: Vector) -> Int {
  claim (result < 0) == (dot_product(@value(), other.value()) < 0)
  claim (result > 0) == (dot_product(@value(), other.value()) > 0)

  @x.mul(other.x).add(@y.mul(other.y)).add(@z.mul(other.z)).compare(Integer.from_int(0))
}

pub fn Vector.cross(self, other: Vector) -> Vector {
  claim result.value() == cross_product(@value(), other.value())

  Vector {
    x: @y.mul(other.z).sub(@z.mul(other.y)),
    y: @z.mul(other.x).sub(@x.mul(other.z)),
    z: @x.mul(other.y).sub(@y.mul(other.x)),
  }
}
