// Links, each of which says that a layer in one well is the same as a layer in the next.
import ./well { Layer }

// Each side is a layer's place in its well, counted from the top.
pub data Link { left: Size, right: Size }

// Links that share a layer don't cross. They say that the layer splits in two.
pub fn Link.crosses(self, other: Link) -> Bool {
  // One is above the other at one well, and below it at the other well.
  claim result == ((@left - other.left).sign() * (@right - other.right).sign() < 0)

  (@left < other.left and @right > other.right) or (@left > other.left and @right < other.right)
}

// Whether both layers exist and are of one material.
pub fn Link.fits(self, left: [Layer], right: [Layer]) -> Bool {
  @left < left.size and @right < right.size and left[@left].material == right[@right].material
}

pub fn none_cross(links: [Link]) -> Bool {
  links.all(one => links.all(other => not one.crosses(other)))
}

pub fn none_repeat(links: [Link]) -> Bool {
  every later in 0..links.size {
    every earlier in 0..later { links[earlier] != links[later] }
  }
}
