// A layer as a hole at one spot meets it.
import ./well { Material }

// The direction in which a layer thins to nothing.
pub type Taper = to_left | to_right

// Under a hill between a pair, it can be deeper than any record.
pub data Stratum {
  material: Material,
  top: Size,
  bottom: Size,
  taper: Taper? = none,
  // It's under a short well's hole, so it's only expected, unlike the strata above it.
  is_below_hole: Bool = false,
}

// From this depth down, each stratum begins where the one above it ends, and has some thickness.
pub spec fn is_stacked_from(strata: [Stratum], depth: Int) -> Bool {
  every at in 0..strata.size {
    strata[at].top == (if at == 0 { depth } else { strata[at - 1].bottom })
      and strata[at].top < strata[at].bottom
  }
}

pub spec fn depth_after(strata: [Stratum], count: Int) -> Int {
  if 0 < count <= strata.size { strata[count - 1].bottom } else { 0 }
}
