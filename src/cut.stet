// Cuts down through a gap's bands at one spot, to give the strata that a hole there would meet.
import ./fill { Band }
import ./stratum { Stratum, Taper, depth_after, is_stacked_from }
import ./way { Way }

// Each stratum comes from a band, and each band that's a centimetre thick here gives a stratum.
pub spec fn follows_bands(strata: [Stratum], bands: [Band], way: Way) -> Bool {
  (every stratum in strata {
    any band in bands { is_cut_from(stratum, band, way) }
  })
    and every band in bands {
      is_too_thin(band, way) or any stratum in strata { is_cut_from(stratum, band, way) }
    }
}

// The stratum is the part of this band that a hole goes through.
spec fn is_cut_from(stratum: Stratum, band: Band, way: Way) -> Bool {
  stratum.material == band.material
    and not stratum.is_below_hole
    and way.is_on_line(stratum.top, band.left.top, band.right.top)
    and way.is_on_line(stratum.bottom, band.left.bottom, band.right.bottom)
    and (stratum.taper == :to_right) == (band.source is :left_only(_))
    and (stratum.taper == :to_left) == (band.source is :right_only(_))
}

spec fn is_too_thin(band: Band, way: Way) -> Bool {
  way.line(band.left.bottom, band.right.bottom) - way.line(band.left.top, band.right.top)
    < way.whole
}

pub fn cut_all(bands: [Band], way: Way) -> List<Stratum> {
  spec left_depth = bands.last()?.left.bottom else 0
  spec right_depth = bands.last()?.right.bottom else 0
  proved require fill.is_stacked(bands, left_depth, right_depth)
  claim follows_bands(result, bands, way)
  claim is_stacked_from(result, 0)
  claim way.is_on_line(depth_after(result, result.size), left_depth, right_depth)

  var strata = List<Stratum>()
  for at, band in bands {
    // The strata so far are cut from the bands so far, and end where the last of those does.
    invariant is_stacked_from(strata, 0) and follows_bands(strata, bands[..at], way)
    invariant if bands[..at].last() is some(above) {
      depth_after(strata, strata.size) == way.nearest(above.left.bottom, above.right.bottom)
    } else {
      strata.is_empty()
    }

    stratum = cut(band, way)
    if stratum.top < stratum.bottom { strata.push(stratum) }
  }

  strata
}

fn cut(band: Band, way: Way) -> Stratum {
  claim is_cut_from(result, band, way)
  claim result.top < result.bottom or (result.top == result.bottom and is_too_thin(band, way))

  Stratum {
    material: band.material,
    top: way.nearest(band.left.top, band.right.top),
    bottom: way.nearest(band.left.bottom, band.right.bottom),
    taper: taper_of(band),
  }
}

pub fn taper_of(band: Band) -> Taper? {
  match band.source {
    :linked(_) => none
    :left_only(_) => :to_right
    :right_only(_) => :to_left
  }
}
