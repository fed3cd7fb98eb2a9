// Fills the gap between two wells with bands, one on top of another. Each band runs
// straight from one well to the other.
import ./length { Depth }
import ./link { Link, none_cross }
import ./well { Layer, Material, top_of }

// Where a band meets a well. If the band has tapered to nothing there, top and bottom are equal.
pub data Span { top: Depth, bottom: Depth } where top <= bottom

// Which layers a band comes from.
pub type Source = linked(Link) | left_only(Size) | right_only(Size)

pub data Band { material: Material, source: Source, left: Span, right: Span }

// The ground in this span is all of this material, according to the driller.
pub spec fn is_recorded(layers: [Layer], at: Int, span: Span, material: Material) -> Bool {
  0 <= at < layers.size
    and layers[at].material == material
    and (if at == 0 { 0 } else { layers[at - 1].bottom }) <= span.top
    and span.bottom <= layers[at].bottom
}

// At each well, a band either is part of the layer that it comes from, or has no thickness.
pub spec fn agrees(band: Band, left: [Layer], right: [Layer]) -> Bool {
  match band.source {
    :linked(link) => is_recorded(left, link.left, band.left, band.material)
      and is_recorded(right, link.right, band.right, band.material)
    :left_only(at) =>
      is_recorded(left, at, band.left, band.material) and band.right.top == band.right.bottom
    :right_only(at) =>
      is_recorded(right, at, band.right, band.material) and band.left.top == band.left.bottom
  }
}

// Only the mechanic's links join layers, and only a layer with no link tapers.
pub spec fn follows_links(band: Band, links: [Link]) -> Bool {
  match band.source {
    :linked(link) => links.has(link)
    :left_only(at) => every link in links { link.left != at }
    :right_only(at) => every link in links { link.right != at }
  }
}

// From the ground down to these depths, the bands leave no hole and don't overlap.
pub spec fn is_stacked(bands: [Band], left_depth: Int, right_depth: Int) -> Bool {
  if bands.size == 0 { return left_depth == 0 and right_depth == 0 }
  bands[0].left.top == 0
    and bands[0].right.top == 0
    and bands[bands.size - 1].left.bottom == left_depth
    and bands[bands.size - 1].right.bottom == right_depth
    and every at in 1..bands.size {
      bands[at].left.top == bands[at - 1].left.bottom
        and bands[at].right.top == bands[at - 1].right.bottom
    }
}

// Each layer ends below the one above it. There may be none.
spec fn is_descending(layers: [Layer]) -> Bool {
  every at in 0..layers.size {
    (if at == 0 { 0 } else { layers[at - 1].bottom }) < layers[at].bottom
  }
}

// Goes down both wells together. Two linked layers make one band, and a layer with no link tapers
// to nothing at the other well.
pub fn bands(left: [Layer], right: [Layer], links: [Link]) -> List<Band> {
  proved require is_descending(left), is_descending(right)
  proved require none_cross(links), links.all(link => link.fits(left, right))
  claim is_stacked(result, left.last()?.bottom else 0, right.last()?.bottom else 0)
  claim every band in result { agrees(band, left, right) }
  claim every link in links { result.any(band => band.source == :linked(link)) }
  claim every band in result { follows_links(band, links) }

  var filled = List<Band>(), on_left = Descent {}, on_right = Descent {}
  while on_left.at < left.size or on_right.at < right.size {
    invariant on_left.is_within(left) and on_right.is_within(right)
    invariant is_stacked(filled, on_left.depth, on_right.depth)
    invariant every band in filled { agrees(band, left, right) and follows_links(band, links) }
    invariant is_clean_cut(links, on_left.at, on_right.at)
    invariant every link in links {
      (link.left >= on_left.at and link.right >= on_right.at)
        or filled.any(band => band.source == :linked(link))
    }

    here = Link { left: on_left.at, right: on_right.at }
    if links.has(here) {
      // A layer that splits is shared among its branches, in proportion to their thickness.
      right_branches = links.filter(link => link.left == here.left and link.right > here.right)
      left_branches = links.filter(link => link.right == here.right and link.left > here.left)
      filled.push(Band {
        material: left[here.left].material,
        source: :linked(here),
        left: on_left.take_share(
          left,
          thickness(right, here.right),
          right_branches.map(link => thickness(right, link.right)),
        ),
        right: on_right.take_share(
          right,
          thickness(left, here.left),
          left_branches.map(link => thickness(left, link.left)),
        ),
      })
    } else if left_tapers_next(left, right, links, here) {
      filled.push(Band {
        material: left[here.left].material,
        source: :left_only(here.left),
        left: on_left.take_rest(left),
        right: on_right.take_nothing(),
      })
    } else {
      filled.push(Band {
        material: right[here.right].material,
        source: :right_only(here.right),
        left: on_left.take_nothing(),
        right: on_right.take_rest(right),
      })
    }
  }

  filled
}

// No link crosses the line between these two layers, and if either layer has links, one of those is
// still to come.
spec fn is_clean_cut(links: [Link], left: Int, right: Int) -> Bool {
  every link in links {
    ((link.left >= left and link.right >= right) or (link.left <= left and link.right <= right))
      and (link.left != left or any later in links { later.left == left and later.right >= right })
      and (link.right != right
        or any later in links { later.right == right and later.left >= left })
  }
}

// Chooses between the next layers of the two wells, which aren't linked to each other. One that has
// a link waits for its partner. If neither has, the one whose middle is shallower lies on top.
fn left_tapers_next(left: [Layer], right: [Layer], links: [Link], next: Link) -> Bool {
  if next.left == left.size or links.any(link => link.left == next.left) { return false }
  if next.right == right.size or links.any(link => link.right == next.right) { return true }
  top_of(left, next.left) + left[next.left].bottom
    <= top_of(right, next.right) + right[next.right].bottom
}

fn thickness(layers: [Layer], at: Size) -> Size { layers[at].bottom - top_of(layers, at) }

// How far down one well the bands have come: to this depth, which is in the layer `at`.
type Descent { at: Size = 0, depth: Depth = 0 }

spec fn Descent.is_within(self, layers: [Layer]) -> Bool {
  top = if @at == 0 { 0 } else { layers.get(@at - 1)?.bottom else 0 }
  if @at < layers.size {
    top <= @depth <= layers[@at].bottom
  } else {
    @at == layers.size and @depth == top
  }
}

fn Descent.take_nothing(self) -> Span { Span { top: @depth, bottom: @depth } }

fn Descent.take_rest(edit self, layers: [Layer]) -> Span {
  span = Span { top: @depth, bottom: layers[@at].bottom }
  self = Descent { at: @at + 1, depth: span.bottom }
  span
}

// Takes a share of what's left of the layer, and leaves the other shares for later bands.
fn Descent.take_share(edit self, layers: [Layer], share: Size, later_shares: [Size]) -> Span {
  if later_shares.is_empty() { return @take_rest(layers) }
  top = @depth
  @depth += (layers[@at].bottom - top) * share / (share + later_shares.sum())
  Span { top, bottom: @depth }
}
