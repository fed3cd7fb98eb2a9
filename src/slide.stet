// Where the trial well goes when it's slid along the line.
import ./length { Position }
import ./section { Section }

pub table Direction | sign: Int {
  left              | -1
  right             | 1
}

// The fewest presses of an arrow key that cross the whole line, and that cross one gap.
const steps_across_line = 40
const steps_across_gap = 5

// A round distance that suits the length of the line, and the gap that lies ahead.
pub fn usual_step(section: Section, from: Position, direction: Direction) -> Size {
  positions = section.sites.map(site => site.well.position)
  var longest = ((positions.last() else 0) - (positions.first() else 0)) / steps_across_line
  for gap in 0..positions.size - 1 {
    (start, end) = (positions[gap], positions[gap + 1])
    is_ahead = if direction is :right { start <= from < end } else { start < from <= end }
    if is_ahead { longest = min(longest, (end - start) / steps_across_gap) }
  }

  var power = 1
  while power * 10 <= longest { power *= 10 }
  power * ([5, 2][..].first_where(digit => power * digit <= longest) else 1)
}

pub fn next_well(section: Section, from: Position, direction: Direction) -> Position? {
  match direction {
    :left => section.sites.last_where(site => site.well.position < from)?.well.position
    :right => section.sites.first_where(site => site.well.position > from)?.well.position
  }
}

// Moves to the next multiple of `step`, or to a real well if that comes first. There's nothing to
// see beyond the outermost wells, so it goes one step past them and no further.
pub fn slide(section: Section, from: Position, direction: Direction, step: Size) -> Position {
  require step > 0

  sign = direction.sign
  stepped = ((from * sign).floor_div(step) + 1) * step * sign
  well = next_well(section, from, direction) else {
    return if section.well_at(from) is none { from } else { Position.of(stepped) else from }
  }

  is_outside = not section.sites.any(site => (site.well.position - from) * sign <= 0)
  if is_outside or (stepped - well) * sign >= 0 { well } else { stepped }
}
