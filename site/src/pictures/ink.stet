// The stroke, its twins and the pen.
import ../rules/grid { Dot, Segment }
import ../rules/puzzle { Sight }
import ../rules/slab { Slab }
import ../rules/stroke { Stroke }
import ./shapes { Point, outline, path_through, pitch, polygon }

fn path_of(segment: Segment) -> Text { path_through([segment.from, segment.to]) }

// The position of a slab that made this twin.
fn tint_of(twin: Segment, stroke: Stroke) -> Int {
  drawn = stroke.segments()
  stroke.puzzle.slabs.find_where(slab => {
    drawn.any(source => slab.covers(source) and source.moved(slab.shift) == twin)
  }) else panic("every twin comes from a slab")
}

pub view Twins(stroke: Stroke, sight: Sight) {
  for twin in Set.of(sight.twins).keys() key path_of(twin) {
    <path class="twin tint-{tint_of(twin, stroke)}" d={path_of(twin)}/>
  }
}

pub view Line(dots: [Dot]) { <path class="stroke" d={path_through(dots)}/> }

// A stray is crossed out as well as red, for those who can't tell the colors apart.
pub view Strays(sight: Sight) {
  for stray in sight.strays.keys() key path_of(stray) {
    middle = Point.at(stray.from).toward(Point.at(stray.to), 0.5)
    <path class="stray" d={path_of(stray)}/>
    <g class="cross" transform="translate({middle.text()})">
      <circle r="7"/>
      <path d="M-2.5 -2.5l5 5m0 -5l-5 5"/>
    </g>
  }
}

pub view Nib(at: Dot) {
  <g class="nib" style.translate="{at.x * pitch}px {at.y * pitch}px">
    <circle r="6.5"/>
    <g transform="rotate(35)">
      <path class="steel" d="M0 0C-1 -8 -5 -13 -7 -18L-4 -28H4L7 -18C5 -13 1 -8 0 0ZV-15"/>
      <circle cy="-16.5" r="1.7"/>
      <path d="M-5 -28H5L4.5 -34H-4.5Z"/>
    </g>
  </g>
}

pub view Pencil(dots: [Dot]) {
  start = dots.first() else return

  <g class="pencil">
    <circle cx={start.x * pitch} cy={start.y * pitch} r="14"/>
    <path class="halo" d={path_through(dots)}/>
    <path class="lead" d={path_through(dots)}/>
  </g>
}

pub view Aim(at: Dot) {
  <circle class="aim" cx={at.x * pitch} cy={at.y * pitch} r="10"/>
}

// Shows where a dot's twin would land, and the rest of its slab with it.
pub view Ray(from: Dot, slabs: [Slab]) {
  for i, slab in slabs key i {
    if not slab.is_over(from) { continue }
    to = from.moved(slab.shift)
    <g class="ray tint-{i}">
      <path
        class="landing"
        d={polygon(outline(slab))}
        transform="translate({slab.shift.right * pitch} {slab.shift.down * pitch})"
      />
      <path class="beam" d={path_through([from, to])}/>
      <circle cx={to.x * pitch} cy={to.y * pitch} r="7"/>
    </g>
  }
}
