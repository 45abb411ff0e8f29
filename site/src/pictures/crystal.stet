// A slab of calcite, as it looks from above.
import ../rules/grid { Shift }
import ../rules/puzzle { Puzzle, Sheet }
import ../rules/slab { Slab }
import ./marks { mark_letter, marks_of }
import ./shapes { Point, corners, degrees, outline, polygon }

// Every crystal in a picture shares these fills.
pub view CrystalFills() {
  <defs>
    <linearGradient id="sheen" x1="0" y1="0" x2="1" y2="0.8">
      <stop offset="0" stop-color="#fff" stop-opacity="0.55"/>
      <stop offset="0.3" stop-color="#fff" stop-opacity="0.05"/>
      <stop offset="0.31" stop-color="#fff" stop-opacity="0.4"/>
      <stop offset="0.5" stop-color="#fff" stop-opacity="0"/>
      <stop offset="0.66" stop-color="#ff8fc8" stop-opacity="0.14"/>
      <stop offset="0.75" stop-color="#ffe97a" stop-opacity="0.22"/>
      <stop offset="0.84" stop-color="#6df0d2" stop-opacity="0.18"/>
      <stop offset="1" stop-color="#8f9bff" stop-opacity="0.14"/>
    </linearGradient>
    <pattern id="cleavage" width="170" height="150" patternUnits="userSpaceOnUse">
      <path
        class="cracks"
        d="M8 62l14 -52h46M96 140l20 -74h34M52 128l8 -30M128 44l9 -34M20 104h24"
      />
    </pattern>
  </defs>
}

// A slab's place in its puzzle chooses its tint.
pub view Crystal(slab: Slab, tint: Int, is_lifted: Bool) {
  rim = outline(slab)
  face = corners(slab, 0.27, 0.28)
  box = Sheet { x: slab.x, y: slab.y }

  <g class="crystal tint-{tint}" class.lifted={is_lifted} style.transition-delay="{tint * 140}ms">
    <path class="shadow" d={polygon(rim)}/>
    <path class="body" d={polygon(rim)}/>
    <path fill="url(#sheen)" d={polygon(face)}/>
    <path fill="url(#cleavage)" d={polygon(face)}/>
    for side in 0..rim.size {
      next = (side + 1) % rim.size
      <path class="facet side-{side}" d={polygon([rim[side], rim[next], face[next], face[side]])}/>
    }
    <path class="rim" d={polygon(rim)}/>
    for i, dot in box.dots().filter(dot => slab.is_over(dot)) key i {
      <path
        class="grain"
        d="M8 -3l3.5 3l-3.5 3"
        transform="translate({Point.at(dot).text()}) rotate({degrees(slab.shift).to_fixed(0)})"
      />
    }
  </g>
}

// The letters that tell a puzzle's slabs apart, for those who can't go by their tints.
pub view Marks(puzzle: Puzzle) {
  for i, mark in marks_of(puzzle) key i {
    at = mark.place.point()
    <g class="mark mark-{i}">
      if mark.tied_to is some(dot) {
        <path class="tie" d="M{at.text()}L{at.toward(Point.at(dot), 0.85).text()}"/>
      }
      <g transform="translate({at.text()})"><MarkFace position={i}/></g>
    </g>
  }
}

// The same mark by itself, to go beside its slab's offset.
pub view MarkIcon(position: Int) {
  <svg
    class="mark-icon"
    viewBox="-13 -13 26 26"
    role="img"
    aria-label="Slab {mark_letter(position)}"
  >
    <MarkFace position={position}/>
  </svg>
}

// It just fits between two lines of the figure that are a step apart.
view MarkFace(position: Int) {
  <g class="mark-face tint-{position}">
    <rect x="-12" y="-12" width="24" height="24" rx="6"/>
    <text y="8">{mark_letter(position)}</text>
  </g>
}

pub view ShiftArrow(shift: Shift) {
  <svg class="shift-arrow" viewBox="-10 -10 20 20" aria-hidden="true">
    <path d="M-7 0H7M2 -5L7 0L2 5" transform="rotate({degrees(shift).to_fixed(0)})"/>
  </svg>
}
