// The page that's drawn on.
import ./pictures/crystal { Crystal, CrystalFills }
import ./pictures/lettering { Lettering }
import ./pictures/shapes { Frame, spots }
import ./rules/plates { Plate }

pub view Board(plate: Plate) {
  live frame = Frame.around(plate.puzzle.sheet)

  <div class="paper">
    <svg
      id="board"
      viewBox={@frame.view_box()}
      role="img"
      aria-label="A dotted page, with the monogram {plate.monogram.spelling()}"
    >
      <CrystalFills/>
      <g>
        for i, slab in plate.puzzle.slabs key i {
          <Crystal slab={slab} tint={i} is_lifted={false}/>
        }
      </g>
      <g class="figure"><Lettering monogram={plate.monogram}/></g>
      <path class="dots" d={spots(plate.puzzle.sheet.dots())}/>
    </svg>
  </div>
}
