// The page that's drawn on.
import ./double_click
import ./game { play }
import ./pictures/crystal { Crystal, CrystalFills, Marks }
import ./pictures/ink
import ./pictures/lettering { Lettering }
import ./pictures/scrawl { Scrawl }
import ./pictures/shapes { Frame, Point, spots }
import ./rules/level { Level }
import ./solving_press

pub view Board(level: Level, game: play) {
  live sheet = level.puzzle().sheet
  live frame = Frame.around(@sheet)

  fn point_of(event: PointerEvent) -> Point {
    @frame.point(event.x / event.width, event.y / event.height)
  }

  <div class="paper" class.solved={game.is_solved} class.lifted={game.is_lifted}>
    <svg
      id="board"
      viewBox={@frame.view_box()}
      role="application"
      tabindex="0"
      aria-label="A dotted page, with the monogram {level.monogram.spelling()}"
      on.pointerdown={
        if event.button == 0 and not double_click.is_repeat(event) {
          game.press(event.id, point_of(event))
        }
      }
      on.pointermove={game.move(event.id, point_of(event))}
      on.pointerup={game.release(event.id)}
      on.pointercancel={game.interrupt(event.id)}
      on.lostpointercapture={game.interrupt(event.id)}
      on.pointerleave={game.leave()}
      on.touchend={if game.is_solved { solving_press.cancel_click(event) }}
    >
      <CrystalFills/>
      <g>
        for i, slab in level.slabs key i {
          <Crystal slab={slab} tint={i} is_lifted={game.is_lifted}/>
        }
      </g>
      <g class="slab-marks"><Marks puzzle={level.puzzle()}/></g>
      <g class="figure"><Lettering monogram={level.monogram}/></g>
      <path class="dots" d={spots(@sheet.dots())}/>
      <g class="twins"><ink.Twins stroke={game.stroke} sight={game.sight}/></g>
      <g class="line"><ink.Line dots={game.stroke.dots}/></g>
      <ink.Strays sight={game.sight}/>
      if game.is_lifted { <Scrawl dots={game.stroke.dots}/> }
      if not game.is_solved { <Pen game={game}/> }
    </svg>
  </div>
}

view Pen(game: play) {
  live watched = if game.aim is none { game.stroke.nib() } else { game.aim }

  <ink.Pencil dots={game.pencil}/>
  if @watched is some(dot) { <ink.Ray from={dot} slabs={game.stroke.puzzle.slabs}/> }
  if game.aim is some(dot) { <ink.Aim at={dot}/> }
  if game.stroke.nib() is some(dot) { <ink.Nib at={dot}/> }
}
