// The page's sounds. Each step rings a note, and under a slab that note has a twin too.
import icons { Icon }
import storage
import ./game { play }
import ./keys { focus_board }
import ./notice
import ./rules/grid { Dot }
import ./rules/slab { twin_of }
import ./rules/stroke { Stroke }
import ./speaker { Speaker }

// The semitones of a pentatonic scale, in which any two notes go together.
const scale = [0, 2, 4, 7, 9]

live is_muted = storage.slot("muted", false, shows_notice: false)

pub view SoundButton() {
  <button
    class="ghost icon"
    aria-label={if @is_muted.value { "Turn the sound on" } else { "Turn the sound off" }}
    on.click={
      @is_muted.set(not @is_muted.value)
      if @is_muted.has_failed { notice.say_unsaved() }
      focus_board()
    }
  >
    <Icon name={if @is_muted.value { icons.volume_x } else { icons.volume_2 }}/>
  </button>
}

pub view Chimes(game: play) {
  task ring_steps {
    restart on game.stroke.dots

    if not game.has_drawn { return }
    if game.is_solved { ring_run([0, 2, 3, 5, 7, 8, 10]) } else { ring_last_step(game.stroke) }
  }

  task ring_lift {
    run while game.is_lifted

    ring_run([12, 10, 8, 7, 5])
  }
}

fn ring_last_step(stroke: Stroke) {
  step = stroke.segments().last() else return
  ring(if stroke.puzzle.figure.has(step) { note_at(step.from) } else { -7 }, 0.0)
  twin = twin_of(step, stroke.puzzle.slabs) else return
  ring(if stroke.puzzle.figure.has(twin) { note_at(twin.from) } else { -8 }, 0.07)
}

// Notes rise up the page and to the right.
fn note_at(dot: Dot) -> Int { (6 + dot.x - dot.y).floor_mod(12) }

fn ring_run(notes: [Int]) {
  for i, note in notes { ring(note, F64(i) * 0.09) }
}

// Notes count up the scale from E above middle C, and the delay is in seconds.
pub fn ring(note: Int, delay: F64) {
  // A browser keeps the notes that it won't play yet, and later plays them all at once.
  claim before Speaker.play(_, _) { Speaker.is_allowed() returned true }

  if @is_muted.value or not Speaker.is_allowed() { return }
  semitones = 12 * note.floor_div(scale.size) + scale[note.floor_mod(scale.size)]
  Speaker.play(329.6 * (F64(semitones) / 12.0).exp2(), delay)
}
