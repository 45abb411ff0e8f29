// One plate being played: its page, and the notes and buttons beside it.
import browser
import icons { Icon }
import page
import router
import widgets/toasts
import ./board { Board }
import ./chimes { Chimes }
import ./game { play }
import ./keys
import ./pictures/crystal { MarkIcon, ShiftArrow }
import ./presses
import ./rules/answer { Answer }
import ./rules/plates { Plate }
import ./rules/slab { Slab }
import ./strokes { kept_stroke }
import ./words

// The pixels that are left below a button that's scrolled to, if the board can spare them.
const button_margin = 16.0

// `onward` is shown once the slabs have been lifted. A desk keeps to the plate that it began with,
// so each plate needs a `key` of its own.
pub view Desk(plate: Plate, caption: Str, onward: view(), children: view(), on.solve: Answer) {
  live kept = kept_stroke(plate)
  live game =
    play(plate.puzzle(), @kept.dots, on.draw: @kept.save(value), on.solve: on.solve(value))

  // Back and Forward can lead to a desk that's still set up, in this page or in one that the
  // browser has put by. Another page may have drawn since.
  task catch_up_on_return {
    restart on router.url

    catch_up()
    window.on_pageshow(_ => catch_up())
  }

  fn catch_up() {
    @kept.read_again()
    @game.take_up(@kept.dots)
  }

  <main class="desk" on.mount={presses.shield(element)}>
    <hgroup>
      <p class="caption">{caption}</p>
      <h1 tabindex="-1" autofocus>{plate.title}</h1>
      <p class="story">{plate.story}</p>
    </hgroup>
    <div class="page"><Board plate={plate} game={@game}/></div>
    <section class="notes" aria-label="Progress">
      <Gauges game={@game}/>
      <SlabList slabs={plate.slabs}/>
      <p class="remark" class.amiss={@game.has_strays} role="status">
        {
          if @game.is_lifted {
            words.reveal_remark(@game.stroke)
          } else {
            words.remark(@game.stroke, @game.refusal)
          }
        }
      </p>
      <div class="buttons" class.tools={not @game.is_solved}>
        if @game.is_solved { <Ending game={@game}/> } else { <Tools game={@game}/> }
      </div>
      if not @game.is_solved and not @game.pencil.is_empty() {
        <p class="hint" role="status">{words.describe_hint(@game.pencil.size - 1)}</p>
      }
      if @game.is_lifted { <div class="onward">onward()</div> }
      children()
    </section>
    <keys.Keys game={@game}/>
    <Chimes game={@game}/>
  </main>
}

view Tools(game: play) {
  <button disabled={not game.can_undo} on.click={game.take_back()}>
    <Icon name={icons.undo_2}/>"Undo"
  </button>
  <button disabled={not game.has_strays} on.click={_ = game.rub_out_strays()}>
    <Icon name={icons.brush_cleaning}/>"Rub out strays"
  </button>
  <button disabled={game.stroke.dots.is_empty()} on.click={game.start_over()}>
    <Icon name={icons.eraser}/>"Start over"
  </button>
  <button disabled={not game.has_more_hints} on.click={game.hint()}>
    <Icon name={icons.pencil}/>"Hint"
  </button>
}

view Ending(game: play) {
  // Unlike "Start over", this button goes away once it's pressed, so it hands the focus on.
  fn draw_again() {
    game.start_over()
    keys.focus_board()
  }

  <button
    on.mount={if game.has_drawn { offer(element) }}
    class.primary={not game.is_lifted}
    on.click={game.lift_or_lower()}
  >
    if game.is_lifted {
      <Icon name={icons.arrow_down_to_line}/>"Lower the slabs"
    } else {
      <Icon name={icons.arrow_up_from_line}/>"Lift the slabs"
    }
  </button>
  <button on.click={draw_again()}><Icon name={icons.eraser}/>"Draw again"</button>
}

// The focus alone would scroll the button to the middle of the window, and the board out of it.
fn offer(button: HTMLElement) {
  button.focus(prevent_scroll: true)
  board = page.rect("#board") else panic("a desk has a board")
  needed = button.get_bounding_client_rect().bottom - F64(Window.size().1)
  if needed > 0.0 {
    window.scroll_by(top: board.y.floor().clamp(needed.ceil(), needed.ceil() + button_margin))
  }
}

// Both gauges have the same scale, which shows how short of ink the player is.
view Gauges(game: play) {
  live ink = game.stroke.puzzle.ink
  live steps = game.stroke.puzzle.figure.size

  <div class="gauges">
    <Gauge label="Ink" unit="drops" amount={game.stroke.ink_left()} total={@ink} scale={@steps}/>
    <Gauge
      label="Figure"
      unit="steps"
      amount={@steps - game.sight.missing.size}
      total={@steps}
      scale={@steps}
    />
  </div>
}

view Gauge(label: Str, unit: Literal, amount: Int, total: Int, scale: Int) {
  <div class="gauge of-{unit}">
    <h2 class="caption">{label}</h2>
    <p class="reading"><b>{amount}</b>" of {total} {unit}"</p>
    <div class="marks" style.width="{100 * total / scale}%">
      for mark in 0..total { <span class.full={mark < amount}></span> }
    </div>
  </div>
}

view SlabList(slabs: [Slab]) {
  <div class="legend">
    <h2 class="caption">"Twins land"</h2>
    <ul class="slabs">
      for i, slab in slabs key i {
        <li class="tint-{i}">
          <MarkIcon position={i}/>
          <ShiftArrow shift={slab.shift}/>
          <span>{words.describe_shift(slab.shift)}</span>
        </li>
      }
    </ul>
  </div>
}

pub view CopyLink() {
  <button class="ghost" on.click={copy_link()}>
    <Icon name={icons.link}/>"Copy a link to this puzzle"
  </button>
}

action copy_link() {
  skip if running

  if await Clipboard.write(window.location.href) {
    toasts.show("The link is copied.", kind: :success)
  } else {
    toasts.show("This browser wouldn't copy it. Use the link in the address bar.", kind: :warning)
  }
}
