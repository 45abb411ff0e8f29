// One level being played: its page, and the notes and buttons beside it.
import browser
import icons { Icon }
import ./board { Board }
import ./catch_up { CatchUp }
import ./chimes { Chimes }
import ./double_click
import ./game { play }
import ./keys
import ./pictures/crystal { MarkIcon, ShiftArrow }
import ./rules/answer { Answer }
import ./rules/level { Level }
import ./rules/slab { Slab }
import ./solving_press
import ./strokes { kept_stroke }
import ./words

// `onward` is shown once the slabs have been lifted. A desk keeps to the level that it began with,
// so each level needs a `key` of its own.
pub view Desk(level: Level, caption: Str, onward: view(), children: view(), on.solve: Answer) {
  live kept = kept_stroke(level)
  live game =
    play(level.puzzle(), @kept.dots, on.draw: @kept.save(value), on.solve: on.solve(value))

  <main class="desk" on.mount={double_click.shield(element)}>
    <hgroup>
      <p class="caption">{caption}</p>
      <h1 tabindex="-1" autofocus>{level.title}</h1>
      <p class="story">{level.story}</p>
    </hgroup>
    <div class="page"><Board level={level} game={@game}/></div>
    <section class="notes" aria-label="Progress">
      <Gauges game={@game}/>
      <SlabList slabs={level.slabs}/>
      <p class="remark" class.amiss={@game.has_strays} role="status">
        {
          if @game.is_lifted {
            words.reveal_remark(@game.stroke)
          } else {
            words.remark(@game.stroke, @game.refusal)
          }
        }
      </p>
      <div class="buttons" class.tools={not @game.is_solved}>
        if @game.is_solved { <Ending game={@game}/> } else { <Tools game={@game}/> }
      </div>
      if not @game.is_solved and not @game.pencil.is_empty() {
        <p class="hint" role="status">{words.describe_hint(@game.pencil.size - 1)}</p>
      }
      if @game.is_lifted { <div class="onward">onward()</div> }
      children()
    </section>
    <CatchUp game={@game} kept={@kept}/>
    <keys.Keys game={@game}/>
    <Chimes game={@game}/>
  </main>
}

view Tools(game: play) {
  <button disabled={not game.can_undo} on.click={game.take_back()}>
    <Icon name={icons.undo_2}/>"Undo"
  </button>
  <button disabled={not game.has_strays} on.click={_ = game.rub_out_strays()}>
    <Icon name={icons.brush_cleaning}/>"Rub out strays"
  </button>
  <button disabled={game.stroke.dots.is_empty()} on.click={game.start_over()}>
    <Icon name={icons.eraser}/>"Start over"
  </button>
  <button disabled={not game.has_more_hints} on.click={game.hint()}>
    <Icon name={icons.pencil}/>"Hint"
  </button>
}

view Ending(game: play) {
  // Unlike "Start over", this button goes away once it's pressed, so it hands the focus on.
  fn draw_again() {
    game.start_over()
    keys.focus_board()
  }

  <button
    on.mount={if game.has_drawn { solving_press.focus_and_scroll_to(element) }}
    class.primary={not game.is_lifted}
    on.click={game.lift_or_lower()}
  >
    if game.is_lifted {
      <Icon name={icons.arrow_down_to_line}/>"Lower the slabs"
    } else {
      <Icon name={icons.arrow_up_from_line}/>"Lift the slabs"
    }
  </button>
  <button on.click={draw_again()}><Icon name={icons.eraser}/>"Draw again"</button>
}

// Both gauges have the same scale, which shows how short of ink the player is.
view Gauges(game: play) {
  live ink = game.stroke.puzzle.ink
  live steps = game.stroke.puzzle.figure.size

  <div class="gauges">
    <Gauge label="Ink" unit="drops" amount={game.stroke.ink_left()} total={@ink} scale={@steps}/>
    <Gauge
      label="Figure"
      unit="steps"
      amount={@steps - game.sight.missing.size}
      total={@steps}
      scale={@steps}
    />
  </div>
}

view Gauge(label: Str, unit: Literal, amount: Int, total: Int, scale: Int) {
  <div class="gauge of-{unit}">
    <h2 class="caption">{label}</h2>
    <p class="reading"><b>{amount}</b>" of {total} {unit}"</p>
    <div class="bars" style.width="{100 * total / scale}%">
      for bar in 0..total { <span class.full={bar < amount}></span> }
    </div>
  </div>
}

view SlabList(slabs: [Slab]) {
  <div class="legend">
    <h2 class="caption">"Twins land"</h2>
    <ul class="slabs">
      for i, slab in slabs key i {
        <li class="tint-{i}">
          <MarkIcon position={i}/>
          <ShiftArrow shift={slab.shift}/>
          <span>{words.describe_shift(slab.shift)}</span>
        </li>
      }
    </ul>
  </div>
}
