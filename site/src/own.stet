// Puzzles that are cut to order, from someone's own initials.
import router
import worker
import ./copy_link { CopyLink }
import ./desk { Desk }
import ./pictures/lettering { Lettering }
import ./rules/cutter
import ./rules/level { Level }
import ./rules/monogram { Initial, Letter, Monogram, initials_of, spell }

pub view OrderForm() {
  var name = ""
  var was_refused = false

  fn order() {
    if initials_of(@name) is some(letters) {
      router.push("?initials={spell(letters)}")
    } else {
      @was_refused = true
    }
  }

  <main>
    <hgroup>
      <h1>"Cut your own"</h1>
      <p class="story">
        "Your initials are woven into a monogram, and slabs are cut to fit it. Solve it yourself, or send one to a friend."
      </p>
    </hgroup>
    <Preview letters={initials_of(@name) else [:a, :b, :c]} is_sample={initials_of(@name) is none}/>
    <form on.submit={order()}>
      <label>
        "Name or initials"
        <input
          autofocus
          autocomplete="off"
          placeholder="Ada Lovelace"
          value={edit @name}
          on.input={@was_refused = false}
        />
      </label>
      <button class="primary">"Cut the slabs"</button>
      if @was_refused {
        <p class="danger" role="alert">"A monogram needs two or three initials, from A to Z."</p>
      }
    </form>
  </main>
}

// The letters side by side, before they're woven.
view Preview(letters: [Letter], is_sample: Bool) {
  live initials =
    List.filled_by(letters.size, i => Initial(letters[i], 6 * i - 3 * letters.size + 1, 0))

  <svg viewBox="-400 -60 800 360" role="img" aria-label="The letters {spell(letters)}">
    <g class.sample={is_sample}><Lettering monogram={Monogram { initials: @initials }}/></g>
  </svg>
}

type Order = cutting | ready(Level) | stubborn | failed

pub view OwnPuzzle(letters: List<Letter>) {
  var order = Order.cutting

  task cut_slabs {
    wanted = copy letters
    made = await worker.run(() => cutter.cut(wanted))
    @order = match made {
      some(some(cut)) => :ready(level_for(cut))
      some(none) => :stubborn
      none => :failed
    }
  }

  match @order {
    :cutting => <main><p class="story" role="status">"Cutting the slabs…"</p></main>
    :stubborn => <Stubborn letters={letters}/>
    :failed => <main>
      <p class="story" role="alert">
        "The slabs couldn't be cut. Check your connection, and reload."
      </p>
    </main>
    :ready(level) => <Desk key={level.id} level={level} caption="Cut to order">
      view onward() {
        <a class="button primary" href="?show=initials">"Cut another"</a>
      }
      <CopyLink/>
    </Desk>
  }
}

// A few sets of three letters have no puzzle, but every pair has one.
view Stubborn(letters: [Letter]) {
  [first, .., last] = letters else return
  pair = spell([first, last])

  <main>
    <p class="story" role="alert">"No slabs were found that fit {spell(letters)}."</p>
    <p><a class="button primary" href="?initials={pair}">"Try {pair} instead"</a></p>
  </main>
}

fn level_for(cut: cutter.Cut) -> Level {
  // The desk builds its puzzle from these, so the cutter's claims depend on them.
  claim result.monogram == cut.monogram
  claim result.slabs == cut.puzzle.slabs and result.ink == cut.puzzle.ink

  Level {
    id: cut.monogram.spelling(),
    title: cut.monogram.title(),
    story: "These slabs were cut for these letters alone. There's just enough ink, and not a drop more.",
    monogram: cut.monogram,
    slabs: cut.puzzle.slabs,
    ink: cut.puzzle.ink,
  }
}
