// The page's frame, and which screen an address shows. Screens are named in the query, so that
// their links work on any host and in any folder.
import icons { Icon }
import router
import site
import widgets/toasts
import ./answers
import ./cabinet { Cabinet }
import ./chimes { SoundButton }
import ./desk { Desk }
import ./double_click
import ./help { Help }
import ./keys { focus_board }
import ./own { OrderForm, OwnPuzzle }
import ./quarry { Quarry, QuarryPuzzle }
import ./rules/monogram { initials_of, spell }
import ./rules/plates
import ./speaker { Speaker, WebAudio }

with Speaker = WebAudio {}

// No note can go round the claim in `ring`.
claim never uses Speaker.play except [chimes.ring]

const config = site.Config { base: "./" }

view Page() {
  var shows_help = false

  fn close_help() {
    @shows_help = false
    focus_board()
  }

  <div
    class="room dark"
    on.pointerdown={double_click.note_pointer_down(event)}
    on.click={double_click.note_click(event)}
  >
    <header>
      <p class="wordmark">"Written Under Calcite"</p>
      <nav>
        <a class="button ghost" href="?show=cabinet">
          <Icon name={icons.layout_grid}/>
          <span>"Cabinet"</span>
          <span class="tally">"{answers.solved_plate_count}/{plates.all.size}"</span>
        </a>
        <a class="button ghost" href="?show=quarry">
          <Icon name={icons.pickaxe}/><span>"Quarry"</span>
        </a>
        <a class="button ghost" href="?show=initials">
          <Icon name={icons.gem}/><span>"Cut your own"</span>
        </a>
        <button class="ghost" on.click={@shows_help = true}>
          <Icon name={icons.circle_question_mark}/><span>"How to play"</span>
        </button>
      </nav>
      <SoundButton/>
    </header>
    <Screen/>
    if @shows_help { <Help on.close={close_help()}/> }
    <toasts.ToastList/>
  </div>
}

view Screen() {
  if router.query("plate") is some(id) {
    <NumberedPlate id={id}/>
  } else if router.query("initials") is some(name) {
    if initials_of(name) is some(letters) {
      <OwnPuzzle key={spell(letters)} letters={letters}/>
    } else {
      <OrderForm/>
    }
  } else if router.query("quarry") is some(id) {
    <QuarryPuzzle id={id}/>
  } else {
    match router.query("show") else "" {
      "cabinet" => <Cabinet/>
      "quarry" => <Quarry/>
      "initials" => <OrderForm/>
      else => <FirstUnsolved/>
    }
  }
}

// It goes on to the plate's own address, so that Back and a reload find it once it's solved.
view FirstUnsolved() {
  task go_there {
    if answers.unsolved_plates.first() is some(plate) {
      router.replace("?plate={plate.id}")
    } else {
      router.replace("?show=quarry")
    }
  }
}

view NumberedPlate(id: Str) {
  if plates.all.find_where(plate => plate.id == id) is some(i) {
    <Desk
      key={id}
      level={plates.all[i]}
      caption="Plate {i + 1} of {plates.all.size}"
      on.solve={answers.cabinet.save(plates.all[i], value)}
    >
      view onward() { <LinkOnward after={i}/> }
    </Desk>
  } else {
    <p class="alert warning" role="alert">"There's no such plate, so here are all of them."</p>
    <Cabinet/>
  }
}

view LinkOnward(after: Int) {
  if plates.all.get(after + 1) is some(next) {
    <a class="button primary" href="?plate={next.id}">
      "Next plate"<Icon name={icons.arrow_right}/>
    </a>
  } else {
    <a class="button primary" href="?show=cabinet">"See your scrawls"</a>
  }
}
