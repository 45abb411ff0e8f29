// The page's frame, and which screen an address shows. Screens are named in the query, so that
// their links work on any host and in any folder.
import icons { Icon }
import router
import site
import ./answers
import ./cabinet { Cabinet }
import ./desk { Desk }
import ./rules/plates

const config = site.Config { base: "./" }

view Page() {
  <div class="room dark">
    <header>
      <p class="wordmark">"Written Under Calcite"</p>
      <nav>
        <a class="button ghost" href="?show=cabinet">
          <Icon name={icons.layout_grid}/>
          <span class="label">"Cabinet"</span>
          <span class="tally">"{answers.solved_count}/{plates.all.size}"</span>
        </a>
      </nav>
    </header>
    if router.query("plate") is some(id) {
      <NumberedPlate key={id} id={id}/>
    } else if router.query("show") == "cabinet" {
      <Cabinet/>
    } else {
      <FirstUnsolved/>
    }
  </div>
}

view FirstUnsolved() {
  // This isn't live, or the plate would vanish as soon as it was solved.
  var id: Text? = answers.unsolved.first()?.id

  if @id is some(id) { <NumberedPlate id={id}/> } else { <Cabinet/> }
}

view NumberedPlate(id: Str) {
  if plates.all.find_where(plate => plate.id == id) is some(i) {
    <Desk plate={plates.all[i]} caption="Plate {i + 1} of {plates.all.size}">
      if plates.all.get(i + 1) is some(next) {
        <a class="button primary" href="?plate={next.id}">
          "Next plate"<Icon name={icons.arrow_right}/>
        </a>
      } else {
        <a class="button primary" href="?show=cabinet">"See your scrawls"</a>
      }
    </Desk>
  } else {
    <p class="alert warning" role="alert">"There's no such plate, so here are all of them."</p>
    <Cabinet/>
  }
}
