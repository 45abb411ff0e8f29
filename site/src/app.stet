import site
import ./desk { Desk }
import ./rules/plates

const config = site.Config { base: "./" }

view Page() {
  <div class="room dark">
    <header><p class="wordmark">"Written Under Calcite"</p></header>
    <Desk plate={plates.all[0]}/>
  </div>
}
