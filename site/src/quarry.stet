// The quarry's screens.
import ./answers
import ./desk { CopyLink, Desk }
import ./rules/quarry { locate }

pub view QuarryPuzzle(id: Str) {
  if locate(id) is some((grade, i)) {
    plate = grade.plates()[i]
    <Desk
      plate={plate}
      caption="{grade.title} {i + 1} of {grade.plates().size}"
      on.solve={answers.save_quarried(plate, value)}
    >
      view onward() {}
      <CopyLink/>
    </Desk>
  } else {
    <p class="alert warning" role="alert">"There's no such puzzle, so here's the whole quarry."</p>
  }
}
