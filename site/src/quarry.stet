// The quarry's screens.
import icons { Icon }
import ./answers
import ./copy_link { CopyLink }
import ./desk { Desk }
import ./pictures/lettering { Lettering }
import ./pictures/scrawl { Scrawl }
import ./pictures/shapes { Frame }
import ./rules/answer { Answer }
import ./rules/plates { Plate }
import ./rules/puzzle { sheet_for }
import ./rules/quarry { Grade, locate, next_unsolved }
import ./rules/stroke { Stroke }
import ./strokes { latest_stroke }

pub view Quarry() {
  <main>
    <hgroup>
      <h1>"The quarry"</h1>
      <p class="story">"Each of these has just one scrawl. Take them in any order."</p>
    </hgroup>
    for grade in Grade.all { <GradeTiles grade={grade}/> }
  </main>
}

view GradeTiles(grade: Grade) {
  live found = grade.plates().map(plate => answers.quarry.find(plate))

  <section aria-label={grade.title}>
    <h2>
      {grade.title}
      " "
      <span class="count">"{@found.count(answer => answer is not none)} of {@found.size}"</span>
    </h2>
    if @found.find_where(answer => answer is none) is some(i) {
      <a class="button primary" href="?quarry={grade.plates()[i].id}">"Carry on"</a>
    }
    <p class="story">{grade.story}</p>
    <ol>
      for i, plate in grade.plates() {
        <li><Tile plate={plate} number={i + 1} answer={@found[i]}/></li>
      }
    </ol>
  </section>
}

view Tile(plate: Plate, number: Int, answer: Answer?) {
  live latest = latest_stroke(plate)
  live is_begun =
    @latest.dots.size > 1 and Stroke.from_pairs(plate.puzzle(), @latest.dots) is not none
  live frame = Frame.around(sheet_for(plate.monogram.figure(), []))

  <a class="tile" class.solved={answer is not none} href="?quarry={plate.id}">
    <b>{number}</b>
    <svg viewBox={@frame.view_box()} aria-hidden="true">
      if answer is some(solved) {
        <Scrawl dots={solved.stroke.dots}/>
      } else {
        <g class="figure"><Lettering monogram={plate.monogram}/></g>
      }
    </svg>
    if answer is not none {
      <span class="sr-only">"Solved"</span>
    } else if @is_begun {
      <small>"Begun"</small>
    }
  </a>
}

pub view QuarryPuzzle(id: Str) {
  if locate(id) is some((grade, i)) {
    plate = grade.plates()[i]
    <Desk
      key={id}
      plate={plate}
      caption="{grade.title} {i + 1} of {grade.plates().size}"
      on.solve={answers.quarry.save(plate, value)}
    >
      view onward() { <LinkOnward grade={grade} after={i}/> }
      <CopyLink/>
    </Desk>
  } else {
    <p class="alert warning" role="alert">"There's no such puzzle, so here's the whole quarry."</p>
    <Quarry/>
  }
}

view LinkOnward(grade: Grade, after: Int) {
  live is_solved = grade.plates().map(plate => answers.quarry.find(plate) is not none)

  if next_unsolved(@is_solved, after) is some(i) {
    <a class="button primary" href="?quarry={grade.plates()[i].id}">
      "Next puzzle"<Icon name={icons.arrow_right}/>
    </a>
  } else {
    <a class="button primary" href="?show=quarry">"Next puzzle"<Icon name={icons.arrow_right}/></a>
  }
}
