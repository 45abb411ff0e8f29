// The quarry's screens.
import icons { Icon }
import ./answers
import ./copy_link { CopyLink }
import ./desk { Desk }
import ./pictures/lettering { Lettering }
import ./pictures/scrawl { Scrawl }
import ./pictures/shapes { Frame }
import ./rules/answer { Answer }
import ./rules/level { Level }
import ./rules/puzzle { sheet_for }
import ./rules/quarry { Grade, locate, next_unsolved }
import ./rules/stroke { Stroke }
import ./strokes { latest_stroke }

pub view Quarry() {
  <main>
    <hgroup>
      <h1>"The quarry"</h1>
      <p class="story">"Each of these has just one scrawl. Take them in any order."</p>
    </hgroup>
    for grade in Grade.all { <GradeTiles grade={grade}/> }
  </main>
}

view GradeTiles(grade: Grade) {
  live found = grade.levels().map(level => answers.quarry.find(level))

  <section aria-label={grade.title}>
    <h2>
      {grade.title}
      " "
      <span class="count">"{@found.count(answer => answer is not none)} of {@found.size}"</span>
    </h2>
    if @found.find_where(answer => answer is none) is some(i) {
      <a class="button primary" href="?quarry={grade.levels()[i].id}">"Carry on"</a>
    }
    <p class="story">{grade.story}</p>
    <ol>
      for i, level in grade.levels() {
        <li><Tile level={level} number={i + 1} answer={@found[i]}/></li>
      }
    </ol>
  </section>
}

view Tile(level: Level, number: Int, answer: Answer?) {
  live latest = latest_stroke(level)
  live is_begun =
    @latest.dots.size > 1 and Stroke.from_pairs(level.puzzle(), @latest.dots) is not none
  live frame = Frame.around(sheet_for(level.monogram.figure(), []))

  <a class="tile" class.solved={answer is not none} href="?quarry={level.id}">
    <b>{number}</b>
    <svg viewBox={@frame.view_box()} aria-hidden="true">
      if answer is some(solved) {
        <Scrawl dots={solved.stroke.dots}/>
      } else {
        <g class="figure"><Lettering monogram={level.monogram}/></g>
      }
    </svg>
    if answer is not none {
      <span class="sr-only">"Solved"</span>
    } else if @is_begun {
      <small>"Begun"</small>
    }
  </a>
}

pub view QuarryPuzzle(id: Str) {
  if locate(id) is some((grade, i)) {
    level = grade.levels()[i]
    <Desk
      key={id}
      level={level}
      caption="{grade.title} {i + 1} of {grade.levels().size}"
      on.solve={answers.quarry.save(level, value)}
    >
      view onward() { <LinkOnward grade={grade} after={i}/> }
      <CopyLink/>
    </Desk>
  } else {
    <p class="alert warning inset" role="alert">
      "There's no such puzzle, so here's the whole quarry."
    </p>
    <Quarry/>
  }
}

view LinkOnward(grade: Grade, after: Int) {
  live is_solved = grade.levels().map(level => answers.quarry.find(level) is not none)

  if next_unsolved(@is_solved, after) is some(i) {
    <a class="button primary" href="?quarry={grade.levels()[i].id}">
      "Next puzzle"<Icon name={icons.arrow_right}/>
    </a>
  } else {
    <a class="button primary" href="?show=quarry">"Next puzzle"<Icon name={icons.arrow_right}/></a>
  }
}
