// Every plate, with the scrawls that have solved them.
import ./answers
import ./pictures/lettering { Lettering }
import ./pictures/scrawl { Scrawl }
import ./pictures/shapes { Frame, outline, polygon }
import ./rules/level { Level }
import ./rules/plates

pub view Cabinet() {
  <main>
    <hgroup>
      <h1>"The cabinet"</h1>
      <p class="story">
        if answers.unsolved_plates.is_empty() {
          "Every plate is solved, and not one of them says what it seems to."
        } else {
          "Solve a plate, and your scrawl is kept here in its place."
        }
      </p>
    </hgroup>
    <ol>
      for i, plate in plates.all { <li><Specimen plate={plate} number={i + 1}/></li> }
    </ol>
  </main>
}

view Specimen(plate: Level, number: Int) {
  live answer = answers.cabinet.find(plate)

  <a href="?plate={plate.id}" class.solved={@answer is not none}>
    <svg viewBox={Frame.around(plate.puzzle().sheet).view_box()} aria-hidden="true">
      <g class="figure">
        for i, slab in plate.slabs key i {
          <path class="slab tint-{i}" d={polygon(outline(slab))}/>
        }
        <Lettering monogram={plate.monogram}/>
      </g>
      if @answer is some(answer) { <Scrawl dots={answer.stroke.dots}/> }
    </svg>
    <b>"{number}. {plate.title}"</b>
    <small>
      if @answer is none { {plate.slabs.size.with_noun("slab", "slabs")} } else { "Solved" }
    </small>
  </a>
}
