// One plate being played: its page, and the notes and buttons beside it.
import ./board { Board }
import ./pictures/crystal { ShiftArrow }
import ./rules/plates { Plate }
import ./rules/slab { Slab }
import ./words

pub view Desk(plate: Plate) {
  <main class="desk">
    <hgroup>
      <h1>{plate.title}</h1>
      <p class="story">{plate.story}</p>
    </hgroup>
    <div class="page"><Board plate={plate}/></div>
    <section class="notes" aria-label="Progress">
      <SlabList slabs={plate.puzzle.slabs}/>
    </section>
  </main>
}

view SlabList(slabs: [Slab]) {
  <div>
    <h2 class="caption">"Twins land"</h2>
    <ul class="slabs">
      for i, slab in slabs key i {
        <li class="tint-{i}"><ShiftArrow shift={slab.shift}/>{words.describe_shift(slab.shift)}</li>
      }
    </ul>
  </div>
}
