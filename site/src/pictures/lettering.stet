// A monogram in outline, with each letter laid over the one before.
import ../rules/monogram { Monogram }
import ./shapes { path_through }

pub view Lettering(monogram: Monogram) {
  for i, initial in monogram.initials key i {
    lines = initial.lines().map(line => path_through(line)).join("")
    <g class="letter letter-{i}">
      <path class="edge" d={lines}/>
      <path class="wash" d={lines}/>
    </g>
  }
}
