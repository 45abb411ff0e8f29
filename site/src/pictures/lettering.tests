import colors { Color }
import palette

const letter_styles: Str = embed "lettering.css"
const page_styles: Str = embed "../../style.css"

fn color_after(styles: Str, start: Str) -> Color {
  (_, some(rest)) = styles.cut_text(start) else panic("there's no such rule")
  colors.parse(rest[..7]) else panic("that isn't a color")
}

test "the first letter differs from the amber slab in hue, and from the second letter in tone" {
  first = color_after(letter_styles, "\n.wash \{ stroke: ")
  second = color_after(letter_styles, ".letter-1 .wash \{ stroke: ")
  amber = color_after(page_styles, ".tint-1 \{ --tint: ")
  expect amber.red() > amber.blue() and first.red() < first.blue()
  expect palette.contrast(first, second) >= 1.4
}
