import test_tabs { open_tab }
import ./eyes { target_in }

with test_tabs

test "the cabinet shows each plate's own figure" {
  tab = open_tab("/?show=cabinet")
  for plate in plates.all {
    expect target_in(tab, "a[href$='plate={plate.id}']") == plate.puzzle().figure
  }
}
