// Back and Forward can lead to a desk that's still set up, in this page or in one that the browser
// has put by. Another page may have drawn since, so the game takes up the latest stroke.
import browser
import router
import ./game { play }
import ./strokes { kept_stroke }

pub view CatchUp(game: play, kept: kept_stroke) {
  task catch_up_on_return {
    restart on router.url

    catch_up()
    window.on_pageshow(_ => catch_up())
  }

  fn catch_up() {
    kept.read_again()
    game.take_up(kept.dots)
  }
}
