// Answers to puzzles, for a test to draw on the page or to put in its storage.
import json
import test_tabs { BrowserTab }
import ./hands { draw }
import ./rules/level { Level }
import ./rules/quarry { Grade }
import ./rules/solver { shortest_answer }

pub fn quarry_level(grade: Grade, number: Int) -> Level { grade.levels()[number - 1] }

pub fn answer_to(level: Level) -> List<(Int, Int)> {
  dots = shortest_answer(level.puzzle()) else panic("{level.id} has no answer")
  dots.map(dot => (dot.x, dot.y))
}

// For a tab that has this level open.
pub fn solve(tab: BrowserTab, level: Level) {
  draw(tab, answer_to(level))
  expect tab.is_visible("Lift the slabs")
}

// An answer to each, with its level's id.
pub fn answers_to(levels: [Level]) -> List<(Text, List<(Int, Int)>)> {
  levels.map(level => (level.id, answer_to(level)))
}

// People have answers in this form already, so it's spelled out, and not left to the page's code.
pub fn stored_form(answers: [(Text, List<(Int, Int)>)]) -> Text {
  entries = answers.map(((id, dots)) => "\"{id}\":{json.encode(dots)}")
  `{"by_plate":{` + entries.join(",") + `}}`
}
