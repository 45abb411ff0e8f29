#!/usr/bin/env node
// A second press, at drawn times and places, after each kind of control that opens a puzzle.
import assert from "node:assert/strict"
import { isDeepStrictEqual } from "node:util"
import { runTests, seeded } from "./chromium.mjs"

const visiting = address => tab => tab.visit(address, "main a")

const solving = (address, ...corners) => async tab => {
  await tab.visit(address)
  await tab.draw(...corners)
  await tab.press("Enter")
}

async function ordering(tab) {
  await tab.visit("/?show=initials", "input:focus")
  for (const key of "AL") await tab.press(key)
}

// How to get to each control, by the start of its label.
const openers = {
  "12": visiting("/?show=quarry"),
  "Carry on": visiting("/?show=quarry"),
  "2. Bare paper": visiting("/?show=cabinet"),
  "Next plate": solving("/?plate=two-crystals", [0, 0], [0, 2], [4, 2], [4, 6]),
  "Next puzzle": solving("/?quarry=gentle-10", [0, 0], [4, 0], [4, 6], [8, 6]),
  "Cut the slabs": ordering,
  "Try HN instead": visiting("/?initials=HAN"),
}

// All that a press could change.
const stateOf = tab => tab.run(() => ({
  stroke: document.querySelector("#board .stroke").getAttribute("d"),
  shown: document.querySelectorAll(".pencil, .lifted").length,
  button: document.querySelector("button:focus")?.textContent,
}))

const press = (tab, isTouch, point, time) => (isTouch ? tab.tap(point, time) : tab.slide([point], time))

// Gives the state before and after the second press.
async function pressTwice(tab, { label, width, height, isTouch, offset, pause }) {
  await tab.run(() => localStorage.clear())
  await tab.resize(1280, 800, isTouch)
  await openers[label](tab)
  await tab.resize(width, height, isTouch)
  const [x, y] = await tab.reach(label)
  const time = Date.now() / 1000
  await press(tab, isTouch, [x, y], time)
  await tab.waitFor(".tools")
  const before = await stateOf(tab)
  await press(tab, isTouch, [x + offset[0], y + offset[1]], time + pause / 1000)
  return [before, await stateOf(tab)]
}

const soon = [40, 150, 400, 495]
const near = [[0, 0], [0, -30], [-18, 24], [21, -21], [-7, -3]]
const far = [[0, -31], [-31, 0], [-22, -22]]

const testOpener = (label, seed) => async tab => {
  const below = seeded(seed)
  const pick = choices => choices[below(choices.length)]
  await tab.send("Emulation.setTouchEmulationEnabled", { enabled: true })
  await tab.visit("/")

  // A case counts only if there's something under the second press.
  const cases = [[near, soon, false], [near, soon, false], [far, soon, true], [near, [505], true]]
  for (let tries = 0; cases.length > 0; tries++) {
    assert.ok(tries < 30, "too few presses met the board or a button")
    const [offsets, pauses, shouldWork] = cases[0]
    const [width, height] = below(3) ? [340 + below(300), 480 + below(200)] : [1280, 800]
    const drawn = { label, width, height, isTouch: below(2) === 0, offset: pick(offsets), pause: pick(pauses) }
    const [untouched, pressed] = await pressTwice(tab, { ...drawn, pause: 1000 })
    if (isDeepStrictEqual(pressed, untouched)) continue
    const [, found] = await pressTwice(tab, drawn)
    assert.deepEqual(found, shouldWork ? pressed : untouched, JSON.stringify(drawn))
    cases.shift()
  }
}

async function testButtons(tab) {
  await tab.send("Emulation.setTouchEmulationEnabled", { enabled: true })
  const begun = [[0, 0], [4, 0]]
  const solved = [[0, 0], [4, 0], [4, 6], [8, 6]]
  const presses = [true, false].flatMap(isTouch => [[isTouch, 0, 150], [isTouch, 0, 505], [isTouch, 31, 150]])
  for (const [label, corners] of [["Start over", begun], ["Hint", begun], ["Lift", solved], ["Draw again", solved]]) {
    for (const [isTouch, distance, pause] of presses) {
      await tab.visit("/")
      await tab.run(() => localStorage.clear())
      await tab.visit("/?quarry=gentle-10")
      await tab.draw(...corners)
      const point = await tab.reach(label)
      await tab.click("Quarry")

      // The tile is moved to where the button will be.
      await tab.run(([x, y]) => {
        const style = `position: fixed; left: ${x - 40}px; top: ${y - 40}px; width: 80px; z-index: 1`
        document.querySelector("a[href$='gentle-10']").style = style
      }, point)
      const time = Date.now() / 1000
      await press(tab, isTouch, point, time)
      const before = await stateOf(tab)
      await press(tab, isTouch, [point[0] + distance, point[1]], time + pause / 1000)
      const didWork = !isDeepStrictEqual(await stateOf(tab), before)
      assert.equal(didWork, pause > 500 || distance > 30, JSON.stringify({ label, isTouch, distance, pause }))
    }
  }
}

await runTests({
  ...Object.fromEntries(Object.keys(openers).map((label, i) => [
    `after "${label}", a press does nothing just if it's within half a second and 30 pixels`,
    testOpener(label, i + 1),
  ])),
  "a button that appears under the pointer ignores a press just if it's within half a second and 30 pixels": testButtons,
})
