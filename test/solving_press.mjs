#!/usr/bin/env node
// The press that solves a figure, on drawn puzzles and screens. This isn't a page test, since the
// page is laid out a little differently during one's steps, and it scrolls by what it measures.
import assert from "node:assert/strict"
import { runTests, seeded } from "./chromium.mjs"

const boxOf = (tab, selector) =>
  tab.run(selector => document.querySelector(selector).getBoundingClientRect().toJSON(), selector)

await runTests({
  async "on any screen, the last press only solves, and leaves the board in view if there's room"(tab) {
    const below = seeded(1)
    await tab.send("Emulation.setTouchEmulationEnabled", { enabled: true })
    await tab.visit("/?show=cabinet", "li a")
    const plates = await tab.run(() => [...document.querySelectorAll("li a")].map(link => link.search))
    const quarry = ["gentle", "tricky", "fiendish"]

    for (let round = 0; round < 45; round++) {
      const address = below(4) ? `?quarry=${quarry[below(3)]}-${1 + below(50)}` : plates[below(18)]
      const [width, height] = [320 + below(below(4) ? 110 : 700), 360 + below(380)]
      const check = (isTrue, fault) => assert.ok(isTrue, `${address} at ${width} by ${height}: ${fault}`)
      const key = `stroke/${address.split("=")[1]}`
      await tab.resize(width, height, true)
      await tab.run(() => localStorage.clear())
      await tab.visit(`/${address}`)
      const dots = await tab.takeAllHints()
      if (below(2)) dots.reverse()
      await tab.run((key, dots) => localStorage.setItem(key, JSON.stringify({ dots })), key, dots.slice(0, -1))
      await tab.visit(`/${address}`)

      // A player scrolls no further than it takes to reach the dot.
      const [[, depth]] = await tab.pointsOf(dots.slice(-1))
      await tab.run(top => scrollBy({ top }), Math.max(0, depth + 10 - height))
      const [point] = await tab.pointsOf(dots.slice(-1))
      await (below(4) ? tab.tap(point) : tab.slide([point]))

      const saved = await tab.run(key => localStorage.getItem(key), key)
      check(saved === JSON.stringify({ dots }), "the answer is gone")
      const pressed = await tab.texts(".lifted, .toast, dialog, a:focus, button:focus:not(.primary)")
      check(pressed.length === 0, "something else was pressed")
      const [board, button] = [await boxOf(tab, "#board"), await boxOf(tab, "button.primary")]
      const isInView = box => box.top >= 0 && box.bottom <= height
      check(isInView(button), "the button is out of view")
      check(isInView(board) || button.bottom - board.top > height - 1, "the board is out of view")
    }
  },
})
