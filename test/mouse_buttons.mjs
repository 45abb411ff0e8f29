#!/usr/bin/env node
// Which of a mouse's buttons draw. A page test has no middle button.
import assert from "node:assert/strict"
import { runTests } from "./chromium.mjs"

await runTests({
  async "a click on the line cuts it back with the left button, but not the right or the middle"(tab) {
    await tab.visit("/?plate=seeing-double")
    await tab.draw([0, 0], [3, 0])
    const [[x, y]] = await tab.pointsOf([[1, 0]])
    for (const [button, drops] of [["right", 9], ["middle", 9], ["left", 11]]) {
      for (const type of ["mousePressed", "mouseReleased"]) {
        await tab.send("Input.dispatchMouseEvent", { type, x, y, button, clickCount: 1 })
      }

      await tab.settle()
      assert.equal((await tab.texts(".reading"))[0], `${drops} of 12 drops`, `after the ${button} button`)
    }
  },
})
