#!/usr/bin/env node
// Back and Forward, to pages that the browser has kept just as they were.
import assert from "node:assert/strict"
import { becomes, runTests } from "./chromium.mjs"

const reads = (tab, ...gauges) => becomes(() => tab.texts(".reading"), gauges)
const canUndo = async tab => !(await tab.texts("button:disabled")).includes("Undo")

// A page that was loaded again would prove nothing, and wouldn't have this mark.
const mark = tab => tab.run(() => { window.wasKept = true })
const expectKept = async tab => assert.ok(await tab.run(() => window.wasKept), "the page wasn't cached")

await runTests({
  async "Back shows the answer that a later page found, and a press doesn't replace it"(tab) {
    await tab.visit("/?initials=AL")
    await mark(tab)
    await tab.visit("/?show=initials", "input:focus")
    for (const key of ["A", "L", "Enter"]) await tab.press(key)
    await tab.waitFor("#board")
    await tab.draw([1, 1], [2, 0], [4, 2], [4, 8], [8, 8])
    await tab.go(-1, "input")
    await tab.go(-1)
    await expectKept(tab)
    await reads(tab, "0 of 13 drops", "22 of 22 steps")
    assert.deepEqual(await tab.texts("button.primary"), ["Lift the slabs"])
    await tab.draw([0, 6])
    await reads(tab, "0 of 13 drops", "22 of 22 steps")
    await tab.visit("/?initials=AL")
    await reads(tab, "0 of 13 drops", "22 of 22 steps")
  },

  async "Back and Forward each show the latest stroke, with nothing to undo"(tab) {
    await tab.visit("/?plate=seeing-double")
    await mark(tab)
    await tab.draw([0, 6], [0, 3])
    await tab.visit("/")
    await mark(tab)
    await tab.draw([0, 3], [0, 0], [3, 0])
    await tab.go(-1)
    await expectKept(tab)
    await reads(tab, "3 of 12 drops", "12 of 21 steps")
    assert.equal(await canUndo(tab), false)
    await tab.press("c")
    await reads(tab, "2 of 12 drops", "14 of 21 steps")
    await tab.go(1)
    await expectKept(tab)
    await reads(tab, "2 of 12 drops", "14 of 21 steps")
    assert.equal(await canUndo(tab), false)
  },
})
