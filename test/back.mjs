#!/usr/bin/env node
// Back and Forward, to pages that the browser has kept just as they were.
import assert from "node:assert/strict"
import { becomes, runTests, seeded } from "./chromium.mjs"

const reads = (tab, ...gauges) => becomes(() => tab.texts(".reading"), gauges)
const canUndo = async tab => !(await tab.texts("button:disabled")).includes("Undo")

// A page that was loaded again would prove nothing, and wouldn't have this mark.
const mark = tab => tab.run(() => { window.wasKept = true })
const expectKept = async tab => assert.ok(await tab.run(() => window.wasKept), "the page wasn't cached")

const strokeOn = tab => tab.run(() => document.querySelector("#board .stroke").getAttribute("d"))
const storageOf = tab => tab.run(() => ({ ...localStorage }))

// While it's full, this page can store nothing, as if there were no room.
const setFull = (tab, isFull) => tab.run(isFull => {
  window.setItem ??= Storage.prototype.setItem
  Storage.prototype.setItem = isFull ? () => { throw new DOMException("", "QuotaExceededError") } : setItem
}, isFull)

await runTests({
  async "Back shows the answer that a later page found, and a press doesn't replace it"(tab) {
    await tab.visit("/?initials=AL")
    await mark(tab)
    await tab.visit("/?show=initials", "input:focus")
    for (const key of ["A", "L", "Enter"]) await tab.press(key)
    await tab.waitFor("#board")
    await tab.draw([1, 1], [2, 0], [4, 2], [4, 8], [8, 8])
    await tab.go(-1, "input")
    await tab.go(-1)
    await expectKept(tab)
    await reads(tab, "0 of 13 drops", "22 of 22 steps")
    assert.deepEqual(await tab.texts("button.primary"), ["Lift the slabs"])
    await tab.draw([0, 6])
    await reads(tab, "0 of 13 drops", "22 of 22 steps")
    await tab.visit("/?initials=AL")
    await reads(tab, "0 of 13 drops", "22 of 22 steps")
  },

  async "Back and Forward each show the latest stroke, with nothing to undo"(tab) {
    await tab.visit("/?plate=seeing-double")
    await mark(tab)
    await tab.draw([0, 6], [0, 3])
    await tab.visit("/")
    await mark(tab)
    await tab.draw([0, 3], [0, 0], [3, 0])
    await tab.go(-1)
    await expectKept(tab)
    await reads(tab, "3 of 12 drops", "12 of 21 steps")
    assert.equal(await canUndo(tab), false)
    await tab.press("c")
    await reads(tab, "2 of 12 drops", "14 of 21 steps")
    await tab.go(1)
    await expectKept(tab)
    await reads(tab, "2 of 12 drops", "14 of 21 steps")
    assert.equal(await canUndo(tab), false)
  },

  async "a hint stays when Back brings a later stroke"(tab) {
    await tab.visit("/?plate=seeing-double")
    await mark(tab)
    await tab.click("Hint")
    await tab.visit("/")
    await tab.draw([0, 6], [0, 3])
    await tab.go(-1)
    await expectKept(tab)
    await reads(tab, "9 of 12 drops", "3 of 21 steps")
    assert.deepEqual(await tab.texts(".hint"), ["An answer starts at the ringed dot."])
  },

  async "however a player wanders, each puzzle shows its latest stroke, and arriving saves nothing"(tab) {
    const below = seeded(1)
    const addresses = ["/?plate=seeing-double", "/?quarry=gentle-2", "/?initials=AL"]
    const latest = new Map()
    const history = [addresses[0]]
    let place = 0
    await tab.visit(history[0])

    for (let round = 0; round < 80; round++) {
      if (below(2)) {
        for (const key of [" ", "qezcr"[below(5)], "qezc"[below(4)]]) await tab.press(key)
        latest.set(history[place], await strokeOn(tab))
      }

      const stored = await storageOf(tab)
      const steps = [-2, -1, -1, 1, 1, 0][below(6)]
      if (steps !== 0 && history[place + steps]) {
        place += steps
        await tab.go(steps)
      } else {
        // The browser makes no new entry for the address that it's already at.
        const address = below(4) ? addresses[below(3)] : history[place]
        history.splice(++place, Infinity, address)
        await tab.visit(`${address}&visit=${round}`)
      }

      await becomes(() => strokeOn(tab), latest.get(history[place]) ?? "")
      assert.deepEqual(await storageOf(tab), stored)
    }
  },

  async "a page whose stroke is still the latest keeps its Undo, saved or not"(tab) {
    await tab.visit("/?plate=seeing-double")
    await mark(tab)
    for (const [isFull, corners, ...gauges] of [
      [false, [[0, 6], [0, 3]], "9 of 12 drops", "3 of 21 steps"],
      [true, [[0, 3], [0, 0], [3, 0]], "3 of 12 drops", "12 of 21 steps"],
    ]) {
      await setFull(tab, isFull)
      await tab.draw(...corners)
      await tab.visit("/?plate=strays")
      await tab.go(-1)
      await expectKept(tab)
      await reads(tab, ...gauges)
      assert.equal(await canUndo(tab), true)
    }
  },

  async "a page that couldn't save gives way to a later stroke"(tab) {
    await tab.visit("/?plate=seeing-double")
    await mark(tab)
    await setFull(tab, true)
    await tab.draw([0, 6], [0, 3])
    await tab.visit("/")
    await tab.draw([0, 0], [3, 0], [4, 1], [4, 2], [3, 3], [0, 3], [0, 0])
    await tab.go(-1)
    await expectKept(tab)
    await reads(tab, "0 of 12 drops", "21 of 21 steps")
    assert.deepEqual(await tab.texts(".tally"), ["1/18"])
  },
})
