#!/usr/bin/env node
// Whether each part of a picture can be seen in a contrast theme, going by the pixels.
import assert from "node:assert/strict"
import { runTests, seeded } from "./chromium.mjs"

const leastContrast = 3 // This is what WCAG asks of a graphic.

async function pictureWithout(tab, selector) {
  await tab.run(selector => {
    const sheet = new CSSStyleSheet()
    sheet.replaceSync(`* { animation: none !important; transition: none !important } ${selector} { opacity: 0 !important }`)
    document.adoptedStyleSheets = [sheet]
  }, selector)
  return (await tab.send("Page.captureScreenshot", { optimizeForSpeed: true })).data
}

// This runs in the page. At each step along the lines, it finds the greatest contrast nearby between
// two pictures.
async function contrastsAlong(lines, ...pictures) {
  const linear = value => (value <= 10 ? value / 3294 : ((value / 255 + 0.055) / 1.055) ** 2.4)
  const [first, second] = await Promise.all(pictures.map(async text => {
    const bitmap = await createImageBitmap(new Blob([Uint8Array.from(atob(text), byte => byte.charCodeAt(0))]))
    const canvas = new OffscreenCanvas(bitmap.width, bitmap.height).getContext("2d")
    canvas.drawImage(bitmap, 0, 0)
    const { data } = canvas.getImageData(0, 0, bitmap.width, bitmap.height)
    return (x, y) => [0.2126, 0.7152, 0.0722]
      .reduce((sum, weight, i) => sum + weight * linear(data[4 * (y * bitmap.width + x) + i]), 0.05)
  }))

  return [...document.querySelectorAll(lines)].flatMap(line => {
    const places = line.matches(".dots")
      ? line.getAttribute("d").match(/-?\d+ -?\d+/g).map(place => new DOMPoint(...place.split(" ")))
      : Array.from({ length: line.getTotalLength() / 20 }, (_, i) => line.getPointAtLength(10 + 20 * i))
    const matrix = line.getScreenCTM()
    const reach = Math.ceil(9 * matrix.a)
    return places.map(place => {
      const { x, y } = new DOMPoint(place.x, place.y).matrixTransform(matrix)
      let most = 1
      for (let row = Math.round(y) - reach; row <= y + reach; row++) {
        for (let column = Math.round(x) - reach; column <= x + reach; column++) {
          const ratio = first(column, row) / second(column, row)
          most = Math.max(most, ratio, 1 / ratio)
        }
      }

      return most
    })
  })
}

// All along its lines, a part has to stand out from what would be there without it.
async function expectStandsOut(tab, part, { lines = `${part} path`, under = ".nib" } = {}) {
  const pictures = [await pictureWithout(tab, under), await pictureWithout(tab, `${under}, ${part}`)]
  const contrasts = await tab.run(contrastsAlong, lines, ...pictures)
  const [least, address] = [Math.min(...contrasts), await tab.run(() => location.search)]
  assert.ok(contrasts.length > 0, `${address} has no ${part}`)
  assert.ok(least >= leastContrast, `on ${address}, ${part} has a contrast of ${least.toFixed(2)}`)
}

const tests = {
  async "all of plate 2's U shows"(tab) {
    await tab.visit("/?plate=bare-paper")
    await expectStandsOut(tab, ".figure")
  },

  async "plate 4's ring, stroke, twins, strays and scrawl stand out"(tab) {
    await tab.visit("/?plate=strays")
    await tab.click("Hint")
    await tab.draw([0, 0], [0, 3], [2, 3])
    assert.equal((await tab.texts(".stray")).length, 2)
    await expectStandsOut(tab, ".pencil", { lines: ".pencil circle" })
    await expectStandsOut(tab, ".line")
    await expectStandsOut(tab, ".twins", { under: ".nib, .ray, .stray, .cross" })
    await expectStandsOut(tab, ".stray, .cross", { lines: ".stray", under: ".nib, .ray, .twins" })
    await tab.click("Start over")
    await tab.draw([0, 3], [0, 0], [4, 0])
    await tab.click("Lift the slabs")
    await expectStandsOut(tab, ".scrawl")
    await tab.click("Cabinet")
    await expectStandsOut(tab, ".scrawl")
  },

  async "every part of a drawn puzzle stands out, from blank to lifted, and so does every tile"(tab) {
    const below = seeded(1)
    const addresses = ["gentle", "tricky", "fiendish"].map(grade => `/?quarry=${grade}-${1 + below(50)}`)
    for (const address of [...addresses, "/?plate=bragg", "/?initials=AMK"]) {
      await tab.visit(address)
      await expectStandsOut(tab, ".figure")
      await expectStandsOut(tab, ".dots", { lines: ".dots" })

      for (const key of [" ", "c", "e", "c", "z", "c"]) await tab.press(key)
      await expectStandsOut(tab, ".stray, .cross", { lines: ".stray", under: ".nib, .ray, .twins, .line" })
      await tab.press("r")

      const dots = await tab.takeAllHints()
      await expectStandsOut(tab, ".pencil", { lines: ".pencil > *" })
      await tab.draw(...dots.slice(0, -1))
      await expectStandsOut(tab, ".line", { under: ".nib, .ray, .pencil, .twins" })
      await expectStandsOut(tab, ".twins", { under: ".nib, .ray, .pencil, .line" })
      await tab.draw(...dots.slice(-2))
      await tab.click("Lift the slabs")
      await expectStandsOut(tab, ".scrawl")
      await expectStandsOut(tab, ".dots", { lines: ".dots", under: ".scrawl" })
    }

    await tab.resize(1280, 2200)
    for (const screen of ["Cabinet", "Quarry"]) {
      await tab.click(screen)
      await expectStandsOut(tab, ".figure", { lines: ".wash", under: ".scrawl" })
      await expectStandsOut(tab, ".scrawl")
    }
  },
}

await runTests(Object.fromEntries(["dark", "light"].flatMap(scheme => Object.entries(tests).map(([title, test]) => [
  `in a ${scheme} contrast theme, ${title}`,
  async tab => {
    const features = [{ name: "forced-colors", value: "active" }, { name: "prefers-color-scheme", value: scheme }]
    await tab.send("Emulation.setEmulatedMedia", { features })
    await test(tab)
  },
]))))
