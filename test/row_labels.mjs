#!/usr/bin/env node
// A diagram's row labels can be read without the zoom, and it's plain which row each one names.
import { holds, overlap } from "./support/boxes.mjs"
import { expectNone, inChromium } from "./support/chromium.mjs"
import { overgrown } from "./support/gardens.mjs"

// This runs in the page, and goes by what's on the screen.
function faultsInDiagrams(holds, overlap) {
  const faults = []
  const boxes = (within, selector) => [...within.querySelectorAll(selector)].map(it => it.getBoundingClientRect())
  const genes = Math.max(...[...document.querySelectorAll(".diagram")].map(it => boxes(it, ".tile").length))

  for (const sheet of document.querySelectorAll(".diagram")) {
    const [frame] = boxes(sheet, ".zoomable-frame")
    const rows = boxes(sheet, ".band")
    const drawn = boxes(sheet, ".original, .offshoot > *, .tile, .segment, button")
    const labels = [...sheet.querySelectorAll(".era")]
    if (labels.length === 0 || labels.length !== rows.length) faults.push("the labels and the rows don't pair up")

    for (const [i, label] of labels.entries()) {
      const words = document.createTreeWalker(label, NodeFilter.SHOW_TEXT).nextNode()
      const size = parseFloat(getComputedStyle(words.parentElement).fontSize)
      if (size < 11) faults.push(`"${words.data}" is in type of ${size.toFixed(1)} pixels`)

      // A space may hang past the end of its line, so each word is measured by itself.
      const range = document.createRange()
      const pieces = [...words.data.matchAll(/\S+/g)].flatMap(word => {
        range.setStart(words, word.index)
        range.setEnd(words, word.index + word[0].length)
        return [...range.getClientRects()]
      })

      const is = (test, fault) => { if (pieces.some(test)) faults.push(`"${words.data}" ${fault}`) }
      is(it => !holds(frame, it) || !holds(label.getBoundingClientRect(), it), "is cut off")
      is(it => drawn.some(other => overlap(it, other)), "covers something")
      is(it => it.top < rows[i].top || it.bottom > rows[i].bottom, "isn't level with its row")
    }

    // The picture has 44 units for each of 12 genes or more, and 340 for its margins. A tile has 30.
    const leastTile = frame.width * 30 / (44 * Math.max(12, genes) + 340)
    if (boxes(sheet, ".card-back").some(it => it.width < leastTile - 0.05)) faults.push("the tiles have shrunk")
    if (frame.width < sheet.clientWidth - 33) faults.push("the picture doesn't fill its sheet")
  }

  return faults
}

await inChromium(async tab => {
  await tab.open()
  await tab.resize(390)
  await tab.click("Hatch their brood", "Raise Pip")
  await tab.pick("Any new breed")
  await tab.click("The pair", "Best pair", "Hatch their brood")
  const withFig = await tab.saved()

  for (const [garden, subject] of [[withFig, "Fig (brood 2)"], [overgrown, "Echo 8 (brood 84)"]]) {
    for (const name of [null, "W".repeat(16), "🐛".repeat(16), "虫".repeat(16), "שלום", "a b c d e f g hi"]) {
      // All who hatched before the last brood get the name, so that every parent has it.
      const ids = Array.from({ length: name ? (garden.broods - 1) * 4 : 0 }, (_, i) => i + 3)
      await tab.open({ ...garden, nicknames: ids.map(id => [id, name]) })
      await tab.click("Strands")
      await tab.pick(subject)
      for (const width of [390, 480, 720, 960, 1280, 1920]) {
        await tab.resize(width)
        expectNone(await tab.run(faultsInDiagrams, holds, overlap), `${subject} at ${width} wide, with ${name ?? "no names"}`)
      }
    }
  }
})
