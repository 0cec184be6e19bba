#!/usr/bin/env node
// From 320 wide up, no screen scrolls sideways, and each card holds its buttons with their words whole.
import { holds } from "./support/boxes.mjs"
import { expectNone, inChromium } from "./support/chromium.mjs"
import { overgrown } from "./support/gardens.mjs"

// This runs in the page.
function faultsInLayout(holds) {
  const faults = []
  const { scrollWidth, clientWidth } = document.documentElement
  if (scrollWidth > clientWidth) faults.push(`the page is ${scrollWidth} wide`)

  for (const button of document.querySelectorAll("main .paper button")) {
    const [box, card] = [button, button.closest(".paper")].map(it => it.getBoundingClientRect())
    if (!holds(card, box)) faults.push(`"${button.ariaLabel ?? button.textContent}" sticks out of its card`)

    const walker = document.createTreeWalker(button, NodeFilter.SHOW_TEXT)
    while (walker.nextNode()) {
      const range = document.createRange()
      range.selectNode(walker.currentNode)
      const lines = [...range.getClientRects()]

      // The "Best" tag sits on its button's edge.
      const frame = walker.currentNode.parentElement.closest(".best") ? card : box
      if (lines.length > 1 || !lines.every(it => holds(frame, it))) faults.push(`"${walker.currentNode.data}" isn't whole`)
    }
  }

  return faults
}

async function tryEveryScreen(tab, garden) {
  for (const screen of ["The pair", "Nursery", "Strands", "Night trail", "Field guide"]) {
    await tab.click(screen)

    // Cards are narrowest just past where a column is added, at about 700, 960 and 1070.
    const windows = [320, 340, 360, 390, 480, 700, 720, 960, 1070, 1080, 1280].map(width => [width, 16])
    for (const [width, typeSize] of [...windows, [390, 20], [320, 20]]) {
      await tab.send("Page.setFontSizes", { fontSizes: { standard: typeSize } })
      await tab.resize(width)
      expectNone(await tab.run(faultsInLayout, holds), `${screen} of ${garden}, at ${width} wide with type of ${typeSize}`)
    }
  }
}

await inChromium(async tab => {
  await tab.open()
  await tab.click("Hatch their brood")
  await tryEveryScreen(tab, "a new garden")
  await tab.click("Nursery", "Raise Pip")
  await tab.pick("Any new breed")
  await tryEveryScreen(tab, "a garden with an aim")

  await tab.open({ ...overgrown, nicknames: [[overgrown.mother.parent.id, "W".repeat(16)]] })
  await tab.pick("Any new breed")
  await tryEveryScreen(tab, "a garden with 18 genes and the longest name")
})
