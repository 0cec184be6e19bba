#!/usr/bin/env node
// In a high-contrast theme, the words in the page's pictures stand out from what's behind them.
import { expectNone, inChromium } from "./support/chromium.mjs"

// The functions that go to `tab.run` run in the page. This finds each piece of text in `pictures`.
function findWords(pictures) {
  const walker = document.createTreeWalker(document.body, NodeFilter.SHOW_TEXT)
  window.words = []
  while (walker.nextNode()) {
    const holder = walker.currentNode.parentElement
    const isDrawn = holder.tagName !== "title" && walker.currentNode.data.trim() !== ""
    if (isDrawn && holder.closest(pictures)) words.push(walker.currentNode)
  }

  return words.map(it => it.data)
}

// Shows or hides a piece of text, and returns its place on the page.
async function showWords(index, isShown) {
  const holder = words[index].parentElement
  holder.style.visibility = isShown ? "" : "hidden"
  holder.scrollIntoView({ block: "center", inline: "center" })
  await new Promise(requestAnimationFrame)
  const range = document.createRange()
  range.selectNode(words[index])
  const { x, y, width, height } = range.getBoundingClientRect()
  return { x: x + scrollX, y: y + scrollY, width, height, scale: 1 }
}

// The ink is the pixel that the words change most. This gives its least contrast with any behind them.
async function contrastBetween(...pictures) {
  const linear = byte => byte <= 10 ? byte / 255 / 12.92 : ((byte / 255 + 0.055) / 1.055) ** 2.4
  const [shown, hidden] = await Promise.all(pictures.map(async png => {
    const bitmap = await createImageBitmap(new Blob([Uint8Array.from(atob(png), it => it.charCodeAt(0))]))
    const pen = new OffscreenCanvas(bitmap.width, bitmap.height).getContext("2d")
    pen.drawImage(bitmap, 0, 0)
    const { data } = pen.getImageData(0, 0, bitmap.width, bitmap.height)
    return Array.from({ length: data.length / 4 }, (_, i) =>
      0.2126 * linear(data[4 * i]) + 0.7152 * linear(data[4 * i + 1]) + 0.0722 * linear(data[4 * i + 2]))
  }))

  const ratio = (a, b) => (Math.max(a, b) + 0.05) / (Math.min(a, b) + 0.05)
  const change = i => ratio(shown[i], hidden[i])
  const ink = shown[shown.reduce((most, _, i) => change(i) > change(most) ? i : most, 0)]
  return hidden.reduce((least, behind) => Math.min(least, ratio(ink, behind)), Infinity)
}

// Returns the words that it measured.
async function expectContrast(tab, pictures, where) {
  const words = await tab.run(findWords, pictures)
  for (const [index, text] of words.entries()) {
    const shots = []
    for (const isShown of [false, true]) {
      const clip = await tab.run(showWords, index, isShown)
      shots.unshift((await tab.send("Page.captureScreenshot", { clip })).data)
    }

    const contrast = await tab.run(contrastBetween, ...shots)
    if (contrast < 4.5) expectNone([`"${text}" has a contrast of ${contrast.toFixed(1)}`], where)
  }

  return words
}

async function setTheme(tab, theme) {
  const features = [{ name: "forced-colors", value: "active" }, { name: "prefers-color-scheme", value: theme }]
  await tab.send("Emulation.setEmulatedMedia", { features })
  await tab.settle()
}

function shadesOfGenes() {
  return [...document.querySelectorAll(".skin, .swatch")].map(it => getComputedStyle(it).fill).join()
}

await inChromium(async tab => {
  await tab.open()
  await tab.resize(1280, 800, 2)
  await tab.click("Hatch their brood")
  const measured = []
  for (const screen of ["The pair", "Nursery", "Strands", "Night trail", "Field guide", "How it works"]) {
    await tab.click(screen)
    await tab.send("Emulation.setEmulatedMedia", { features: [] })
    const shades = await tab.run(shadesOfGenes)

    // The help is a dialog, which lies over the rest.
    const pictures = screen === "How it works" ? "dialog :is(svg, .legend)" : "svg, figure, .zoomable-frame"
    for (const theme of ["dark", "light"]) {
      await setTheme(tab, theme)
      const where = `${screen}, in a ${theme} theme`
      measured.push(...await expectContrast(tab, pictures, where))
      if (await tab.run(shadesOfGenes) !== shades) expectNone(["the genes have changed shade"], where)
    }
  }

  const expected = ["worn", "carried", "Brood 1, in Burdock", "Long ago, in the wild", "horn bud"]
  expectNone(expected.filter(it => !measured.includes(it)), "These weren't found")
})
