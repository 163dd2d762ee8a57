#!/usr/bin/env node
// The buttons can be reached with a large font in the browser.
import assert from "node:assert/strict"
import { test } from "node:test"
import { openTab } from "./support/chromium.mjs"

// This runs in the page. It gives the middle of the panel or the list that's in front, and of each
// of its buttons that's wholly in view, with nothing over it and room for its words.
function look() {
  const panel = document.querySelector("dialog") ?? document.querySelector(".panel")
  const middle = ({ left, top, right, bottom }) =>
    [(left + right) / 2, (Math.max(top, 0) + Math.min(bottom, innerHeight)) / 2]

  const isWhole = button => {
    const { left, top, right, bottom, height } = button.getBoundingClientRect()
    const [x, y] = [(left + right) / 2, (top + bottom) / 2]
    const edge = [[left + 1, y], [right - 1, y]]
    for (let along = left + height / 2; along < right - height / 2; along += 16) {
      edge.push([along, top + 1], [along, bottom - 1], [x, y])
    }

    return button.scrollWidth <= button.clientWidth
      && edge.every(point => document.elementFromPoint(...point) === button)
  }

  return panel && {
    middle: middle(panel.getBoundingClientRect()),
    height: Math.min(panel.clientHeight, innerHeight),
    buttons: [...panel.querySelectorAll("button")].map(button => ({
      label: button.ariaLabel ?? button.textContent,
      point: isWhole(button) ? middle(button.getBoundingClientRect()) : null,
    })),
  }
}

// Scrolls down over the panel, by a finger or by the wheel, until all of a button is in view.
async function reach(tab, label) {
  for (let tries = 0; tries < 20; tries++) {
    const panel = await tab.run(look)
    assert.ok(panel, `looking for ${label} set the dance going`)
    const { point } = panel.buttons.find(button => button.label === label)
    if (point) return point
    await (tab.hasTouch ? tab.swipeUp : tab.wheel).call(tab, ...panel.middle, panel.height / 2)
  }

  assert.fail(`${label} can't be reached`)
}

async function use(tab, label) {
  const point = await reach(tab, label)
  await (tab.hasTouch ? tab.tap(...point) : tab.click(...point))
}

for (const [width, height, font, hasTouch] of [
  [1366, 650, 24, false], [1366, 650, 20, false], [360, 650, 24, true], [360, 650, 20, true],
]) {
  test(`a champion dances again with no keys, at ${width} by ${height} and ${font} px`, async () => {
    const tab = await openTab({ width, height, font, hasTouch })
    for (const label of ["Figures", "Close", "Start dancing"]) await use(tab, label)
    await tab.winHats(7)
    await tab.wait(2000)
    await use(tab, "Save the strip")
    assert.deepEqual(await tab.texts(".result h2"), ["Champion of the valley!"])
    await use(tab, "Dance again")
    assert.deepEqual(await tab.texts(".hat dt"), ["Hat 1 of 7"])
    await tab.close()
  })
}
