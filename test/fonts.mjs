#!/usr/bin/env node
// The buttons can be reached with a large font in the browser.
import assert from "node:assert/strict"
import { describe, test } from "node:test"
import { openTab } from "./support/chromium.mjs"

// This runs in the page. It gives the middle of the panel or the list that's in front, and of each
// of its buttons that's wholly in view, with nothing over it and room for its words.
function look() {
  const panel = document.querySelector("dialog") ?? document.querySelector(".panel")
  const middle = ({ left, top, right, bottom }) =>
    [(left + right) / 2, (Math.max(top, 0) + Math.min(bottom, innerHeight)) / 2]

  const isWhole = button => {
    const { left, top, right, bottom, height } = button.getBoundingClientRect()
    const [x, y] = [(left + right) / 2, (top + bottom) / 2]
    const edge = [[left + 1, y], [right - 1, y]]
    for (let along = left + height / 2; along < right - height / 2; along += 16) {
      edge.push([along, top + 1], [along, bottom - 1], [x, y])
    }

    return button.scrollWidth <= button.clientWidth
      && edge.every(point => document.elementFromPoint(...point) === button)
  }

  return panel && {
    middle: middle(panel.getBoundingClientRect()),
    height: Math.min(panel.clientHeight, innerHeight),
    buttons: [...panel.querySelectorAll("button")].map(button => ({
      label: button.ariaLabel ?? button.textContent,
      point: isWhole(button) ? middle(button.getBoundingClientRect()) : null,
    })),
  }
}

function scroll(tab, point, distance) {
  return tab.hasTouch ? tab.swipeUp(...point, distance) : tab.wheel(...point, distance)
}

// Scrolls down over the panel until all of a button is in view.
async function reach(tab, label) {
  for (let tries = 0; tries < 20; tries++) {
    const panel = await tab.run(look)
    assert.ok(panel, `looking for ${label} set the dance going`)
    const { point } = panel.buttons.find(button => button.label === label)
    if (point) return point
    await scroll(tab, panel.middle, panel.height / 2)
  }

  assert.fail(`${label} can't be reached`)
}

async function use(tab, label) {
  const point = await reach(tab, label)
  await (tab.hasTouch ? tab.tap(...point) : tab.click(...point))
}

for (const [width, height, font, hasTouch] of [
  [1366, 650, 24, false], [1366, 650, 20, false], [360, 650, 24, true], [360, 650, 20, true],
]) {
  test(`a champion needs no keys at ${width} by ${height} and ${font} px`, async () => {
    const tab = await openTab({ width, height, font, hasTouch })
    for (const label of ["Figures", "Close", "Start dancing"]) await use(tab, label)
    await tab.winHats(7)
    await tab.wait(2000)
    await use(tab, "Save the strip")
    assert.deepEqual(await tab.texts(".result h2"), ["Champion of the valley!"])
    await use(tab, "Dance again")
    assert.deepEqual(await tab.texts(".hat dt"), ["Hat 1 of 7"])
    await tab.close()
  })
}

for (const hasTouch of [false, true]) {
  const by = hasTouch ? "a finger" : "the mouse"

  test(`${by} scrolls the words that don't fit, and the buttons stay in view`, async () => {
    const tab = await openTab({ width: 320, height: 280, font: 24, hasTouch })
    for (let swipe = 0; swipe < 3; swipe++) await scroll(tab, [160, 100], 80)
    const [words, choices] = await tab.run(() =>
      [...document.querySelectorAll(".title > ol, .choices")]
        .map(it => it.getBoundingClientRect().toJSON()))
    assert.ok(words.bottom <= choices.top)
    assert.ok((await tab.run(look)).buttons.every(button => button.point))
    await tab.close()
  })

  test(`${by} on those words starts a dance, whose beat is from the press`, async () => {
    const tab = await openTab({ width: 320, height: 280, font: 24, hasTouch })
    await (hasTouch ? tab.tap(160, 60, 200) : tab.click(160, 60, 200))
    await tab.wait(400)
    await tab.leap(2, 500)
    assert.deepEqual(await tab.texts(".score dd"), ["16"])
    await tab.close()
  })
}

test("a click that slides off a button onto those words does nothing", async () => {
  const tab = await openTab({ width: 320, height: 280, font: 24 })
  await tab.pointAt(...await reach(tab, "Figures"))
  await tab.toggle("left")
  await tab.pointAt(160, 60)
  await tab.toggle("left")
  assert.deepEqual(await tab.texts(".title h1, dialog"), ["Kick Down the Hat"])
  await tab.close()
})

// These have each side of the sizes at which the style sheets change the layout.
const widths = [320, 360, 568, 640, 641, 900, 1366]
const heights = [280, 360, 420, 421, 568, 650, 900]

// Tries each window with the largest font, and with one of the others in turn.
async function expectReachable(tab, count, step = 1) {
  const windows = widths.flatMap(width => heights.map(height => [width, height]))
  for (let index = 0; index < windows.length; index += step) {
    for (const font of [24, 16 + index % 8]) {
      await Promise.all([tab.resize(...windows[index]), tab.setFont(font)])
      await tab.run(() => document.querySelectorAll("html, dialog").forEach(it => it.scrollTop = 0))
      const { buttons } = await tab.run(look)
      assert.equal(buttons.length, count)
      for (const { label } of buttons.filter(button => !button.point)) {
        await reach(tab, label).catch(error =>
          assert.fail(`at ${windows[index].join(" by ")} and ${font} px, ${error.message}`))
      }
    }
  }

  await tab.resize(360, 520)
}

describe("every button can be reached, in any window and font", { concurrency: true }, () => {
  for (const hasTouch of [false, true]) {
    test(hasTouch ? "by a finger" : "by the mouse", async () => {
      const tab = await openTab({ width: 360, height: 520, hasTouch })
      await expectReachable(tab, 2)
      await tab.press(" ")
      await tab.winHats(7)
      await tab.wait(2000)
      await expectReachable(tab, 2)

      // A lesser dance gives the pause, the result and the title all of their buttons.
      await tab.press(" ")
      await tab.winHats(6)
      await tab.press("Escape")
      await expectReachable(tab, 5)
      await tab.press("Escape")
      for (let fall = 0; fall < 3; fall++) await tab.leap(0, 100)
      await tab.wait(2000)
      await expectReachable(tab, 3)
      await tab.load()
      await expectReachable(tab, 4)
      await use(tab, "Figures")
      await expectReachable(tab, 5, 6)
      await tab.close()
    })
  }
})
