#!/usr/bin/env node
// The left mouse button is the button, whatever the others are doing.
import assert from "node:assert/strict"
import { test } from "node:test"
import { openTab } from "./support/chromium.mjs"

const single = ["The hat is down!", "Single 10, on beat 3, steady 3: 16 marks"]

// Each step is a time after the takeoff, and the button that goes down or comes up then.
for (const steps of [
  [[200, "left"], [500, "right"], [650, "left"], [850, "right"]],
  [[100, "right"], [200, "left"], [650, "left"], [850, "right"]],
]) {
  test(`the second hat is won by ${steps.join(" ")}`, async () => {
    const tab = await openTab({ width: 360, height: 520 })
    await tab.press(" ")
    await tab.winHats(1)
    await tab.pointAt(200, 250)
    await tab.takeOff(3)
    let elapsed = 0
    for (const [time, button] of steps) {
      await tab.wait(time - elapsed)
      await tab.toggle(button)
      elapsed = time
    }

    await tab.wait(2000 - elapsed)
    assert.deepEqual(await tab.texts(".coach > *"), single)
    await tab.close()
  })
}
