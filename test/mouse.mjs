#!/usr/bin/env node
// The left mouse button is the button, whatever the others are doing.
import assert from "node:assert/strict"
import { test } from "node:test"
import { openTab } from "./support/chromium.mjs"

const single = ["The hat is down!", "Single 10, on beat 3, steady 3: 16 marks"]

// Each step is a time after the takeoff, and the button that goes down or comes up then.
for (const steps of [
  [[200, "left"], [500, "right"], [650, "left"], [850, "right"]],
  [[100, "right"], [200, "left"], [650, "left"], [850, "right"]],
]) {
  test(`the second hat is won by ${steps.join(" ")}`, async () => {
    const tab = await openTab({ width: 360, height: 520 })
    await tab.press(" ")
    await tab.winHats(1)
    await tab.pointAt(200, 250)
    await tab.takeOff(3)
    let elapsed = 0
    for (const [time, button] of steps) {
      await tab.wait(time - elapsed)
      await tab.toggle(button)
      elapsed = time
    }

    await tab.wait(2000 - elapsed)
    assert.deepEqual(await tab.texts(".coach > *"), single)
    await tab.close()
  })
}

// The clock stands still in a leap, where the coach's call shows whether he's tucked.
test("he's tucked just while the left button is down, through any buttons and moves", async () => {
  const tab = await openTab({ width: 740, height: 600 })
  const places = { stage: [370, 250], pause: [653, 434], strip: [370, 540], outside: [800, 250] }
  await tab.press(" ")
  await tab.takeOff(2)
  await tab.wait(200)
  await tab.pointAt(...places.stage)

  // A menu would take the mouse, and the page would never hear the left button come up.
  await tab.run(() => addEventListener("contextmenu", event => {
    window.hasMenu = !event.defaultPrevented
    event.preventDefault()
  }))

  const choices = ["left", "left", "right", "middle", ...Object.keys(places)]
  const steps = []
  let seed = 1, place = "stage", isDown = false
  while (steps.length < 600) {
    seed = seed * 48271 % 2147483647
    const step = choices[seed % choices.length]
    if (step === "left" && !isDown && place !== "stage") continue
    steps.push(step)
    await tab.run(() => window.hasMenu = false)
    if (step in places) await tab.pointAt(...places[place = step]); else await tab.toggle(step)
    if (step === "left") isDown = !isDown

    const story = `after ${steps.slice(-12).join(", ")}`
    const [call] = await tab.texts(".coach strong")
    assert.equal(call, isDown ? "Let go in the green!" : "Hold to tuck!", `"${call}" ${story}`)
    assert.deepEqual(await tab.texts(".panel"), [], `a pause ${story}`)
    assert.ok(!(isDown && await tab.run(() => hasMenu)), `a menu ${story}`)
  }

  await tab.close()
})

for (const first of ["left", "right"]) {
  test(`right and left end a showing and do no more, if ${first} lifts first`, async () => {
    const tab = await openTab({ width: 740, height: 600 })
    const middleOf = selector => tab.run(selector => {
      const { x, y, width, height } = document.querySelector(selector).getBoundingClientRect()
      return [x + width / 2, y + height / 2]
    }, selector)

    await tab.click(...await middleOf(".title .quiet"))
    for (const point of [await middleOf("dialog header button"), [5, 250]]) {
      await tab.click(...await middleOf("dialog .call"))
      await tab.pointAt(...point)
      await tab.toggle("right")
      assert.deepEqual(await tab.texts(".showing h1"), ["Watch the Single"])
      for (const button of ["left", first, first === "left" ? "right" : "left"]) {
        await tab.toggle(button)
        await tab.settle()
        assert.deepEqual(await tab.texts("dialog :focus"), ["Show me"])
      }
    }

    await tab.close()
  })
}
