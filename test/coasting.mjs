#!/usr/bin/env node
// A finger that lands on a coasting page only stops it, or scrolls it again.
import assert from "node:assert/strict"
import { onPhone, parts } from "./phone.mjs"

const thirdWheel = "#pulleys .wheel:nth-of-type(3) .brass"

// Flicks the page upward from its margin. The times are given, so the speed is the same every run.
async function flick(phone) {
  const start = Date.now() / 1000
  await phone.touch("touchStart", [{ x: 5, y: 600 }], start)
  for (let step = 1; step <= 5; step++) {
    await phone.touch("touchMove", [{ x: 5, y: 600 - 20 * step }], start + 0.02 * step)
  }

  await phone.touch("touchEnd", [], start + 0.1)
}

// Waits for the coast to slow down, and starts to watch whether a finger then stops it on the target.
function watchForStop(phone, target) {
  return phone.run(async target => {
    const listen = (type, hear) => addEventListener(type, hear, { capture: true, passive: true })
    listen("pointerdown", ({ x, y }) => {
      const box = document.querySelector(target).getBoundingClientRect()
      window.wasStop = box.left < x && x < box.right && box.top < y && y < box.bottom
    })

    // If the finger is too late, the browser treats it as any other.
    listen("touchstart", event => { if (event.cancelable) window.wasStop = false })
    listen("click", () => { window.wasStop = false })

    for (let frames = 0, top = -Infinity; frames < 8 || scrollY - top > 4; frames++) {
      top = scrollY
      await new Promise(requestAnimationFrame)
    }
  }, target)
}

// Lands a finger on the target while the page coasts, moves it, and expects nothing to change. The
// target is moving, so this starts afresh if the finger misses it.
async function stopOn(open, target, { move, picked } = {}) {
  for (let attempt = 0; attempt < 12; attempt++) {
    const phone = await open()
    await phone.liftPianos(50)
    if (picked) await phone.tap(picked)
    const before = await phone.screen()
    await phone.bring(target, 600)
    await flick(phone)
    await watchForStop(phone, target)
    const { x, y } = await phone.middleOf(target)
    const at = { x, y: y - 3 - 2 * (attempt % 4) }
    await phone.touch("touchStart", [at])
    if (move) await phone.slide([at], [{ x: at.x + move.x, y: at.y + move.y }])
    await phone.touch("touchEnd")
    await phone.settle()
    if (!await phone.run(() => window.wasStop)) continue

    const changes = (await phone.screen()).filter((line, index) => line !== before[index])
    assert.deepEqual(changes.slice(0, 3), [], `stopping the page on ${target} changed it`)
    assert.equal((await phone.screen()).length, before.length)
    return phone
  }

  assert.fail(`no finger stopped the page on ${target}`)
}

await onPhone(async open => {
  await stopOn(open, "#pulleys [name=strands]")
  await stopOn(open, "#gears .spare[data-teeth='40'] .teeth")
  const phone = await stopOn(open, thirdWheel)
  await phone.tap(thirdWheel)
  assert((await phone.screen()).includes("strands=3"))

  // With a gear picked, a tap anywhere in its picture would swap it or put it back.
  const picked = "#gears [data-teeth='23'] .teeth"
  for (const part of [...parts, "#gears .piano .case"]) {
    await stopOn(open, part, { picked })
    await stopOn(open, part, { picked, move: { x: -70, y: -60 } })
  }
})
