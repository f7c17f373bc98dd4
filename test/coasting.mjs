#!/usr/bin/env node
// A finger that lands on a coasting page only stops it, or scrolls it again.
import assert from "node:assert/strict"
import { onPhone, parts, shifted } from "./phone.mjs"

const thirdWheel = "#pulleys .wheel:nth-of-type(3) .brass"

// Flicks the page upward from its margin. The times are given, so the speed is the same every run.
async function flick(phone) {
  const start = Date.now() / 1000
  await phone.touch("touchStart", [{ x: 5, y: 600 }], start)
  for (let step = 1; step <= 5; step++) {
    await phone.touch("touchMove", [{ x: 5, y: 600 - 20 * step }], start + 0.02 * step)
  }

  await phone.touch("touchEnd", [], start + 0.1)
}

// Waits for the coast to slow down, and starts to watch whether a finger then stops it on the target.
function watchForStop(phone, target) {
  return phone.run(async target => {
    window.watching?.abort()
    window.watching = new AbortController()
    window.wasStop = false
    const options = { capture: true, passive: true, signal: window.watching.signal }
    const listen = (type, hear) => addEventListener(type, hear, options)
    listen("pointerdown", ({ x, y }) => {
      const box = document.querySelector(target).getBoundingClientRect()
      window.wasStop = box.left < x && x < box.right && box.top < y && y < box.bottom
    })

    // If the finger is too late, the browser treats it as any other.
    listen("touchstart", event => { if (event.cancelable) window.wasStop = false })
    listen("click", () => { window.wasStop = false })

    for (let frames = 0, top = -Infinity; frames < 8 || scrollY - top > 4; frames++) {
      top = scrollY
      await new Promise(requestAnimationFrame)
    }
  }, target)
}

// Lands a finger on the target while the page coasts, and moves it. Returns false if it missed.
async function stopOn(phone, target, lead, move) {
  await phone.bring(target, 600)
  await flick(phone)
  await watchForStop(phone, target)
  const { x, y } = await phone.middleOf(target)
  const at = { x, y: y - lead }
  await phone.touch("touchStart", [at])
  if (move) await phone.slide([at], [shifted(at, move.x, move.y)])
  await phone.touch("touchEnd")
  await phone.settle()
  return phone.run(() => window.wasStop)
}

// The targets are moving. A finger that misses one may tap something, so the page then starts afresh.
async function expectNoChange(prepare, stops) {
  let phone = await prepare()
  const before = await phone.screen()
  for (const { target, move } of stops) {
    for (let misses = 0; !await stopOn(phone, target, 3 + 2 * (misses % 4), move); misses++) {
      assert(misses < 12, `no finger stopped the page on ${target}`)
      phone = await prepare()
    }

    assert.deepEqual(await phone.screen(), before, `stopping the page on ${target} changed it`)
  }

  return phone
}

await onPhone(async open => {
  async function withPianosUp() {
    const phone = await open()
    await phone.liftPianos(50)
    return phone
  }

  // A tap anywhere in the gears' picture would now swap this gear, or put it back.
  async function withGearPicked() {
    const phone = await withPianosUp()
    await phone.tap("#gears [data-teeth='23'] .teeth")
    assert((await phone.screen()).includes("picked 23"))
    return phone
  }

  const targets = [thirdWheel, "#pulleys [name=strands]", "#gears [data-teeth='40'] .teeth"]
  const phone = await expectNoChange(withPianosUp, targets.map(target => ({ target })))
  await phone.tap(thirdWheel)
  assert((await phone.screen()).includes("strands=3"))

  const move = { x: -70, y: -60 }
  const stops = [...parts, "#gears .piano .case"].flatMap(target => [{ target }, { target, move }])
  await expectNoChange(withGearPicked, stops)
})
