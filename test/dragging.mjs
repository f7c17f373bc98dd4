#!/usr/bin/env node
// A drag that has begun ignores a second finger, and ends just as it would have without one.
import assert from "node:assert/strict"
import { onPhone, shifted } from "./phone.mjs"

// Drags a part on a fresh page, and calls `meddle` once the drag has begun. That returns any other
// fingers that it has left down.
async function afterDrag(open, part, x, y, meddle) {
  const phone = await open()
  await phone.liftPianos(50)
  const before = await phone.screen()
  const start = await phone.bring(part, 370)
  const [halfway, end] = [shifted(start, x / 2, y / 2), shifted(start, x, y)]
  await phone.touch("touchStart", [start])
  await phone.slide([start], [halfway])
  const others = await meddle(phone, halfway)
  await phone.slide([halfway, ...others], [end, ...others])
  assert.equal(await phone.letGo(), 1, `a drag of ${part} zoomed`)
  assert.notDeepEqual(await phone.screen(), before, `a drag of ${part} did nothing`)
  return phone.screen()
}

async function addSecondFinger(phone, first) {
  const [start, end] = [{ x: 5, y: 500 }, { x: 5, y: 700 }]
  await phone.touch("touchStart", [first, start])
  await phone.slide([first, start], [first, end])
  return [end]
}

await onPhone(async open => {
  for (const [part, x, y] of [
    ["#lever .hand .sleeve", 0, 50],
    ["#lever .pivot .brass", -60, 0],
    ["#lever [name=pivot]", 100, 0],
    ["#pulleys .knot", -55, 15],
    ["#gears [data-teeth='40'] .teeth", 70, -110],
  ]) {
    const alone = await afterDrag(open, part, x, y, () => [])
    assert.deepEqual(await afterDrag(open, part, x, y, addSecondFinger), alone)
  }
})
