#!/usr/bin/env node
// A pinch zooms the page, and changes nothing in it.
import assert from "node:assert/strict"
import { onPhone } from "./phone.mjs"

const shifted = (at, x, y = 0) => ({ x: at.x + x, y: at.y + y })

// Lifts every finger, and returns how far the page was zoomed.
async function letGo(phone) {
  await phone.touch("touchEnd")
  await phone.settle()
  const scale = await phone.run(() => visualViewport.scale)
  await phone.send("Emulation.setPageScaleFactor", { pageScaleFactor: 1 })
  return scale
}

// The first finger shakes a little before the second lands.
async function expectZoom(phone, name, [first, second], ends) {
  const before = await phone.screen()
  const starts = [shifted(first, 4, 3), second]
  await phone.touch("touchStart", [first])
  await phone.touch("touchMove", [starts[0]])
  await phone.touch("touchStart", starts)
  await phone.slide(starts, ends)
  assert(await letGo(phone) > 1.2, `a pinch on ${name} didn't zoom`)
  assert.deepEqual(await phone.screen(), before, `a pinch on ${name} changed the page`)
}

await onPhone(async open => {
  const phone = await open()
  await phone.liftPianos(100)

  const middle = await phone.bring("#gears [data-teeth='15'] .iron", 370)
  const drum = await phone.middleOf("#gears [data-teeth='36'] .iron")
  const crank = await phone.middleOf("#gears [data-teeth='10'] .iron")
  await expectZoom(phone, "the gears", [middle, drum], [crank, shifted(drum, 45)])

  const pivot = await phone.bring("#lever .pivot .brass", 370)
  const wall = shifted(pivot, -80)
  await expectZoom(phone, "the pivot", [pivot, wall], [shifted(pivot, 40), shifted(wall, -40)])
})
