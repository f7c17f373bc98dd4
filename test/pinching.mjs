#!/usr/bin/env node
// A pinch zooms the page, and changes nothing in it.
import assert from "node:assert/strict"
import { onPhone, parts, shifted } from "./phone.mjs"

// The first finger shakes a little before the second lands.
async function expectZoom(phone, name, [first, second], ends) {
  const before = await phone.screen()
  const starts = [shifted(first, 4, 3), second]
  await phone.touch("touchStart", [first])
  await phone.touch("touchMove", [starts[0]])
  await phone.touch("touchStart", starts)
  await phone.slide(starts, ends)
  assert(await phone.letGo() > 1.2, `a pinch on ${name} didn't zoom`)
  assert.deepEqual(await phone.screen(), before, `a pinch on ${name} changed the page`)
}

await onPhone(async open => {
  const phone = await open()
  await phone.liftPianos(100)

  const middle = await phone.bring("#gears [data-teeth='15'] .iron", 370)
  const drum = await phone.middleOf("#gears [data-teeth='36'] .iron")
  const crank = await phone.middleOf("#gears [data-teeth='10'] .iron")
  await expectZoom(phone, "the gears", [middle, drum], [crank, shifted(drum, 45)])

  const pivot = await phone.bring("#lever .pivot .brass", 370)
  const wall = shifted(pivot, -80)
  await expectZoom(phone, "the pivot", [pivot, wall], [shifted(pivot, 40), shifted(wall, -40)])

  // A gear that she has picked stays picked.
  await phone.tap("#gears [data-teeth='23'] .teeth")
  assert((await phone.screen()).includes("picked 23"))

  // The other finger is in the same picture or on the same slider, or else out in the margin.
  for (const part of parts) {
    for (const isBeside of [true, false]) {
      for (const isFirst of [true, false]) {
        const at = await phone.bring(part, 370)
        const away = at.x < 187 ? -1 : 1
        const other = isBeside ? shifted(at, -40 * away) : { x: 5, y: 470 }
        const ends = [shifted(at, 40 * away, -20), shifted(other, isBeside ? -40 * away : 0, 130)]
        const inOrder = pair => isFirst ? pair : pair.toReversed()
        await expectZoom(phone, part, inOrder([at, other]), inOrder(ends))
      }
    }
  }
})
