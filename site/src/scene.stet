// The frame of a figure's picture: the room, with a machine between the hand and the piano.
import ./bench
import ./geometry { Point, room_height, room_width }
import ./props { Hand, Piano, Room }
import ./workshop { Figure }

// `top` crops the room, for a closer view.
pub view Scene(
  figure: Figure,
  label: Str,
  hand: Point,
  ring: Point,
  width: F64 = room_width,
  top: F64 = 0.0,
  children: view(),
) {
  live rig = bench.setup.rig(figure)
  live trial = bench.shop.trial(figure)
  live is_straining = @trial.guess is not none and not @rig.lifts()

  <svg class="scene" viewBox="0 {top} {width} {room_height - top}" role="img" aria-label={label}>
    <Room width={width}/>
    children()
    <Piano ring={ring}/>
    <Hand at={hand} grip={@rig.grip} is_straining={@is_straining}/>
  </svg>
}
