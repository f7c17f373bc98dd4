// The things that every scene has: the room, the piano and the hand.
import ./geometry { Point, floor_y, resting_ring_y, room_height }
import ./rig { Grip }

pub view Room(width: F64) {
  <rect class="wall" width={width} height={room_height}/>
  <path class="wainscot" d="M 0 {floor_y - 45.0} h {width}"/>
  <rect class="trim" y={floor_y - 94.0} width={width} height="5"/>
  <rect class="floor" y={floor_y} width={width} height={room_height - floor_y}/>
  <path class="floorboards" d="M 0 {floor_y + 9.0} h {width} m -50 9 H 0"/>
  <rect class="ceiling" width={width} height="14"/>
}

pub view Rope(path: Str) {
  <path class="rope" d={path}/>
  <path class="twist" d={path}/>
}

// `ring` is the top of the sling that the piano hangs in.
pub view Piano(ring: Point, weight: Int) {
  live lifted = resting_ring_y - ring.y

  <ellipse class="shadow" cx={ring.x} cy={floor_y + 2.0} rx={76.0 - @lifted * 0.6} ry="4"/>
  <g class="piano" transform="translate({ring.svg()})">
    <path class="sling" d="M -58 36 L 0 5 L 58 36"/>
    <circle class="ring" cy="2" r="5"/>
    <rect class="case" x="-64" y="36" width="128" height="104" rx="3"/>
    <rect class="edge" x="-68" y="32" width="136" height="7" rx="2"/>
    <rect class="panel" x="-54" y="46" width="108" height="32" rx="4"/>
    <text class="weight" y="69">"{weight.with_commas()} N"</text>
    <rect class="panel" x="-46" y="108" width="92" height="22" rx="3"/>
    <path class="edge" d="M -67 100 h 11 l -2 40 h -7 Z M 56 100 h 11 l -2 40 h -7 Z"/>
    <Keyboard/>
    <path
      class="fittings"
      d="M -11 136 v 3 M 0 136 v 3 M 11 136 v 3 M -61.5 142 v 1 M 61.5 142 v 1"
    />
  </g>
}

view Keyboard() {
  <rect class="edge" x="-70" y="83" width="140" height="20" rx="3"/>
  for index in 0..21 {
    left = F64(index) * 6.0 - 63.0
    <rect class="white-key" x={left} y="86" width="5.4" height="13"/>
    if index % 7 != 0 and index % 7 != 3 {
      <rect class="black-key" x={left - 2.1} y="86" width="3.6" height="8"/>
    }
  }
}

// The piano celebrates reaching the top.
pub view Notes(ring: Point) {
  for index, x in [-78.0, -44.0, 46.0, 74.0] key index {
    <g transform="translate({ring.x + x} {ring.y + 24.0})">
      <path
        class="note"
        style.animation-delay="{index * 180}ms"
        d="M 0 0 a 4 3 0 1 1 0 -1 V -17 q 2 5 7 7 q -5 -1 -7 -3 Z"
      />
    </g>
  }
}

// The hand reaches in from the left, and its fingers close around `at`.
pub view Hand(at: Point, grip: Grip, force: Str, is_straining: Bool) {
  <g class="hand" transform="translate({at.svg()})">
    <g class.straining={is_straining}>
      <path class="skin" d="M -44 -9 H -32 Q -26 -17 -10 -16 V 17 Q -26 19 -32 11 H -44 Z"/>
      for finger in 0..4 {
        is_gripping = finger < grip.fingers
        <rect
          class="skin"
          x={if is_gripping { -14 } else { -20 }}
          y={F64(finger) * 8.4 - 16.0}
          width={if is_gripping { 24 } else { 15 }}
          height="8.4"
          rx="4.2"
        />
      }
      <path class="skin" d="M -29 -11 Q -22 -24 -4 -23 a 4 4 0 0 1 0 8 Q -14 -15 -18 -8"/>
      <Cuff force={force}/>
      if is_straining {
        <path
          class="strain-marks"
          d="M -34 -24 l -6 -8 M -22 -30 l -2 -10 M -34 26 l -6 8 M -22 27 l -2 10"
        />
      }
    </g>
  </g>
}

// A force that's longer than "300 N" gets a longer sleeve, and is fitted to it whatever the font.
view Cuff(force: Str) {
  live extra = 7.0 * F64(max(force.char_count() - 5, 0))

  <rect class="sleeve" x={-96.0 - @extra} y="-13" width={56.0 + @extra} height="28" rx="6"/>
  <text
    class="strength"
    x={-68.0 - @extra / 2.0}
    y="6.5"
    textLength={if @extra > 0.0 { some(47.0 + @extra) } else { none }}
    lengthAdjust="spacingAndGlyphs"
  >
    {force}
  </text>
}
