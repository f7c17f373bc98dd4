// The last figure, in which the three machines work one after another, with friction.
import ./account { Account }
import ./amounts { metres }
import ./bench
import ./box
import ./formula { Formula, Reduced }
import ./gears
import ./geometry { centimetres, floor_y, point, polar, tangent_angle }
import ./jobs
import ./lever
import ./machines { Machine, lever_ratio, most_strands }
import ./props { Rope }
import ./pulleys
import ./question { Question }
import ./rig { Grip, Percent, most_friction }
import ./scene { Scene }
import ./setup { Setup }
import ./slider { Slider }
import ./tackle { Tackle }
import ./travel { Height, full_height }
import ./verdict { distance_lifted, distance_pulled, hand_force }
import ./waste { Waste }
import ./winch { Winch, drum_radius }

pub view Sheet() {
  <div class="sheet chained">
    if bench.setup.job is some(job) { <jobs.Terms job={job}/> }
    <div class="stages">
      <fieldset><legend>"You"</legend><GripControl/></fieldset>
      <fieldset><legend>"turn the gears,"</legend><gears.Control/></fieldset>
      <fieldset>
        <legend>"which haul the pulleys,"</legend><pulleys.Control shows_value={true}/>
      </fieldset>
      <fieldset>
        <legend>"which pull the lever."</legend><lever.Control shows_value={true}/>
      </fieldset>
    </div>
    <div class="picture"><Picture/><Readings/></div>
    <div class="controls">
      <Sum/>
      <div class="frictions">
        for machine in Machine.all { <FrictionControl machine={machine}/> }
      </div>
    </div>
    <div class="asking"><Question figure={:chain}/></div>
    <Account figure={:chain}/>
    if bench.setup.job is some(job) { <box.Chart job={job}/> <jobs.Doubt job={job}/> }
    <Waste/>
  </div>
}

const lever_end_x = 1040.0
const wheel_radius = 8.0

// The tackle stands on the floor, and hauls the lever's end down toward it.
fn tackle_under(pose: lever.Pose, rest: lever.Pose) -> Tackle {
  half_width = F64(most_strands + 1) * wheel_radius
  Tackle {
    fixed: point(rest.pulled_end.x - half_width, floor_y - 14.0),
    moving: pose.pulled_end + point(-half_width, 28.0),
    radius: wheel_radius,
  }
}

view Picture() {
  live setup = bench.setup
  live lifted = centimetres(bench.shop.height(:chain))
  live pose = lever.pose(@setup.pivot, @lifted, lever_end_x)
  live tackle = tackle_under(@pose, lever.pose(@setup.pivot, 0.0, lever_end_x))
  live closed_by = @lifted * lever_ratio(@setup.pivot).to_float()
  live winch = Winch {
    gearbox: @setup.gearbox,
    drum: point(454.0, 224.0),
    wound: @closed_by * F64(@setup.strands),
  }

  live lead =
    @winch.drum + polar(drum_radius, tangent_angle(@tackle.fixed - @winch.drum, drum_radius, -1.0))

  <Scene
    figure={:chain}
    label="A hand cranks a winch, whose rope runs through pulleys that pull down a lever, which holds the piano."
    hand={@winch.handle()}
    ring={@pose.ring}
    track={@winch.track()}
    width={1140.0}
  >
    if @setup.job is not none { <Goal height={full_height(@setup.rig(:chain))}/> }
    <gears.Gears winch={@winch} fixed_y={floor_y}/>
    <lever.Lever pose={@pose}/>
    <path class="ironwork" d="M {@pose.pulled_end.svg()} v 16"/>
    <pulleys.Blocks tackle={@tackle} strands={@setup.strands} closed_by={@closed_by}/>
    <Rope path={@tackle.rope(@setup.strands, @lead, none)}/>
  </Scene>
}

// The height that the piano's feet have to reach.
view Goal(height: Height) {
  <g class="goal of-piano" transform="translate({lever_end_x} {floor_y - centimetres(height)})">
    <path d="M -190 0 H 96"/>
    <text x="-84" y="-8">{metres(height)}</text>
  </g>
}

// On a narrow screen the picture's numbers are too small to read, so they're repeated beneath it.
view Readings() {
  live rig = bench.setup.rig(:chain)
  live height = bench.shop.height(:chain)

  <p class="readings">
    <span class="of-hand">"Hand " <b>{hand_force(@rig, @height).text()}</b></span>
    <span class="of-piano">"Piano " <b>"{@rig.weight().with_commas()} N"</b></span>
    <span class="of-hand">"Pulled " <b>{distance_pulled(@rig, @height)}</b></span>
    <span class="of-piano">"Lifted " <b>{distance_lifted(@rig, @height)}</b></span>
  </p>
}

view Sum() {
  live rig = bench.setup.rig(:chain)

  <Formula ratio={@rig.ratio()}>
    for machine in Machine.all {
      if machine != :gears { <span>"×"</span> }
      <Reduced value={@rig.stage(machine).ratio}/>
    }
  </Formula>
}

view GripControl() {
  <label>
    "Pull with"
    <select
      name="grip"
      disabled={bench.setup.job is not none}
      value={bench.setup.rig(:chain).grip}
      on.change={bench.refit(Setup { ..bench.setup, grip: value })}
    >
      for grip in Grip.all {
        <option value={grip.name}>"{grip.title}, {grip.strength} N"</option>
      }
    </select>
  </label>
}

fn change_friction(machine: Machine, percent: Percent) {
  var setup = copy bench.setup
  setup.friction.of(machine) = percent
  bench.refit(setup)
}

view FrictionControl(machine: Machine) {
  live percent = bench.setup.rig(:chain).friction.of(machine)

  <label>
    <span><b class="of-heat">"{@percent}% friction"</b> " per {machine.contact}"</span>
    <Slider
      name="friction-{machine.name}"
      lowest={0}
      highest={most_friction}
      is_locked={bench.setup.job is not none}
      setting={@percent}
      on.slide={change_friction(machine, value)}
    />
  </label>
}
