// Where the work of the chain's whole lift goes, and which stage wastes the most of it.
import fields
import extra/data_table
import ./amounts { joules, with_units_attached }
import ./bench
import ./books { Ledger }
import ./fraction { Whole }
import ./machines { Machine }
import ./product { Product }
import ./rig { Rig }
import ./shares { nudge_of, shares_of }
import ./travel { full_height }
import ./verdict
import ./work { ledger, wastes_most }

pub view Waste() {
  live rig = bench.setup.rig(:chain)
  live books = ledger(@rig, full_height(@rig))
  live is_lifting = bench.shop.can_move(:chain) and @rig.makes_full_lift()

  <div class="waste">
    <div>
      <h3>"Where the work of a full lift {if @is_lifting { "goes" } else { "would go" }}"</h3>
      <p class="blame">{with_units_attached(verdict.blame(@rig, @is_lifting))}</p>
      <Flow rig={@rig} books={@books}/>
      if nudge_of(@rig) is some(nudge) { <p class="rounding">{verdict.rounding_note(nudge)}</p> }
    </div>
    <div>
      <h3>"From hand to piano"</h3>
      <p>
        "Each stage trades force against distance, and none passes on more work than it’s given."
      </p>
      <Handovers rig={@rig} has_guessed={bench.shop.trial(:chain).guess is not none}/>
    </div>
  </div>
}

const flow_top = 30.0
const flow_depth = 130.0
const outlet_y = 186.0

const end_width = 114.0
const stage_width = 124.0
const far_end = end_width + 3.0 * stage_width
const flow_width = far_end + end_width

fn depth(books: Ledger, tenths: Whole) -> F64 {
  (flow_depth * F64(tenths) / F64(books.put_in)).round_to(2)
}

// The work flows from left to right, in a band whose depth is the work that's left. The stages'
// captions are beneath the drawing and not in it, so that they can wrap on a phone.
view Flow(rig: Rig, books: Ledger) {
  live shares = shares_of(rig)

  <div
    class="diagram"
    style.--flow-width={flow_width}
    style.--stage-width={stage_width}
    role="img"
    aria-label="The work put in, flowing to the piano, with each stage’s loss branching off."
  >
    <svg viewBox="0 0 {flow_width} 206">
      <End
        class="of-hand"
        x={0.0}
        title="Put in"
        tenths={books.put_in}
        share={@shares.put_in}
        books={books}
      />
      for machine in Machine.all {
        <StageBand machine={machine} books={books} is_worst={wastes_most(rig, machine)}/>
      }
      <End
        class="of-piano"
        x={far_end}
        title="Delivered"
        tenths={books.delivered}
        share={@shares.delivered}
        books={books}
      />
    </svg>
    <div class="captions">
      for machine in Machine.all {
        <Caption
          tenths={books.lost_in(machine)}
          share={@shares.lost_in(machine)}
          is_worst={wastes_most(rig, machine)}
        />
      }
    </div>
  </div>
}

view End(x: F64, title: Str, tenths: Whole, share: Whole, books: Ledger, ...g) {
  live height = depth(books, tenths)

  <g transform="translate({x} {flow_top})" ...>
    <rect width={end_width - 2.0} height={@height}/>
    <text class="label" x={end_width / 2.0} y="-9">{title}</text>
    <text class="label inside" x={end_width / 2.0} y={@height / 2.0} dy="0.35em">
      {joules(tenths)}
    </text>
    <text class="label share" x={end_width / 2.0} y={@height} dy="1.15em">"{share}%"</text>
  </g>
}

view StageBand(machine: Machine, books: Ledger, is_worst: Bool) {
  live lost = depth(books, books.lost_in(machine))
  live kept = depth(books, books.reaching(machine) - books.lost_in(machine))
  live middle = stage_width / 2.0
  live bend = @lost / 2.0 + 12.0

  <g
    class="stage-{machine.name}"
    class.worst={is_worst}
    transform="translate({end_width + F64(Int(machine)) * stage_width} 0)"
  >
    <text class="label" x={@middle} y={flow_top - 9.0}>{machine.title}</text>
    <rect class="kept" y={flow_top} width={stage_width - 2.0} height={@kept}/>
    if @lost > 0.0 {
      <g class="leak">
        <path
          class="stream"
          stroke-width={@lost}
          d="M 0 {flow_top + @kept + @lost / 2.0} H {@middle - @bend} a {@bend} {@bend} 0 0 1 {@bend} {@bend} V {outlet_y + 1.0}"
        />
        <path d="M {@middle - @bend + 6.0} {outlet_y} H {@middle + @bend - 6.0} L {@middle} {outlet_y + 16.0} Z"/>
      </g>
    }
  </g>
}

view Caption(tenths: Whole, share: Whole, is_worst: Bool) {
  <div class.blamed={is_worst}>
    <div class="label of-heat"><span>{joules(tenths)}</span>" "<span>"of heat"</span></div>
    <div class="label share of-heat">"{share}%"</div>
    if is_worst { <div class="label">"most wasteful"</div> }
  </div>
}

data Handover { between: Text, force: Text, distance: Text, work: Text }
Handover is fields.Fields

const handover_names = ["Hand on crank", "Gears on pulleys", "Pulleys on lever", "Lever on piano"]

// The forces would give the answer away, so they wait for the guess. So do a job's distances.
fn handovers(rig: Rig, has_guessed: Bool) -> List<Handover> {
  var rows = List<Handover>()
  for link, between in handover_names {
    pull = Product(rig, link)
    rows.push(Handover {
      between,
      force: if has_guessed { pull.force() } else { "? N" },
      distance: if has_guessed or rig.job is none { pull.distance() } else { "? m" },
      work: pull.work(),
    })
  }

  rows
}

view Handovers(rig: Rig, has_guessed: Bool) {
  live columns = [
    data_table.column("between", "Pull", sortable: false),
    data_table.column("force", "Force needed", sortable: false, numeric: true),
    data_table.column("distance", "Distance", sortable: false, numeric: true),
    data_table.column("work", "Work", sortable: false, numeric: true),
  ]
  live table = data_table.table(handovers(rig, has_guessed), row => row.between, @columns)

  <data_table.Table table={@table} label="The pull at each stage" cards={false}/>
}
