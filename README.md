# Trading Force for Distance

A web page for a student who's meeting simple machines. There's a piano of 1,800 N, a hand that can pull with 300 N, and 20 cm to lift it.

Slide a lever's pivot, thread a rope around pulleys, or swap gears, and then guess whether the piano will rise. The hand pulls, the page explains what happened, and two rectangles of force times distance show what the trade was. The last figure chains the same three machines together, adds friction, and shows which stage wastes the most. Everything that can be dragged has a slider or a menu too.

    stet run --watch    # serves the page, and prints its address
    stet test           # runs the tests, some of which need Chromium
    stet prove          # proves the claims
    stet release        # writes the site to site/dist

It's written in Stet, whose pages are experimental, and it has only been tried in Chromium. It has no server and saves nothing, so a reload starts over.

## How the page models things

The brief leaves these open, so they were decided here.

- **A tie doesn't lift.** A force that exactly equals the weight only balances it.
- **The hand eases off.** Its full strength decides whether the piano rises. After that it pulls just hard enough to keep a steady speed, so no work goes into speeding the piano up. The machines weigh nothing.
- **Friction adds a percentage to a stage's load** for each mesh, wheel or pivot, as in a rigger's rule of thumb. Four wheels at 5% add 20%. Only the chain has friction, or a choice of grip.
- **A piano that doesn't move takes no work.** The rectangles' outlines, and the chain's diagram and table, show what a full lift would take. Dragging the hand back rewinds the pull and its account.
- **Changing a machine** puts the piano down and asks for a new guess, in its own figure and in the chain.
- **Rounding.** A force or a distance that's been rounded starts with "≈". Work is always to a tenth of a joule, and stages whose printed losses tie share the blame.
- **The chain's record,** at the foot of the page, is the shortest pull with the weakest grip that has lifted the piano.

## The rules that it keeps

These are proved, for every setting of the machines:

- **Gear ratios are exact.** The ratio is the product of the driven gears' whole tooth counts over that of the driving gears'. Reducing a fraction keeps its value and leaves no common factor. A swap never loses or duplicates a gear. (`machines.stet`, `fraction.stet`)
- **Work put in equals work delivered plus the losses,** at every height, in the tenths of a joule that are printed. Each loss is within a tenth of a joule of its stage's friction, and is zero if there's none. At every stage, the exact work is the force times the distance. (`work.stet`)
- **The piano is off the floor only if the force that reaches it exceeds its weight,** and only after a guess. When both are so, it can be raised. (`workshop.stet`, `rig.stet`)
- **A shortfall gets the right cause.** It's called a tie just when the forces are equal, and otherwise put down to friction just when the same machines would lift without it. Rounding never moves a force onto or across the limit that it's rounded beside. (`rig.stet`, `fraction.stet`)
- **Nothing is free.** Friction never adds to the force, and the hand's force times distance is never less than the piano's. The piano rises just when the force that's needed is less than the hand's strength. (`rig.stet`, `work.stet`)

These are only tested, against answers that were worked out by hand:

- The lever's and the pulleys' ratios, how many contacts each stage has, and which machines each figure uses.
- The sentences, how numbers are printed, and the score and records.
- That the page shows those amounts, and draws the machines, the rectangles and the diagram from them.
- Dragging and tapping, interrupted gestures, the animation, and fitting on a phone.

## The code

It's all in site/src.

| Job | Files |
|-|-|
| Rules | `fraction`, `machines`, `rig`, `work`, `workshop` |
| Words | `amounts`, `verdict` |
| Geometry | `geometry`, `tackle`, `winch`, `track` |
| State | `bench` |
| Pictures | `scene`, `props`, `lever`, `pulleys`, `gears`, `chain`, `rectangles`, `waste` |
| The rest of the page | `app`, `lesson`, `question`, `formula`, `account`, `ending` |

Of Stet's parts, it uses the look, icons and extra/data_table. It leaves extra/sortable, which moves a row within a list, since gears trade places inside a drawing. It leaves tabs, since the figures are meant to be read in order down the page, and tooltips, since the hints are written on the page.
