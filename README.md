# Trading Force for Distance

A web page for a student who's meeting simple machines. There's a piano of 1,800 N, a hand that can pull with 300 N, and 20 cm to lift it.

Slide a lever's pivot, thread a rope around pulleys, or swap gears, and then guess whether the piano will rise. The hand pulls, the page explains what happened, and two rectangles of force times distance show what the trade was. The last figure chains the same three machines together, adds friction, and shows which stage wastes the most. It also has five jobs, in which a pull can be too long. Everything that can be dragged has a slider or a menu too.

    stet run --watch    # serves the page, and prints its address
    stet test           # runs the tests, some of which need Chromium
    stet prove          # proves the claims
    stet release        # writes the site to site/dist

It's written in Stet, whose pages are experimental, and it has only been tried in Chromium. It has no server.

## How the page models things

The brief leaves these open, so they were decided here.

- **A tie doesn't lift.** A force that exactly equals the weight only balances it.
- **The hand eases off.** Its full strength decides whether the piano rises. After that it pulls just hard enough to keep a steady speed, so no work goes into speeding the piano up. The machines weigh nothing. The cuff shows the grip's strength while the piano is on the floor, and the steady force while it's off it.
- **Friction adds a percentage to a stage's load** for each mesh, wheel or pivot, as in a rigger's rule of thumb. Four wheels at 5% add 20%. Only the chain has friction, or a choice of grip.
- **A piano that doesn't move takes no work.** The rectangles' outlines, and the chain's diagram and table, show what a full lift would take. Until a guess lifts the piano all the way, the chain says what a full lift would lose, in the same words whether or not it will rise. Dragging the hand back rewinds the pull and its account.
- **On a narrow screen,** the chain's forces and distances are written beneath its picture, where they can be read.
- **Each try leaves a dot** on its figure's chart, or an arrow if its force is past the end of the axis.
- **Changing a machine** puts the piano down and asks for a new guess, in its own figure and in the chain. Swapping two spare gears changes no machine.
- **A finger or a pen threads a wheel by a tap,** once it's lifted. A swipe from a wheel scrolls the page and changes nothing. The knot, the pivot, the gears and the hand are for dragging, so a swipe from those doesn't scroll. A mouse threads a wheel as it's pressed.
- **Rounding.** A force or a distance that's been rounded starts with "≈". A distance under 1 m has four significant digits, and a longer one is to the millimetre, with no zeros at the end. A force is never rounded onto the limit that it's compared with, so 1,799.997 N at the piano is "≈1,799.99 N". Work is always to a tenth of a joule. Beside its force and distance, it starts with "≈" just when it was rounded, but the account, the diagram and the sentences about losses have plain tenths. The blame goes by the exact losses, and the page says so if rounding makes another look as big.
- **The chain's record,** at the foot of the page, is the shortest pull with the weakest grip that has lifted the piano. A pull that only ties a record doesn't take it, and nor does one in a job.
- **A record is set at the guess,** and stands if she changes the machine during the pull.
- **A printed loss may tick down by 0.1 J during a lift,** since the sum matters more. Each loss is the difference of two rounded amounts, so that the account adds up.
- **Each step through a gear menu is a swap.** So the arrow keys in a closed menu swap each gear that they pass, which can change another mount.
- **"Start over" asks first once she has made any guess,** even if its machine has changed since, or has called a job impossible. The focus starts on declining, and Escape declines too.
- **A reload starts over.** The page saves nothing.

## Shares

The chain's account and its diagram give each of their five amounts a share of the work put in, beside its joules, in free play and in every job.

- **A share is a whole percentage,** with no "≈", and the work put in is 100%. It comes from the exact work, so it holds still all through a pull, even one that stops short. A tiny loss can be 0%.
- **The diagram always has its shares,** even before the guess. The account has the same ones while the piano is off the floor, and none while it's on it.
- **The shares add up to 100%,** since the work put in always equals the work delivered plus the losses shown. Each is the nearest percentage, with a half going up, unless those would make 99% or 101%, as they would for a third of the settings. Then one share is rounded the other way. It's the loss that this leaves nearest to its exact share, so that the delivered share still agrees with the efficiency. A loss is passed over if it would part from an equal amount, or end up out of order with another, and if that leaves no loss, the delivered share moves.
- **At 375 pixels wide,** the diagram's labels are in type of at least 12 pixels, and none overlaps another or is cut off.

## The jobs

The chain opens in free play, and has five jobs beside it.

| Job | Piano | Height | Grip | Longest pull | Friction per mesh, wheel, pivot |
|-|-|-|-|-|-|
| Onto the trolley | 2,400 N | 0.15 m | Whole hand | 1.8 m | None |
| The concert grand | 4,800 N | 0.1 m | Two fingers | 16 m | 5%, 5%, 5% |
| Rusty wheels | 1,800 N | 0.2 m | Two fingers | 11 m | 2%, 20%, 2% |
| Up the step | 3,000 N | 0.2 m | Two fingers | 11.5 m | None |
| Showing off | 2,000 N | 0.12 m | One finger | 40 m | 8%, 5%, 4% |

- **A job uses her machines as they stand.** Its grip and friction are locked, and hers come back in free play. Switching puts the chain's piano down and asks for a new guess, and touches no other figure. A "full lift" is to the job's height.
- **It stays, gets there or stops short.** It gets there if it rises and a full lift needs the longest pull or less. The job is then done, as of the guess, even a wrong one. If it needs more, it rises until she has pulled exactly the longest pull, which is the slider's end. The account has the work really done, and a full lift's losses keep their "would". Until she guesses, the table hides distances as well as forces.
- **In a job, a height or the hand's distance is never rounded onto its limit,** in the text, the picture or the table.
- **After a failure, the advice is to raise or lower the ratio.** But if a full lift takes at least her strength times the longest pull, no ratio alone will do, and it suggests fewer wheels if they rub. That's so for every guess in "Up the step", and she's meant to work the answer out from it.
- **The box** is as wide as her strength and as tall as the longest pull. After the guess, the hand's rectangle for a full lift is drawn over it. The chart is twice the box each way, and a rectangle that runs off it is cut off, and marked so. The heat is a striped strip down the rectangle's right side, or along its top if that side is cut off.
- **Efficiency** is a full lift's exact work delivered over its exact work put in, to a tenth of a percent, with "≈" if it's rounded. It follows any guess in the chain, in free play too.
- **"No machine can do this"** can be pressed once in each job that isn't done, and then the answer takes the button's place. It counts in her score, and leaves the piano and her other guess alone.
- **The foot of the page** lists each job as open, as rightly called impossible, or as done, with the best efficiency that did it.

## The rules that it keeps

These are proved, for every setting of the machines:

- **Ratios are exact.** The gears' is the product of the driven gears' whole tooth counts over that of the driving gears'. The lever's is one arm over the other, the pulleys' is the number of strands, and the chain's is the product of the three. Reducing a fraction keeps its value and leaves no common factor. A swap moves just two gears, and never loses or duplicates one. (`machines.stet`, `rig.stet`, `fraction.stet`)
- **Each figure uses its own machines,** and only the chain has friction, a choice of grip or a job. A job has the terms in the table above. Friction counts at two meshes, each wheel and one pivot. (`workshop.stet`, `rig.stet`)
- **Work put in equals work delivered plus the losses,** at every height, in the tenths of a joule that are printed. Each loss is within a tenth of a joule of its stage's friction, and a full lift has one in just the stages that rub. At every stage, the exact work is the force times the distance, and the distance changes by that stage's ratio. (`work.stet`)
- **The shares add up to 100%.** Each is less than a point from its exact share of the work put in, at any height, and they're all the nearest percentages whenever those add up. A stage that doesn't rub has 0%. A piano has shares just when it's off the floor, and they're those of a full lift. Which share is rounded the other way, and showing each in its place, is only tested. (`shares.stet`)
- **The most wasteful stages are those with the largest exact loss.** If there's just one, the sentence names it. It says "With no friction" just when nothing is lost. Unless it's told that the piano is being lifted all the way, it ends "would turn into heat" or "would reach the piano". (`work.stet`, `verdict.stet`)
- **The piano is off the floor only if the force that reaches it exceeds its weight,** and only after a guess. This claim works the force out from the settings, and shares only the grips' strengths with the code. (`workshop.stet`, `rig.stet`)
- **When she has guessed and the force exceeds its weight, the piano can be raised.** The height that's drawn is above zero from the first step of the pull, in centimetres too. At the pull's end it's a full lift, or as much of one as a job's longest pull allows. Placing the picture at that height is only tested. (`workshop.stet`, `geometry.stet`)
- **A shortfall gets the right cause.** The reason begins "A tie" just when the forces are equal, and otherwise "Perfect machines would deliver" just when the same machines would lift without friction. A rig counts as having friction just when some force goes missing. (`rig.stet`, `verdict.stet`)
- **Only a lift outside a job is headed "It rises!",** and no two outcomes share a headline. The explanation's first sentence rightly ends "more than", "exactly" or "short of" its weight. (`verdict.stet`)
- **Rounding never makes or hides a tie.** The rounded force at the piano is on the same side of the weight as the exact one, and its margin is zero only for a tie. The rounded steady force is below the hand's strength just when the piano rises. A rounded force is within a hundredth of a newton, and counts as exact just when it is. (`verdict.stet`, `amounts.stet`)
- **Products multiply out.** For a full lift, the rounded force and distance of each pull multiply to within half a percent of its rounded work. That work is to the nearest tenth, and counts as exact just when it is. (`product.stet`)
- **The cuff's force fits the work.** Off the floor, it's within a hundredth of a newton of the exact force which, times the distance pulled, makes the work put in. On the floor, it's the grip's strength. (`verdict.stet`)
- **Nothing is free.** Friction never adds to the force, and the hand's force times distance is never less than the piano's. The piano rises just when the force that's needed is less than the hand's strength. (`rig.stet`, `work.stet`)
- **A guess is recorded once, and marked rightly.** A change starts over just the figures whose pivot, rope, mounted gears, friction, grip or job it changes, and a guess or a pull touches no other figure. A call of "impossible" is recorded once, only in a job that isn't done, and changes nothing else. Adding up the score is only tested. (`workshop.stet`)
- **A record is a rig that she guessed about in that figure, outside any job, and that can lift the piano.** There is one once she has tried any such rig, whether or not its pull finished. No other had a weaker grip, or the same grip and a shorter pull. (`workshop.stet`)
- **The hand never passes a job's longest pull,** nor the piano its height. A rising piano stops short just when a full lift needs more, and its pull then ends at exactly the longest. Any other pull ends in a full lift. (`travel.stet`, `workshop.stet`)
- **A job is done just when a chain that she guessed about there can lift its piano to its height within that pull,** and no other that did it was more efficient than the one that's kept. Efficiency is a full lift's exact work delivered over its exact work put in. (`workshop.stet`, `work.stet`)
- **A job counts as impossible just when no setting of the machines does it,** and just then the answer begins "No machine can". (`workshop.stet`, `verdict.stet`)
- **A job's advice goes by the box.** It's "The job is done." just for a chain that gets there. Otherwise it begins "No ratio alone will do" if a full lift takes at least her strength times the longest pull, and else "Lower the ratio" or "Raise the ratio", as the piano rose or stayed. No chain that takes that much gets there. (`verdict.stet`, `work.stet`)
- **A distance that's rounded beside a limit stays on its side of it.** Giving each distance its job's limit is only tested. (`amounts.stet`)
- **Nothing calls `bench.start_over`** unless `bench.has_guessed` said no, or she agreed. That `has_guessed` is right is only tested. (`app.stet`)

### Where the proofs stop

- They cover the rules' functions, and take the grips' strengths, and the 20 cm of a lift outside a job, from the code. Apart from when the page starts over, which trusts Stet's experimental model of a page, nothing is proved about the views or `bench.stet`, which pass those functions their values and show their answers.
- Of the sentences, only the words that are quoted above, and the name of the most wasteful stage, are proved. Putting each amount in its place, and writing its digits and its "≈", is only tested.
- A claim about a function is about the calls that return. Deciding the outcome, and working out the height, the hand's pull, the account and the shares, are also proved never to overflow or panic. Elsewhere, as in `Fraction.rounded` when it rounds a force or a distance, an overflow or a value out of range is checked at run time.
- They take Stet's standard library as right, and assume that memory and time don't run out. No claim assumes that the code it calls returns. `stet prove -v` lists what's assumed.
- The claims about guesses and heights read them through `Workshop.trial` and `Workshop.height`, as the code does.

### What's only tested

- **Against a plain model** (`model.tests`), which shares no arithmetic with the page: each grip's strength, and the headline, comparison, reason, blame, account, distances and a job's advice for generated rigs, in free play and in every job. Six long random sessions, three of them through the jobs, also read the answers, efficiency, cuffs, accounts, shares, blame, table, score, records and list of jobs from the page after every step (`session.tests`).
- **For every setting of the wheels and the friction:** that no stage's printed loss is larger than that of one that's blamed, that the shares are the model's, and that equal amounts have equal shares and a larger one never has a smaller share.
- **Over random tries:** that each has a mark on its chart, and nothing is drawn outside it.
- **By reading printed numbers back:** their digits, a distance's rounding and "≈", and that the rows of generated chains' tables multiply out.
- **Against answers that were worked out by hand:**
  - Ties and near ties, of forces, of losses and of records, and the advice.
  - That the page draws the machines, the rectangles, a job's mark and box, and the diagram from the right amounts.
  - That a job's tallest and widest rectangles are cut off and marked, inside the chart.
  - That the diagram's labels fit without overlapping, from 320 to 1,280 pixels wide. Their size at 375 is judged by their height.
  - Dragging, tapping and swiping, interrupted gestures, the animation, and fitting and being readable on a phone.

## The code

It's all in site/src.

| Job | Files |
|-|-|
| Rules | `fraction`, `machines`, `rig`, `job`, `travel`, `work`, `shares`, `workshop` |
| Words | `amounts`, `product`, `verdict` |
| Geometry | `geometry`, `tackle`, `winch`, `track` |
| State | `bench` |
| Pictures | `scene`, `props`, `lever`, `pulleys`, `gears`, `chain`, `rectangles`, `box`, `waste` |
| The rest of the page | `app`, `lesson`, `jobs`, `question`, `formula`, `account`, `ending` |

Of Stet's parts, it uses the look, icons, dialog, extra/data_table, and tabs for the jobs. It leaves extra/sortable, which moves a row within a list, since gears trade places inside a drawing. The figures aren't tabs, since they're meant to be read in order down the page. It leaves tooltips, since the hints are written on the page.
