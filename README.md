# Trading Force for Distance

A web page for a student who's meeting simple machines. There's a piano of 1,800 N, a hand that can pull with 300 N, and 20 cm to lift it.

Slide a lever's pivot, thread a rope around pulleys, or swap gears, and then guess whether the piano will rise. The hand pulls, the page explains what happened, and two rectangles of force times distance show what the trade was. The last figure chains the same three machines together, adds friction, and shows which stage wastes the most. It also has five jobs, in which a pull can be too long. Everything that can be dragged has a slider or a menu too.

    stet run --watch     # serves the page, and prints its address
    stet test            # runs the tests, some of which need Chromium
    stet test --scripts  # also flicks and pinches the built page, in Chromium
    stet prove           # proves the claims
    stet release         # writes the site to site/dist

It's written in Stet, whose pages are experimental, and it has only been tried in Chromium, with emulated touch and not on a real phone. It has no server.

## How the page models things

The brief leaves these open, so they were decided here.

- **A tie doesn't lift.** A force that exactly equals the weight only balances it.
- **The hand eases off.** Its full strength decides whether the piano rises. After that it pulls just hard enough to keep a steady speed, so no work goes into speeding the piano up. The machines weigh nothing. The cuff shows the grip's strength while the piano is on the floor, and the steady force while it's off it.
- **Friction adds a percentage to a stage's load** for each mesh, wheel or pivot, as in a rigger's rule of thumb. Four wheels at 5% add 20%. Only the chain has friction, or a choice of grip.
- **A piano that doesn't move takes no work.** The rectangles' outlines, and the chain's diagram and table, show what a full lift would take. Until a guess lifts the piano all the way, the chain says what a full lift would lose, in the same words whether or not it will rise. Dragging the hand back rewinds the pull and its account.
- **On a narrow screen,** the chain's forces and distances are written beneath its picture, where they can be read.
- **Each try leaves a dot** on its figure's chart, or an arrow if its force is past the end of the axis.
- **Changing a machine** puts the piano down and asks for a new guess, in its own figure and in the chain. Swapping two spare gears changes no machine.
- **A finger or a pen threads a wheel by a tap,** once it's lifted. A swipe from a wheel scrolls the page and changes nothing. The knot, the pivot, the gears and the hand are for dragging, so a swipe from those doesn't scroll. A mouse threads a wheel as it's pressed.
- **A finger sets a slider by a tap or a sideways drag.** A swipe that sets off more up or down than sideways scrolls the page, and changes nothing. Once a drag has begun it may wander off the slider. This relies on the style `::-webkit-slider-container`, so in a browser without that, such as Firefox, a swipe may still move a slider.
- **A finger that lands on a coasting page only stops it,** or scrolls it again, wherever it lands. A touch counts as a tap just when the browser sends a click for it, as it does for a button. So there's a limit: if the browser takes the touch for a tap, as it may when the page has all but stopped, then a wheel, a gear or a slider takes it as one too. And where a long press on a button does nothing, it does nothing on those either.
- **A finger has begun to drag once it's 8 pixels from where it landed.** On a slider, it also has to have moved further than the browser allows for a tap. Until it has dragged or tapped, it holds nothing, so a pull plays on and a picked gear stays picked.
- **A second finger makes a pinch,** if it lands anywhere on the page before the first has begun to drag. The page zooms, and nothing changes. A drag that has begun ignores it.
- **The pull's slider may read 0% while the piano is just off the floor,** since the hand can be dragged by less than a percent. The account still has that work, and its shares.
- **Where gears overlap, she gets the one that's drawn in front,** which the mouse outlines. That goes for a click, a tap, the start of a drag and a drop. A gear's count is part of it, and the gaps between its teeth aren't. Where no gear is drawn, a near miss takes the smallest that's close.
- **Rounding.** A force or a distance that's been rounded starts with "≈". A distance under 1 m has four significant digits, and a longer one is to the millimetre, with no zeros at the end. A force is never rounded onto the limit that it's compared with, so 1,799.997 N at the piano is "≈1,799.99 N". Work is always to a tenth of a joule. Beside its force and distance, it starts with "≈" just when it was rounded, but the account, the diagram and the sentences about losses have plain tenths. The blame goes by the exact losses, and the page says so if rounding makes another look as big.
- **The chain's record,** at the foot of the page, is the shortest pull with the weakest grip that has lifted the piano. A pull that only ties a record doesn't take it, and nor does one in a job.
- **A record is set at the guess,** and stands if she changes the machine during the pull.
- **A printed loss may tick down by 0.1 J during a lift,** since the sum matters more. Each loss is the difference of two rounded amounts, so that the account adds up.
- **Each step through a gear menu is a swap.** So the arrow keys in a closed menu swap each gear that they pass, which can change another mount.
- **"Start over" asks first once she has made any guess,** even if its machine has changed since, or has called a job impossible. The focus starts on declining, and Escape declines too.
- **A reload starts over.** The page saves nothing.

## Shares

The chain's account and its diagram give each of their five amounts a share of the work put in, beside its joules, in free play and in every job.

- **A share is a whole percentage,** with no "≈", and the work put in is 100%. It comes from the exact work, so it holds still all through a pull, even one that stops short. A tiny loss can be 0%.
- **The diagram always has its shares,** even before the guess. The account has the same ones while the piano is off the floor, and none while it's on it.
- **The shares add up to 100%,** since the work put in always equals the work delivered plus the losses shown. Each is the nearest percentage, with a half going up, unless those would make 99% or 101%, as they would for a third of the settings. Then one share is rounded the other way. It's the loss that this leaves nearest to its exact share, so that the delivered share still agrees with the efficiency. A loss is passed over if it would part from an equal amount, or end up out of order with another, and if that leaves no loss, the delivered share moves.
- **A sentence beneath the diagram names a share that isn't the nearest percentage,** and says that it was rounded up, or down, so that the shares add up to 100%. There's none when they're all the nearest. An exact half that went down gets the sentence too. It shows before the guess, in free play and in every job.
- **At 375 pixels wide,** the diagram's labels are in type of at least 12 pixels, and none overlaps another or is cut off.

## The jobs

The chain opens in free play, and has five jobs beside it.

| Job | Piano | Height | Grip | Longest pull | Friction per mesh, wheel, pivot |
|-|-|-|-|-|-|
| Onto the trolley | 2,400 N | 0.15 m | Whole hand | 1.8 m | None |
| The concert grand | 4,800 N | 0.1 m | Two fingers | 16 m | 5%, 5%, 5% |
| Rusty wheels | 1,800 N | 0.2 m | Two fingers | 11 m | 2%, 20%, 2% |
| Up the step | 3,000 N | 0.2 m | Two fingers | 11.5 m | None |
| Showing off | 2,000 N | 0.12 m | One finger | 40 m | 8%, 5%, 4% |

- **A job uses her machines as they stand.** Its grip and friction are locked, and hers come back in free play. Switching puts the chain's piano down and asks for a new guess, and touches no other figure. A "full lift" is to the job's height.
- **It stays, gets there or stops short.** It gets there if it rises and a full lift needs the longest pull or less. The job is then done, as of the guess, even a wrong one. If it needs more, it rises until she has pulled exactly the longest pull, which is the slider's end. The account has the work really done, and a full lift's losses keep their "would". Until she guesses, the table hides distances as well as forces.
- **In a job, a height or the hand's distance is never rounded onto its limit,** in the text, the picture or the table.
- **After a failure, the advice is to raise or lower the ratio.** But if a full lift takes at least her strength times the longest pull, no ratio alone will do, and it suggests fewer wheels if they rub. That's so for every guess in "Up the step", and she's meant to work the answer out from it.
- **The box** is as wide as her strength and as tall as the longest pull. After the guess, the hand's rectangle for a full lift is drawn over it. The chart is twice the box each way, and a rectangle that runs off it is cut off, and marked so. The heat is a striped strip down the rectangle's right side, or along its top if that side is cut off.
- **Efficiency** is a full lift's exact work delivered over its exact work put in, to a tenth of a percent, with "≈" if it's rounded. It follows any guess in the chain, in free play too.
- **"No machine can do this"** can be pressed once in each job that isn't done, and then the answer takes the button's place. It counts in her score, and leaves the piano and her other guess alone.
- **The foot of the page** lists each job as open, as rightly called impossible, or as done, with the best efficiency that did it.

## The rules that it keeps

These are proved for every setting of the machines. The proofs cover the functions that work out the answers. **Passing her actions to those functions, playing a pull, and drawing and printing the answers are only tested.** Of the sentences, only the words that are quoted here, and the name of the most wasteful stage, are proved.

**The machines**

- **Ratios are exact.** The gears' is the product of the driven gears' whole tooth counts over that of the driving gears'. The lever's is one arm over the other, the pulleys' is the number of strands, and the chain's is the product of the three. Reducing a fraction keeps its value and leaves no common factor. A swap moves just two gears, and never loses or duplicates one. (`machines.stet`, `rig.stet`, `fraction.stet`)
- **Each figure uses its own machines,** and only the chain has friction, a choice of grip or a job. A job has the terms in the table above. Friction counts at two meshes, each wheel and one pivot. (`workshop.stet`, `rig.stet`)
- **Nothing is free.** Friction never adds to the force, and the hand's force times distance is never less than the piano's. (`rig.stet`, `work.stet`)

**The piano**

- **It's off the floor only after a guess, and only if the force that reaches it exceeds its weight.** That's just when the force that's needed is less than the hand's strength. (`workshop.stet`, `rig.stet`, `work.stet`)
- **When she has guessed and the force exceeds its weight, a pull raises it.** Its height is above zero from the pull's first step. At the end it's a full lift, or as much of one as a job's longest pull allows. The picture is given a height above zero too, but that it's drawn to scale is only tested. (`workshop.stet`, `geometry.stet`)
- **A shortfall gets the right cause.** The reason begins "A tie" just when the forces are equal. Any other shortfall's begins "Perfect machines would deliver" just when the same machines would lift without friction. (`rig.stet`, `verdict.stet`)
- **The explanation's first sentence rightly says "more than", "exactly" or "short of" its weight.** Only a lift outside a job is headed "It rises!", and no two outcomes share a headline. That the other headlines fit their outcomes is only tested. (`verdict.stet`)

**The work**

- **Work put in equals work delivered plus the losses,** at every height, in the tenths of a joule that are printed. Each loss is within a tenth of a joule of the exact one, and a full lift shows a loss in just the stages that have friction. At every stage, the exact work is the force times the distance, and the distance changes by that stage's ratio. (`work.stet`)
- **The shares add up to 100%.** Each is less than a point from its exact share of the work put in, so 1.94% can be shown as 1%. They're all the nearest percentages whenever those add up, and a stage without friction has 0%. The chain's account has shares just when the piano is off the floor, and they're those of a full lift. Which share is rounded the other way is only tested. (`shares.stet`)
- **A share is singled out just when one isn't the nearest percentage.** It's one that isn't, and it counts as rounded up just when it's above its exact share. That there's never a second, and the sentence's words, are only tested. (`shares.stet`)
- **The most wasteful stages are those with the largest exact loss.** If there's just one, the sentence about losses names it. It begins "With no friction" just when nothing is lost. Its wording for a lift that hasn't been made ends "would turn into heat" or "would reach the piano", but when that wording is used is only tested. (`work.stet`, `verdict.stet`)

**Rounding**

- **Rounding never makes or hides a tie of forces.** The rounded force at the piano is on the same side of the weight as the exact one, and its margin is zero only for a tie. The rounded steady force is below the hand's strength just when the piano rises. (`verdict.stet`, `amounts.stet`)
- **A rounded force is within a hundredth of a newton,** and counts as exact just when it is. The margin is within a hundredth too. Its "≈", and the force that friction is said to take, are only tested. (`verdict.stet`, `amounts.stet`)
- **Products multiply out.** For a full lift, the rounded force and distance of each pull multiply to within half a percent of its rounded work. That work is to the nearest tenth, and counts as exact just when it is. (`product.stet`)
- **The force on the hand's cuff fits the work.** While the piano is up, it's the work put in over the distance pulled, to within a hundredth of a newton. While the piano is down, it's the grip's strength. (`verdict.stet`)
- **A distance that's rounded against a limit is never rounded onto it or past it.** That each of a job's distances is rounded against the right limit is only tested. (`amounts.stet`)

**The jobs**

- **The hand never passes a job's longest pull,** and the piano never passes the job's height. A rising piano stops short just when a full lift needs a longer pull, and the hand then stops at exactly the longest. (`travel.stet`, `workshop.stet`)
- **A job is done just when she has guessed there about a chain that can lift its piano to its height within that pull.** The most efficient such chain is kept. Efficiency is a full lift's exact work delivered over its exact work put in. (`workshop.stet`, `work.stet`)
- **A job counts as impossible just when no setting of the machines does it,** and just then the answer begins "No machine can". (`workshop.stet`, `verdict.stet`)
- **A job's advice fits the result.** It's "The job is done." just for a chain that gets there. It begins "No ratio alone will do" if a full lift takes at least her strength times the longest pull, and no such chain gets there. Otherwise it begins "Lower the ratio" if the piano stopped short, and "Raise the ratio" if it stayed. (`verdict.stet`, `work.stet`)

**Her guesses and records**

- **A guess is recorded once, and marked rightly.** A change starts over just the figures whose pivot, rope, mounted gears, friction, grip or job it changes, and a guess or a pull touches no other figure. Calling a job impossible is recorded once, only in a job that isn't done, and changes nothing else. Adding up the score is only tested. (`workshop.stet`)
- **A figure's record is the best setting that she has guessed about there, outside any job, that can lift the piano.** The best has the weakest grip, and then the shortest pull. It counts whether or not its pull finished. (`workshop.stet`)
- **The page starts over only if she agrees, or if it finds that she hasn't guessed yet.** Finding whether she has guessed is only tested. This is the one proof about the page itself, and it trusts Stet's experimental model of a page. (`app.stet`)

### Where the proofs stop

- They take the grips' strengths from the code.
- They say what a function answers, if it does answer. Deciding the outcome, and working out the height, the hand's pull, the account and the shares, are also proved never to overflow or panic. Elsewhere, as when a force or a distance is rounded, an overflow or a value out of range is checked at run time.
- They take Stet's standard library as right, and assume that memory and time don't run out. `stet prove -v` lists what's assumed, and the helpers that a claim shares with the code.

### What's only tested

- **Against a plain model** (`model.tests`), which shares no arithmetic with the page: each grip's strength, and the headline, comparison, reason, blame, account, distances and a job's advice for generated rigs, in free play and in every job. Six long random sessions, three of them through the jobs, also read the answers, efficiency, cuffs, accounts, shares, rounding sentence, blame, table, score, records and list of jobs from the page after every step (`session.tests`).
- **For every setting of the wheels and the friction:** that no stage's printed loss is larger than that of one that's blamed, that the shares and the sentence about their rounding are the model's, and that exactly equal amounts have equal shares and a larger one never has a smaller share. Two amounts that are only printed alike can have different shares.
- **Over random tries:** that each has a mark on its chart, and nothing is drawn outside it.
- **From each of the nine sliders:** that a swipe or an interrupted touch changes nothing, and that a tap or a drag sets it as the mouse does.
- **In random winches:** that a click, a tap, a drag and a drop take the gear that's outlined, and that each gear is picked by its count.
- **On the built page** (the scripts in test/), from a hand, the pivot, the knot, a wheel, gears and sliders: that stopping a coasting page changes nothing, and that a pinch zooms and changes nothing. A drag of each kind ends the same with a second finger as without. No test uses a pen.
- **By reading printed numbers back:** their digits, a distance's rounding and "≈", and that the rows of generated chains' tables multiply out.
- **Against answers that were worked out by hand:**
  - Ties and near ties, of forces, of losses and of records, and the advice.
  - That the page draws the machines, the rectangles, a job's mark and box, and the diagram from the right amounts.
  - That a job's tallest and widest rectangles are cut off and marked, inside the chart.
  - That the diagram's labels fit without overlapping, from 320 to 1,280 pixels wide. Their size at 375 is judged by their height.
  - Dragging, tapping and swiping, interrupted gestures, the animation, and fitting and being readable on a phone.

## The code

It's all in site/src, apart from the scripts in test/.

| Job | Files |
|-|-|
| Rules | `fraction`, `machines`, `rig`, `job`, `travel`, `work`, `shares`, `workshop` |
| Words | `amounts`, `product`, `verdict` |
| Geometry | `geometry`, `tackle`, `winch`, `track` |
| State | `bench`, `finger` |
| Pictures | `scene`, `props`, `lever`, `pulleys`, `gears`, `chain`, `rectangles`, `box`, `waste` |
| The rest of the page | `app`, `lesson`, `jobs`, `question`, `slider`, `formula`, `account`, `ending` |

Of Stet's parts, it uses the look, icons, dialog, extra/data_table, and tabs for the jobs. It leaves extra/sortable, which moves a row within a list, since gears trade places inside a drawing. The figures aren't tabs, since they're meant to be read in order down the page. It leaves extra/gestures and extra/zoomable, which take every touch away from the browser, since here the page itself has to scroll and zoom. It leaves widgets/range_slider, which has two thumbs. It leaves tooltips, since the hints are written on the page.
