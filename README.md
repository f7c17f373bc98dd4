# Trading Force for Distance

This is a web page for a student who's meeting simple machines. It gives her a piano that weighs 1,800 N, a hand that can pull with 300 N, and 20 cm to lift it.

She slides a lever's pivot, threads a rope around pulleys or swaps gears, and then guesses whether the piano will rise. The hand pulls, the page explains what happened, and two rectangles of force times distance show that an easier pull is a longer one. The last figure chains her three machines together, adds friction, and shows which stage wastes the most. It also has five jobs, in which a pull can be too long.

## Running it

The page is written in Stet, and has no server of its own. Run this at the top of the project, and open http://127.0.0.1:8080.

    stet run --watch

Scroll to "The lever", and drag the pivot toward the piano until your side of the beam is 3.7 m long. Press "It will rise". The piano goes up, and the page says:

> **It rises!** You guessed right
>
> Your 300 N reaches the piano as 2,220 N, which is 420 N more than its weight. Once it’s moving you ease off to ≈243.24 N, but you pull 1.48 m to lift it 0.2 m. **Move the pivot to guess again.**

When the pull ends, the account beneath that reads "360 J put in = 360 J delivered + 0 J lost to friction".

These commands check the page and build it.

    stet test            # runs the tests, some of which need Chromium
    stet test --scripts  # also flicks and pinches the built page, in Chromium
    stet prove           # proves the claims
    stet release         # writes the site to site/dist

## What's proved, and what's only tested

The functions that work out the answers are proved for every setting of the machines. The ratios are exact, the piano rises only when the force that reaches it exceeds its weight, and the work put in equals the work delivered plus the losses. The jobs' results, her records, the shares and the rounding have proofs too.

Passing her actions to those functions, playing a pull, and drawing and printing the answers are only tested. Of the page's sentences, only the words that a proved rule quotes, and the name of the most wasteful stage, are proved. Stet's pages are experimental, and this one has only been tried in Chromium, with emulated touch and not on a real phone.

## The rules

Each subject gives its proved rules first, with the files that prove them.

### The machines

These rules are proved, in `machines`, `rig`, `fraction`, `setup` and `work`.

- **Ratios are exact.** The gears' ratio is the product of the driven gears' whole tooth counts over that of the driving gears'. The lever's is one arm over the other, the pulleys' is the number of strands, and the chain's is the product of the three. Reducing a fraction keeps its value and leaves no common factor.
- **A swap moves just two gears,** and never loses or duplicates one.
- **Each figure uses its own machines.** Only the chain has friction, a choice of grip or a job.
- **Friction adds a percentage to a stage's load** at each of two meshes, each wheel and one pivot, as in a rigger's rule of thumb. Four wheels at 5% add 20%.
- **Nothing is free.** Friction never adds to the force, and the hand's force times distance is never less than the piano's.

The page takes the machines to weigh nothing.

### Lifting the piano

These rules are proved, in `workshop`, `rig`, `work`, `geometry` and `verdict`.

- **The piano is off the floor only after a guess, and only if the force that reaches it exceeds its weight.** That's just when the force that's needed is less than the hand's strength, so a tie only balances it.
- **Once she has guessed, a pull with that much force raises it.** Its height is above zero from the pull's first step, and so is the height that the picture is given. The pull ends in a full lift, or in as much of one as a job allows.
- **The hand eases off.** While the piano is on the floor, the cuff has the grip's strength. While it's up, the hand pulls just hard enough to keep a steady speed, so no work goes into speeding the piano up. The cuff then has the work put in over the distance pulled, to within a hundredth of a newton.
- **The explanation's first sentence rightly says "more than", "exactly" or "short of" its weight.** Only a lift outside a job is headed "It rises!", and no two outcomes share a headline.
- **A shortfall gets the right cause.** The reason begins "A tie" just when the forces are equal. Any other shortfall's begins "Perfect machines would deliver" just when the same machines would lift without friction.

These are only tested.

- The other headlines fit their outcomes, and the piano's height is drawn to scale.
- Dragging the hand back rewinds the pull and its account.
- The pull's slider may read 0% while the piano is just off the floor, since the hand can be dragged by less than a percent. The account still has that work, and its shares.

### Work and losses

These rules are proved, in `work`, `books` and `verdict`.

- **Work put in equals work delivered plus the losses,** at every height, in the tenths of a joule that are printed. At every stage, the exact work is the force times the distance, so a piano that doesn't move takes no work. The distance changes by that stage's ratio.
- **Each loss is within a tenth of a joule of the exact one,** and a full lift shows a loss in just the stages that have friction.
- **The most wasteful stages are those with the largest exact loss.** If there's just one, the sentence about losses names it. That sentence begins "With no friction" just when nothing is lost. Its wording for a lift that hasn't been made ends "would turn into heat" or "would reach the piano".
- **Efficiency is a full lift's exact work delivered over its exact work put in.**

These are only tested.

- The rectangles' outlines, and the chain's diagram and table, show what a full lift would take. The account has the work that's really been done.
- Until a guess lifts the piano all the way, the chain says what a full lift "would" lose, in the same words whether or not it will rise. It keeps those words after a pull that stops short.
- A printed loss may tick down by 0.1 J during a lift. It's the difference of two rounded amounts, since the sum matters more.
- No stage's printed loss is larger than that of one that's blamed, and the page says so if rounding makes another look as big.
- The efficiency follows any guess in the chain, in free play too.

### Shares

The chain's account and its diagram give each of their five amounts a share of the work put in, beside its joules, in free play and in every job. A share is a whole percentage, with no "≈", and the work put in is 100%.

These rules are proved, in `shares`.

- **The shares add up to 100%.** Each is the nearest percentage, with a half going up, whenever those add up. Otherwise each is still less than a point from its exact value. So 1.94% can be shown as 1%, and a tiny loss as 0%. A stage without friction always has 0%.
- **The account has shares just when the piano is off the floor.** They come from the exact work of a full lift, so they hold still all through a pull, even one that stops short.
- **A share is singled out just when one isn't the nearest percentage.** It's one that isn't, and it counts as rounded up just when it's above its exact value. So an exact half that went down is singled out too.

These are only tested.

- For a third of the settings the nearest percentages would make 99% or 101%, and then just one share is rounded the other way. It's the loss that this leaves nearest to its exact value, so that the delivered share still agrees with the efficiency. A loss is passed over if it would part from an equal amount, or end up out of order with another. If that leaves no loss, the delivered share moves.
- Exactly equal amounts have equal shares, and a larger amount never has a smaller share. Two amounts that are only printed alike can have different shares.
- The diagram always has its shares, even before the guess. If one is singled out, a sentence beneath the diagram names it, and says that it was rounded up, or down, so that the shares add up to 100%. Otherwise there's no sentence.

### Rounding

These rules are proved, in `amounts`, `verdict` and `product`.

- **A rounded force is within a hundredth of a newton,** and counts as exact just when it is. Its margin over or under the weight is within a hundredth too.
- **Rounding never makes or hides a tie of forces.** A force is never rounded onto or past the limit that it's compared with. So 1,799.997 N at the piano becomes 1,799.99 N, and its margin is zero only for a tie. The rounded steady force is below the hand's strength just when the piano rises.
- **A distance that's rounded against a limit is never rounded onto it or past it.**
- **Products multiply out.** For a full lift, the rounded force and distance of each pull multiply to within half a percent of its rounded work. That work is to the nearest tenth of a joule, and counts as exact just when it is.

These are only tested.

- A force, a distance or an efficiency starts with "≈" just when it was rounded. So does work that's beside its force and distance, but the account, the diagram and the sentences about losses have plain tenths of a joule.
- A distance under 1 m has four significant digits, and a longer one is to the millimetre, with no zeros at the end. An efficiency is to a tenth of a percent.
- In a job, each height and each distance of the hand is rounded against the job's own limit, in the text, the picture and the table.
- The force that friction is said to take is the difference of the two rounded forces.

### The jobs

The chain opens in free play, and has five jobs beside it. In a job, a full lift is to the job's height.

| Job | Piano | Height | Grip | Longest pull | Friction per mesh, wheel, pivot |
|-|-|-|-|-|-|
| Onto the trolley | 2,400 N | 0.15 m | Whole hand | 1.8 m | None |
| The concert grand | 4,800 N | 0.1 m | Two fingers | 16 m | 5%, 5%, 5% |
| Rusty wheels | 1,800 N | 0.2 m | Two fingers | 11 m | 2%, 20%, 2% |
| Up the step | 3,000 N | 0.2 m | Two fingers | 11.5 m | None |
| Showing off | 2,000 N | 0.12 m | One finger | 40 m | 8%, 5%, 4% |

These rules are proved, in `setup`, `setup_spec`, `travel`, `workshop`, `records`, `verdict` and `work`.

- **A job uses her machines as they stand,** with the terms in this table.
- **The piano stays, gets there or stops short.** A rising piano stops short just when a full lift needs more than the longest pull, and the hand then stops at exactly the longest. The hand never passes that, and the piano never passes the job's height.
- **A job is done just when she has guessed there about a chain that gets there.** It's done as of the guess, even a wrong one, and the most efficient such chain is kept.
- **The advice fits the result.** It's "The job is done." just for a chain that gets there. If a full lift takes at least her strength times the longest pull, the chain can't get there, and the advice begins "No ratio alone will do". Otherwise it begins "Lower the ratio" if the piano stopped short, and "Raise the ratio" if it stayed.
- **She can call a job impossible once, if it isn't done.** That leaves the piano, her other guess and everything else alone. A job counts as impossible just when no setting of the machines does it, and just then the answer begins "No machine can".

These are only tested.

- A job locks the grip and the friction, and hers come back in free play.
- The pull's slider ends where the hand stops. Until she guesses, the table hides a job's distances as well as its forces.
- When no ratio alone will do, the advice suggests fewer wheels if they rub. No ratio will do for any guess in "Up the step", and she's meant to work the answer out from that.
- She calls a job impossible by pressing "No machine can do this". The answer takes the button's place, and the call counts in her score.
- The job's box is as wide as her strength and as tall as the longest pull. After the guess, the hand's rectangle for a full lift is drawn over it. The chart is twice the box each way, and a rectangle that runs off it is cut off, and marked so. The heat is a striped strip down the rectangle's right side, or along its top if that side is cut off.

### Her guesses and records

These rules are proved, in `workshop`, `attempt`, `records` and `app`.

- **A guess is recorded once, and marked rightly.** A guess or a pull touches no other figure.
- **A change puts the piano down and asks for a new guess** in just the figures whose pivot, rope, mounted gears, friction, grip or job it changes. So changing a machine does that in its own figure and in the chain, switching jobs does it in the chain alone, and swapping two spare gears does it nowhere.
- **A figure's record is the best setting that she has guessed about there, outside any job, that can lift the piano.** The best has the weakest grip, and then the shortest pull. It's set at the guess, so it stands even if she changes the machine during the pull.
- **"Start over" acts only if she agrees, or if the page finds that she hasn't guessed yet.** This is the one proof about the page itself, and it trusts Stet's experimental model of a page.

These are only tested.

- The score adds up her guesses, and a pull that only ties a record doesn't take it.
- Each try leaves a dot on its figure's chart, or an arrow if its force is past the end of the axis. Nothing is drawn outside the chart.
- The foot of the page has her records. It lists each job as open, as rightly called impossible, or as done, with the best efficiency that did it.
- "Start over" asks first once she has made any guess, even if its machine has changed since, or has called a job impossible. The focus starts on declining, and Escape declines too.

The page saves nothing, so a reload starts over.

### The mouse, the keys and touch

These rules are only tested. They treat a pen as a finger, but no test uses a pen.

- **Everything that can be dragged has a slider or a menu too.** Each step through a gear menu is a swap. So the arrow keys in a closed menu swap each gear that they pass, which can change another mount.
- **Where gears overlap, she gets the one that's drawn in front,** which the mouse outlines. That goes for a click, a tap, the start of a drag and a drop. A gear's count is part of it, and the gaps between its teeth aren't. Where no gear is drawn, a near miss takes the smallest that's close.
- **A mouse threads a wheel as it's pressed, and a finger by a tap,** once it's lifted. A swipe from a wheel scrolls the page and changes nothing. The knot, the pivot, the gears and the hand are for dragging, so a swipe from those doesn't scroll.
- **A finger has begun to drag once it's 8 pixels from where it landed.** On a slider, it also has to have moved further than the browser allows for a tap. Until it has dragged or tapped, it holds nothing, so a pull plays on, a picked gear stays picked, and an interruption changes nothing.
- **A finger sets a slider by a tap or a sideways drag,** just as the mouse would. Once a drag has begun it may wander off the slider. A swipe that sets off more up or down than sideways scrolls the page, and changes nothing. This relies on the style `::-webkit-slider-container`, so in a browser without that, such as Firefox, a swipe may still move a slider.
- **A finger that lands on a coasting page only stops it,** or scrolls it again, wherever it lands. A touch counts as a tap just when the browser sends a click for it, as it does for a button. So if the browser takes the touch for a tap, as it may when the page has all but stopped, then a wheel, a gear or a slider takes it as one too. And where a long press on a button does nothing, it does nothing on those either.
- **A second finger makes a pinch,** if it lands anywhere on the page before the first has begun to drag. The page zooms, and nothing changes. A drag that has begun ignores it.

### Narrow screens

These rules are only tested.

- The page fits a phone. On a narrow screen, the chain's forces and distances are written beneath its picture, where they can be read.
- From 320 to 1,280 pixels wide, none of the diagram's labels overlaps another or is cut off. At 375 they're in type of at least 12 pixels, which the tests judge by their height.

## How it's checked

The proofs take the grips' strengths from the code, take Stet's standard library as right, and assume that memory and time don't run out. They say what a function answers, if it does answer. Deciding the outcome, and working out the height, the hand's pull, the account and the shares, are also proved never to overflow or panic. Elsewhere, as when a force or a distance is rounded, an overflow or a value out of range is checked at run time. `stet prove -v` lists what's assumed, and the helpers that a claim shares with the code.

The tests are of four kinds.

- Some compare the page with a plain model, `model.tests`, which shares no arithmetic with it. They try generated rigs, the shares of every setting of the wheels and the friction, and six long random sessions that read the whole page after every step.
- Some compare the page's words and drawings with answers that were worked out by hand, which include ties and near ties. Others read the printed numbers back.
- Some click, tap, drag and swipe, on each of the nine sliders and in random winches.
- The scripts in test/ stop a coasting page, pinch it, and add a second finger to each kind of drag.

The spec functions, the table of jobs in `setup_spec` and the model all repeat the code on purpose. Keep each of them independent of the code that it checks.

## The code

It's all in site/src, apart from the scripts in test/. The steps that the page tests share are in `helpers.tests`.

| Job | Files |
|-|-|
| The rules of a lift | `fraction`, `machines`, `rig`, `job`, `travel`, `work`, `books`, `shares` |
| What she has set and guessed | `setup`, `setup_spec`, `attempt`, `workshop`, `records` |
| Words | `amounts`, `product`, `verdict` |
| Geometry | `geometry`, `tackle`, `winch`, `track` |
| The page's state | `bench` |
| The mouse and touch | `pointer`, `gesture`, `aim`, `slider` |
| Pictures | `scene`, `props`, `lever`, `pulleys`, `gears`, `chain`, `chart`, `rectangles`, `box`, `waste` |
| The rest of the page | `app`, `lesson`, `jobs`, `question`, `formula`, `account`, `ending` |

Of Stet's parts, it uses the look, icons, dialog, extra/data_table, and tabs for the jobs. It leaves extra/sortable, which moves a row within a list, since gears trade places inside a drawing. The figures aren't tabs, since they're meant to be read in order down the page. It leaves extra/gestures and extra/zoomable, which take every touch away from the browser, since here the page itself has to scroll and zoom. It leaves widgets/range_slider, which has two thumbs. It leaves tooltips, since the hints are written on the page.
