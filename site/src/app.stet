// The page, from top to bottom.
import widgets/dialog
import ./bench
import ./chain
import ./ending { Ending }
import ./gears
import ./geometry { point, resting_ring_y }
import ./jobs
import ./lesson { Heading, Lesson }
import ./lever
import ./pulleys
import ./question { Question }
import ./scene { Scene }

// Once she has made a guess, nothing on the page starts over unless she agrees.
claim before bench.start_over() {
  bench.has_guessed returned false or dialog.confirm returned true
}

view Page() {
  <main>
    <Opening/>
    <LeverLesson/>
    <PulleyLesson/>
    <GearLesson/>
    <ChainLesson/>
    <Ending/>
    <dialog.ConfirmDialog/>
  </main>
}

view Opening() {
  <section id="bare" class="opening">
    <div>
      <h1 id="title" tabindex="-1">"Trading Force for Distance"</h1>
      <p class="lead">
        "Here is a "
        <b class="of-piano">"piano"</b>
        " that weighs 1,800 newtons, about as much as three people, and one "
        <b class="of-hand">"hand"</b>
        " that can pull with 300. Your job is to get it 20 centimetres off the floor."
      </p>
    </div>
    <div class="picture">
      <Scene
        figure={:bare}
        label="A hand holds a rope that's tied straight to a piano."
        hand={point(190.0, 208.0)}
        ring={point(190.0, resting_ring_y)}
        width={360.0}
        top={146.0}
      >
        <path class="rope" d="M 190 178 V {resting_ring_y}"/>
      </Scene>
    </div>
    <div class="asking"><Question figure={:bare}/></div>
  </section>
}

view LeverLesson() {
  <Lesson figure={:lever} title="The lever">
    view introduction() {
      "A lever multiplies your force by a "
      <i>"ratio"</i>
      ": the length of your side over the length of the piano’s. "
      <b>"Drag the pivot"</b> " along the beam, and then guess what your pull will do."
    }
    view picture() { <lever.Picture/> }
    view controls() { <lever.Control/> <lever.Sum/> }
  </Lesson>
}

view PulleyLesson() {
  <Lesson figure={:pulleys} title="The pulleys">
    view introduction() {
      "Every strand of a rope pulls as hard as you do, but you have to shorten every one of them. "
      <b>"Drag the orange knot"</b>
      " from wheel to wheel, or tap the last wheel that you want to use."
    }
    view picture() { <pulleys.Picture/> }
    view controls() { <pulleys.Control/> <pulleys.Sum/> }
  </Lesson>
}

view GearLesson() {
  <Lesson figure={:gears} title="The gears">
    view introduction() {
      "When 10 teeth drive 30, three turns become one, with three times the twist. This crank is as long as the drum’s radius, so only the teeth count. "
      <b>"Drag one gear onto another"</b> " to swap them, or tap them both."
    }
    view picture() { <gears.Picture/> }
    view controls() { <gears.Control/> <gears.Sum/> }
  </Lesson>
}

view ChainLesson() {
  <section id="chain" class="lesson">
    <Heading figure={:chain} title="All together">
      "Chain your machines and their ratios multiply. " <b>"Can one finger lift the piano?"</b>
      " This time the parts rub: each mesh, wheel and pivot adds a percentage to its stage’s load, and the extra work turns into "
      <b class="of-heat">"heat"</b>
      ". Then take on the five jobs, where a pull can be too long. One of them can’t be done."
    </Heading>
    <jobs.Chooser><chain.Sheet/></jobs.Chooser>
  </section>
}
