// The page, from top to bottom.
import ./geometry { point, resting_ring_y }
import ./question { Question }
import ./scene { Scene }

view Page() {
  <main>
    <Opening/>
  </main>
}

view Opening() {
  <section id="bare" class="opening">
    <div>
      <h1>"Trading Force for Distance"</h1>
      <p class="lead">
        "Here is a "
        <b class="of-piano">"piano"</b>
        " that weighs 1,800 newtons, about as much as three people, and one "
        <b class="of-hand">"hand"</b>
        " that can pull with 300. Your job is to get it 20 centimetres off the floor."
      </p>
    </div>
    <div class="picture">
      <Scene
        figure={:bare}
        label="A hand holds a rope that's tied straight to a piano."
        hand={point(190.0, 208.0)}
        ring={point(190.0, resting_ring_y)}
        width={360.0}
        top={146.0}
      >
        <path class="rope" d="M 190 178 V {resting_ring_y}"/>
      </Scene>
    </div>
    <div class="asking"><Question figure={:bare}/></div>
  </section>
}
