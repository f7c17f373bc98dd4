// Choosing one of the chain's jobs, what it asks of her, and calling it impossible.
import widgets/tabs
import ./amounts { metres, with_units_attached }
import ./bench
import ./job { Job }
import ./machines { Machine }
import ./question { Mark }
import ./records { best_chain }
import ./rig { Friction, from_millimetres }
import ./setup { Setup }
import ./verdict

const choices: List<Job?> = [none] + Job.all.map(job => some(job))

pub view Chooser(children: view()) {
  <div class="chooser">
    <tabs.Tabs
      id="jobs"
      aria-label="Free play, or a job"
      items={choices}
      selected={bench.setup.job}
      on.select={bench.refit(Setup { ..bench.setup, job: value })}
    >
      view label(choice) { {choice?.title else "Free play"} }
    </tabs.Tabs>
    <tabs.Panel id="jobs">children()</tabs.Panel>
  </div>
}

pub view Terms(job: Job) {
  <dl class="terms">
    <div><dt>"Piano"</dt><dd class="of-piano">"{job.weight.with_commas()} N"</dd></div>
    <div><dt>"Height"</dt><dd class="of-piano">{metres(from_millimetres(job.lift))}</dd></div>
    <div><dt>"Grip"</dt><dd class="of-hand">{job.grip.title}</dd></div>
    <div>
      <dt>"Longest pull"</dt><dd class="of-hand">{metres(from_millimetres(job.longest_pull))}</dd>
    </div>
    <div>
      <dt>"Friction per mesh, wheel, pivot"</dt><dd class="of-heat">{listed(job.friction())}</dd>
    </div>
  </dl>
}

fn listed(friction: Friction) -> Text {
  if friction == (Friction {}) { return "None" }
  Machine.all.map(machine => "{friction.of(machine)}%").join(", ")
}

pub view Doubt(job: Job) {
  live has_called = bench.shop.called_impossible.has(job)

  // The tabindex keeps the focus here when the button that had it goes away.
  <div class="doubt" tabindex="-1">
    <h3>"One job can’t be done. Is it this one?"</h3>
    <div>
      if not @has_called {
        if best_chain(bench.shop.attempts, job) is none {
          <button on.click={bench.call_impossible()}>"No machine can do this"</button>
        } else {
          <p>"It can’t be, since you’ve done it."</p>
        }
      }
      <p role="status">
        if @has_called {
          <Mark is_right={job.is_impossible()}/>
          " {with_units_attached(verdict.possibility(job))}"
        }
      </p>
    </div>
  </div>
}
