// Choosing one of the chain's jobs, and what it asks of her.
import widgets/tabs
import ./amounts { metres }
import ./bench
import ./job { Job }
import ./machines { Machine }
import ./rig { Friction, from_millimetres }
import ./workshop { Setup }

const choices: List<Job?> = [none] + Job.all.map(job => some(job))

pub view Chooser(children: view()) {
  <div class="chooser">
    <tabs.Tabs
      id="jobs"
      aria-label="Free play, or a job"
      items={choices}
      selected={bench.setup.job}
      on.select={bench.refit(Setup { ..bench.setup, job: value })}
    >
      view label(choice) { {choice?.title else "Free play"} }
    </tabs.Tabs>
    <tabs.Panel id="jobs">children()</tabs.Panel>
  </div>
}

pub view Terms(job: Job) {
  <dl class="terms">
    <div><dt>"Piano"</dt><dd class="of-piano">"{job.weight.with_commas()} N"</dd></div>
    <div><dt>"Height"</dt><dd class="of-piano">{metres(from_millimetres(job.lift))}</dd></div>
    <div><dt>"Grip"</dt><dd class="of-hand">{job.grip.title}</dd></div>
    <div>
      <dt>"Longest pull"</dt><dd class="of-hand">{metres(from_millimetres(job.longest_pull))}</dd>
    </div>
    <div>
      <dt>"Friction per mesh, wheel, pivot"</dt><dd class="of-heat">{listed(job.friction())}</dd>
    </div>
  </dl>
}

fn listed(friction: Friction) -> Text {
  if friction == (Friction {}) { return "None" }
  Machine.all.map(machine => "{friction.of(machine)}%").join(", ")
}
