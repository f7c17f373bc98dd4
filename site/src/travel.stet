// How high the piano is at each point of a pull.
import ./fraction { Fraction }
import ./rig { Rig, from_millimetres }

// A pull has this many steps, since a whole turn of a crank can be less than a hundredth of it.
pub const whole_pull = 200_000
pub type Progress = Int where 0 <= it <= whole_pull

// An exact height in metres, of up to 20 cm. With larger terms, its work could overflow.
pub type Height = Fraction where it.top <= 100_000_000 and 5 * it.top <= it.bottom <= 500_000_000

pub fn full_height(rig: Rig) -> Height { from_millimetres(rig.lift()) }

pub fn height_at(rig: Rig, progress: Progress) -> Height {
  // The piano is off the floor from the first step, and never above a full lift.
  claim (result.top > 0) == (progress > 0)
  claim 1000 * result.top <= rig.lift() * result.bottom
  claim if progress == whole_pull {
    (1000 * result.top == rig.lift() * result.bottom) == not rig.stops_short()
  }

  // The hand never passes the longest pull, and a pull that stops short ends exactly there.
  claim if rig.job is some(job) and rig.lifts() {
    excess =
      1000 * result.top * rig.ratio().top - job.longest_pull * result.bottom * rig.ratio().bottom
    excess <= 0 and (if rig.stops_short() and progress == whole_pull { excess == 0 })
  }

  claim never panics

  prove 1 <= rig.ratio().top <= 499_200 and rig.ratio().bottom <= 44_800

  // A pull that runs out is measured at the hand, so that it ends at exactly the longest pull.
  if rig.job is some(job) and rig.stops_short() {
    millimetres = (job.longest_pull * progress).ceil_div(whole_pull)
    prove millimetres <= job.longest_pull <= 40_000
    prove millimetres * rig.ratio().bottom <= job.longest_pull * rig.ratio().bottom
    return Fraction { top: millimetres * rig.ratio().bottom, bottom: 1000 * rig.ratio().top }
  }

  full_height(rig).times(Fraction { top: progress, bottom: whole_pull })
}
