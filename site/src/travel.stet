// How high the piano is at each point of a pull.
import ./fraction { Fraction }
import ./rig { Rig, from_millimetres }

// A pull has this many steps, since a whole turn of a crank can be less than a hundredth of it.
pub const whole_pull = 200_000
pub type Progress = Int where 0 <= it <= whole_pull

// An exact height in metres, of up to 20 cm. With a larger bottom, its work could overflow.
pub type Height = Fraction where it.top <= it.bottom / 5 and it.bottom <= 500_000_000

pub fn full_height(rig: Rig) -> Height { from_millimetres(rig.lift()) }

pub fn height_at(rig: Rig, progress: Progress) -> Height {
  // A pull that runs out is measured at the hand, so that it ends at exactly the longest pull.
  if rig.job is some(job) and rig.stops_short() {
    millimetres = (job.longest_pull * progress).ceil_div(whole_pull)
    return Fraction { top: millimetres * rig.ratio().bottom, bottom: 1000 * rig.ratio().top }
  }

  full_height(rig).times(Fraction { top: progress, bottom: whole_pull })
}
