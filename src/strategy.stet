// Chooses which search does a job. Every command's search goes through here.
//
// Searching by shapes is much faster in a cramped yard, but charting the shapes takes longer than a
// small job does. So a Sweep goes first, as far as the allowance that the atlas gives it. In a yard
// where shapes don't pay, that allowance has no end.
import ./search { Outgrown, OverLimit }

pub type Method = sweep | shapes

// The job is told how to search, and the most arrangements that it may reach. Both methods have to
// give the same result, even after an attempt that failed.
pub fn run<R: Owned, E>(
  allowance: Int,
  limit: Int,
  job: fn(Method, Int) -> R fails OverLimit | Outgrown | E,
) -> R {
  if allowance < limit {
    by_sweep(allowance, job) catch OverLimit {} {
      // Only a Sweep can keep a frontier of any size in order.
      job(:shapes, limit) catch Outgrown {} { by_sweep(limit, job) }
    }
  } else {
    by_sweep(limit, job)
  }
}

fn by_sweep<R: Owned, E>(most: Int, job: fn(Method, Int) -> R fails OverLimit | Outgrown | E) -> R {
  job(:sweep, most) catch Outgrown {} { panic("a Sweep has no tags to outgrow") }
}
