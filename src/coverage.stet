// The coverage factor k, which expands an uncertainty to take in about 95% of the outcomes. It's
// larger where the uncertainty rests on the scatter of only a few values.

// The part of a result's variance that comes from the s of a series with this many values.
pub data Scatter { portion: F64, count: Size }

// Degrees of freedom this close to a column have reached it.
const tolerance = 1e-9

pub fn factor(scatters: [Scatter]) -> F64 {
  claim 2.0 <= result <= 13.97

  // This is the Welch-Satterthwaite formula. With no scatter, it's infinite.
  freedom = 1.0 / scatters.sum(scatter => scatter.portion.powi(2) / F64(scatter.count - 1))
  for_freedom(freedom)
}

// Each is a number of degrees of freedom, and the factor from there on.
const columns: [(F64, F64)] = [
  (1.0, 13.97),
  (2.0, 4.53),
  (3.0, 3.31),
  (4.0, 2.87),
  (5.0, 2.65),
  (6.0, 2.52),
  (7.0, 2.43),
  (8.0, 2.37),
  (9.0, 2.32),
  (10.0, 2.28),
  (15.0, 2.18),
  (20.0, 2.13),
  (30.0, 2.09),
  (50.0, 2.05),
  (100.0, 2.0),
]

fn for_freedom(freedom: F64) -> F64 {
  reached = columns.last_where(((least, _)) => freedom >= least * (1.0 - tolerance))
  reached?.1 else panic("a series has two values, and the portions add up to at most 1")
}
