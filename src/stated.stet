// A rim's measures as they're printed. They're only rounded here, so that a plate and the index
// can't disagree.

// The diameter and its ± are in whole millimeters.
pub type Stated { pub readonly diameter: F64, pub readonly margin: F64, pub readonly percent: F64 }

// `share` is a fraction of the whole rim. Those of joined sherds can add up to a little over 1.
pub fn Stated.new(diameter: F64, margin: F64, share: F64) -> Stated {
  claim not (result.percent > 100)

  Stated {
    diameter: diameter.round(),
    margin: margin.ceil(),
    percent: min((100 * share).round(), 100),
  }
}
