// Decides whether a blend matches the old glaze. It uses whole numbers, so that nothing is rounded
// after the materials' yields.
import big { Integer }
import ./chemistry { Portion, amount_of, flux_amount, flux_in, oxide_in }
import ./oxides { Oxide, Tolerance, oxide_count }

// The glaze to match, and how closely.
pub data Target { original: List<Portion>, tolerances: [Tolerance; oxide_count] }

pub fn default_tolerances() -> [Tolerance; oxide_count] {
  claim every oxide in Oxide.all { result[Int(oxide)] == oxide.default_tolerance }

  var tolerances: [Tolerance; oxide_count] = [1; oxide_count]
  for oxide in Oxide.all { tolerances[Int(oxide)] = oxide.default_tolerance }
  tolerances
}

pub fn Target.tolerance(self, oxide: Oxide) -> Tolerance { @tolerances[Int(oxide)] }

// The oxide's figures in the two unity formulas differ by no more than its tolerance. That's
// |new / new_flux - old / old_flux| <= tolerance, multiplied out.
pub spec fn Target.is_met(self, blend: [Portion], oxide: Oxide) -> Bool {
  opaque
  new_flux = flux_in(blend)
  old_flux = flux_in(@original)
  gap = oxide_in(blend, oxide) * old_flux - oxide_in(@original, oxide) * new_flux
  allowed = @tolerances[Int(oxide)].units * new_flux * old_flux
  new_flux > 0 and old_flux > 0 and -allowed <= gap * 10_000 <= allowed
}

pub fn Target.accepts(self, blend: [Portion], oxide: Oxide) -> Bool {
  claim result == @is_met(blend, oxide)

  if flux_amount(blend) <= 0 or flux_amount(@original) <= 0 { return false }
  new_flux = Integer.from_i128(flux_amount(blend))
  old_flux = Integer.from_i128(flux_amount(@original))
  new_amount = Integer.from_i128(amount_of(blend, oxide))
  old_amount = Integer.from_i128(amount_of(@original, oxide))
  gap = new_amount.mul(old_flux).sub(old_amount.mul(new_flux))
  allowed = new_flux.mul(old_flux).mul_int(@tolerance(oxide).units)
  gap.abs().mul_int(10_000).compare(allowed) <= 0
}

pub fn Target.accepts_all(self, blend: [Portion]) -> Bool {
  claim result == every oxide in Oxide.all { @is_met(blend, oxide) }

  Oxide.all.all(oxide => @accepts(blend, oxide))
}

// The oxides that are outside their tolerances.
pub fn Target.misses(self, blend: [Portion]) -> List<Oxide> {
  claim every oxide in Oxide.all { result.has(oxide) == not @is_met(blend, oxide) }
  claim result.is_empty() == every oxide in Oxide.all { @is_met(blend, oxide) }

  var missed = List<Oxide>()
  for at, oxide in Oxide.all {
    invariant every i in 0..oxide_count {
      missed.has(Oxide.all[i]) == (i < at and not @is_met(blend, Oxide.all[i]))
    }

    if not @accepts(blend, oxide) { missed.push(oxide) }
  }

  missed
}
