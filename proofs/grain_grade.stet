// Why a factor's share leaves out none of its defects.
part of grain_grade

import ../standard { picks_out }

proof fn no_defect_is_dropped(standard: Standard, lot: Lot, mix: Composition, factor: Factor) {
  require is_good_input(standard, lot) and agrees_with(mix, lot.samples)
  require standard.factors.has(factor)
  claim drops_no_defect(mix, factor, standard)

  if standard.stages.find_where(stage => stage.name == factor.basis) is some(basis) {
    prove every defect in factor.defects { is_within_basis(defect, mix, basis) } by {
      if standard.stages.find_where(stage => picks_out(stage, defect)) is some(at) {
        prove lot.samples[at].picked_mg.has(defect)
        prove any part in mix.stages[at] { part.defect == defect }
      }
    }
  }
}
