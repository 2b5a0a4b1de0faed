// Chooses which clash to name. The register finds some right that two licenses share, but a reader
// wants a concrete one, at a place and a use that have no listed parts.
import ./license { Clash, License, is_real }
import ./outcome { Obstacle, Outcome }
import ./register { Register }
import ./trees { Trees }

// Returns the outcome with each of its clashes made as concrete as it can be.
pub fn with_concrete_clashes(
  outcome: Outcome,
  proposed: License,
  register: Register,
  trees: Trees,
) -> Outcome {
  match outcome {
    :refused(:clash(clash)) => :refused(:clash(concrete_clash(clash, proposed, trees)))
    :waits(obstacles) => :waits(obstacles.map(obstacle => Obstacle {
      ..obstacle,
      clash: obstacle.clash.map(clash => concrete_held_clash(clash, proposed, register, trees)),
    }))
    :accepted | :refused(_) => outcome
  }
}

fn concrete_clash(clash: Clash, proposed: License, trees: Trees) -> Clash {
  claim result.rival == clash.rival
  claim if is_real(clash, proposed) { is_real(result, proposed) }

  Clash { ..clash, right: trees.most_concrete(proposed.scope, clash.rival.scope, clash.right) }
}

// A license may be held in several forms, and only a later one may have a concrete clash.
fn concrete_held_clash(clash: Clash, proposed: License, register: Register, trees: Trees) -> Clash {
  claim if is_real(clash, proposed) { is_real(result, proposed) }
  claim result.rival.name == clash.rival.name
  claim result.rival == clash.rival
    or (register.hold(clash.rival.name) is some(hold) and hold.held.has(result.rival))

  first = concrete_clash(clash, proposed, trees)
  if trees.is_concrete(first.right) { return first }
  for form in register.held_forms(clash.rival.name) {
    if form == clash.rival { continue }
    found = proposed.clash_with(form) else continue
    later = concrete_clash(found, proposed, trees)
    if trees.is_concrete(later.right) { return later }
  }

  first
}
