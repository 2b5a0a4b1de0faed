// The answer to a change that a deal proposes.
import ./license { Clash }
import ./scope { Day }

pub type Outcome = accepted | waits(List<Obstacle>) | refused(Refusal)

// An unfinished deal that's in a change's way. With no clash, it's changing the same license.
pub data Obstacle { deal: Text, clash: Clash? = none }

pub type Refusal =
  | clash(Clash)
  | name_taken
  | no_such_license
  | widens
  | covers_nothing
  | already_runs_through(Day)
