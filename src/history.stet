// What happened to the modules in a run. The report, the log and the verdict are made from this.
import ./node { ChangeRefusal }
import ./records { Version }
import ./revisions { RevisedField }
import ./right_values { WrongValue }
import ./scenario { Action, CutPoint }
import ./voting { Vote }

pub type Refusal = is_off | is_on | is_provisional | has_no_copy | by_node(ChangeRefusal)

// A vote that a module began to run on, with what it revised and the values that it got wrong.
pub data VoteOutcome { vote: Vote, revised: List<RevisedField>, wrong: List<WrongValue> }

pub type Outcome =
  | changed(Version)
  | powered_off
  | lost_power(CutPoint)
  | cut_called_off
  | powered_on
  | replaced
  | damaged(owner: Text, Version)
  | repaired(owner: Text, Version)
  | rebuilt(VoteOutcome, issued_as: Version)
  | provisional(VoteOutcome, waiting_for: Set<Text>)
  | refused(Action, Refusal)

pub data Note { time: Int, name: Text, outcome: Outcome }

// Returns the version that a skipped change gave. Those are the only skips that are logged and
// listed, and that fail a run.
pub fn Note.skipped_version(self) -> Version? {
  if @outcome is :refused(:set(_, given), _) { given } else { none }
}
