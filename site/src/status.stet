// Where a meeting or a motion stands, and the badge that says so.
import ../../src/motions { Motion }
import ../../src/state { Stage }

pub view StageBadge(stage: Stage) {
  match stage {
    :planned => <span class="badge primary">"Taking proxies"</span>
    :in_session => <span class="badge success">"In session"</span>
    :adjourned => <span class="badge">"Adjourned"</span>
  }
}

pub type MotionStatus = not_opened | open | adopted | rejected

pub fn status_of(motion: Motion) -> MotionStatus {
  opened = motion.opened else return :not_opened
  if motion.tally is none { return :open }
  if opened.is_adopted { :adopted } else { :rejected }
}

pub view MotionBadge(motion: Motion) {
  match status_of(motion) {
    :not_opened => <span class="badge">"Not opened"</span>
    :open => <span class="badge warning">"Voting now"</span>
    :adopted => <span class="badge success">"Adopted"</span>
    :rejected => <span class="badge danger">"Rejected"</span>
  }
}
