// The pieces from which the screens draw a standby.
import ../../src/standby_entry { StandbyEntry }
import ./wording

// "Ready", the days that it lacks, or how it ended.
pub view StandbyStatus(entry: StandbyEntry) {
  if entry.ending is some(ending) {
    <span class="badge">{ending.label}</span>
  } else if entry.lacking.is_empty() {
    <span class="badge success">"Ready"</span>
  } else {
    <span class="warning">"Lacks {wording.days(entry.lacking)}"</span>
  }
}
