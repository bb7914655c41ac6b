// What the answers of both searches rest on. Each has its own check of that, in
// narrow_evidence.stet and fix_evidence.stet.
import ./failure { Run }

// One run can't show that a command is flaky.
pub type Repeats = Int where it >= 2

// One run of the command, and the settings that its search knows it by.
pub data Trial<Settings> { under: Settings, run: Run }
