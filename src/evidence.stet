// What the answers of both searches rest on. Each has its own check of that, in
// narrow_evidence.stet and fix_evidence.stet.

// One run can't show that a command is flaky.
pub type Repeats = Int where it >= 2
