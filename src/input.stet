// What the catalog and the plan have in common as files that a person edits.

// `line` is none if the mistake is in the file as a whole.
pub data Mistake { line: Int?, message: Text }
