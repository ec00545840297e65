// Why a drawing that was understood is refused.

// `line` is none for a problem with the drawing as a whole.
pub data Problem { line: Int? = none, message: Text }
pub data Refusal { problems: List<Problem> }
