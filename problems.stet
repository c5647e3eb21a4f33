// The ways in which a run can be refused or can fail, and their messages.

// Why a run stopped without success.
pub type Problem =
  | wrong_tolerance_count(given: Int, outputs: Int)
  | bad_tolerance(output: Int)
  | out_of_evaluations(max_evaluations: Int)
  | precision_limit(output: Int)
  | not_finite(output: Int, label: Text, point: List<F64>)
  | overflow(output: Int)
  | unknown_label(label: Text)
  | repeated_label(label: Text)
  | added_label(label: Text)
  | dropped_label(label: Text)
  | wrong_label_tolerance_count(label: Text, given: Int, outputs: Int)
  | bad_label_tolerance(label: Text, output: Int)
  | label_precision_limit(label: Text, output: Int)

Problem is Shown {
  fn text(self) -> Text {
    match self {
      :wrong_tolerance_count(given, outputs) => {
        "expected a tolerance for each of {outputs} outputs, but got {given}"
      }
      :bad_tolerance(output) => "output {output}'s tolerance is negative or NaN"
      :out_of_evaluations(limit) => "the tolerances weren't met within max_evaluations ({limit})"
      :precision_limit(output) => "rounding keeps output {output} from meeting its tolerance"
      :not_finite(output, label, point) => {
        "output {output} wasn't set to a finite number at {point}, in {label}"
      }
      :overflow(output) => "output {output}'s integral is too large for an F64"
      :unknown_label(label) => "no part has the label {label}"
      :repeated_label(label) => "the label {label} is given twice"
      :added_label(label) =>
        "{label} can't have tolerances, since the run wasn't started with that label"
      :dropped_label(label) => "{label} needs tolerances, since the run was started with that label"
      :wrong_label_tolerance_count(label, given, outputs) =>
        "expected a tolerance for each of {outputs} outputs, but got {given}, in {label}"
      :bad_label_tolerance(label, output) =>
        "output {output}'s tolerance is negative or NaN, in {label}"
      :label_precision_limit(label, output) =>
        "rounding keeps output {output} from meeting its tolerance, in {label}"
    }
  }
}
