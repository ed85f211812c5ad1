// Reads a filter on shifts, and refuses a mistaken one, whose answer would pass for the right one.
import error
import filters { Comparison, Filter, Operand }
import ./diagnosis { Verdict }
import ./shift_log { Vin }

pub fn parse(text: Str) -> Filter {
  filter = if text.is_blank() { filters.everything() } else { filters.parse(text) }
  check_parts(filter)
  filter
}

// There's no Comparison for `!=`. The parser gives `a != b` as a `none_of` around `a = b`, and
// `not in` likewise. So a rule that refuses `:equal` refuses `=`, `!=`, `in` and `not in`.
fn check_parts(filter: Filter) {
  match filter {
    :all_of(parts) | :any_of(parts) | :none_of(parts) => for part in parts { check_parts(part) }
    :compare(left, comparison, right) => {
      check_comparison(left, comparison, right)
      check_comparison(right, mirrored(comparison), left)
    }
    :one_of(operand, values) => for value in values {
      check_comparison(operand, :equal, :value(value))
    }
    :is_null(_) => {}
    :exists(_, _) => {}  // A shift has no relations, so the library refuses this.
  }
}

// The same comparison, with its sides swapped.
table mirrored(comparison: Comparison) -> Comparison {
  :less     => :greater
  :at_most  => :at_least
  :greater  => :less
  :at_least => :at_most
  else      => comparison
}

fn check_comparison(left: Operand, comparison: Comparison, right: Operand) {
  :field(field) = left else return
  refuse_impossible_text(field.text, comparison, right)
  refuse_part_of_day(field.text, comparison, right)
}

// A text that the field can't have would match no shift, or with `!=` every one.
fn refuse_impossible_text(field: Str, comparison: Comparison, other: Operand) {
  if comparison != :equal { return }
  :value(:text(text)) = other else return
  if field == "verdict" and Verdict.from_name(text) is none {
    fail error.bad_request("A verdict is one of flare, tie_up, harsh and normal.")
  }

  if field == "vin" and Vin.of(text) is none {
    fail error.bad_request("A vin is 17 capital letters and digits.")
  }
}

// Beside a time, a day stands for its first moment. So these comparisons would put the rest of that
// day on the wrong side, and only `<` and `>=` mean what they seem to.
fn refuse_part_of_day(field: Str, comparison: Comparison, other: Operand) {
  is_day = other is :value(:date(_)) | :field(filters.Name { text: "date", .. })
  if field == "engaged_at" and is_day and comparison is :equal | :at_most | :greater {
    fail error.bad_request(
      "engaged_at is a time. To compare whole days, use date, as in date <= 2027-01-05."
    )
  }
}
