import ../observer/remarks { endearments }
import ../rules/helpers { Pixels }

test "all of the heading fits in the field, in a window of any shape" (
  width: Pixels,
  height: Pixels,
) {
  plan = Layout(F64(width), F64(height))
  var lines: List<Writing> = [set_title(plan), set_description(plan)]
  lines += set_method(plan) + set_corrections(plan, endearments(100))
  expect lines.filter(row => not (plan.field.has(row.start) and plan.field.has(row.end()))) == []
}

test "the instructions on the paper say which keys to use" {
  expect method.any(step => step.contains("arrow keys") and step.contains("Space"))
}
