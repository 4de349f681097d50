// Reads the numbers in input files, and checks their ranges as they come in.
import json

pub fn number(node: json.Node, low: F64, high: F64) -> F64 {
  value = node.float()
  if not low <= value <= high { fail node.error("must be from {low} to {high}") }
  value
}

pub fn optional_number(node: json.Node, low: F64, high: F64) -> F64? {
  if node.has_value() { number(node, low, high) } else { none }
}
