// A field's right value is its factory value, or that of the last change to it that was stored. The
// simulation keeps these to judge the modules by, and no module gets to know them.

pub data WrongValue { field: Text, value: Text, right_value: Text }

// Compares a module's `values` with its `right` ones, in the order of `right`. An undecided field
// has no value, and so isn't wrong.
pub fn find_wrong(values: Map<Text, Text>, right: Map<Text, Text>) -> List<WrongValue> {
  claim every wrong in result {
    values.get(wrong.field) == wrong.value
      and right.get(wrong.field) == wrong.right_value
      and wrong.value != wrong.right_value
  }

  claim every field, right_value in right {
    if values.get(field) is some(value) and value != right_value {
      any wrong in result { wrong.field == field }
    }
  }

  right.filter_map((field, right_value) => {
    value = try values.get(field)
    if value == right_value { none } else { WrongValue { field, value, right_value } }
  })
}
