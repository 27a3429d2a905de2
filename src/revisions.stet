// Compares a new vote with the provisional configuration that a module had been running on.
import ./voting { Vote }

// `was` is none if the field was undecided.
pub data RevisedField { field: Text, was: Text? }

// A vote whose values a module has begun to run on, and the fields that this revised.
pub data Adoption { vote: Vote, revised: List<RevisedField> }

// Returns each field that changed its value, gained one or lost one, in the order of `field_names`.
// If there was no provisional configuration, nothing is revised.
pub fn find_revised(
  field_names: [Text],
  provisional: Map<Text, Text>?,
  values: Map<Text, Text>,
) -> List<RevisedField> {
  claim every found in result {
    provisional is some(in_use)
      and field_names.has(found.field)
      and found.was == in_use.get(found.field)
      and found.was != values.get(found.field)
  }

  claim every field in field_names {
    if provisional is some(in_use) and in_use.get(field) != values.get(field) {
      any found in result { found.field == field }
    }
  }

  earlier = provisional else return []
  field_names.filter_map(field => {
    was = earlier.get(field)
    if values.get(field) == was { none } else { RevisedField { field, was } }
  })
}
