// Decides whether a finished run passes, which gives its exit code.
import ./records { Record }
import ./vehicle { Vehicle }

// Each module's own record at the end of a run, by name. A blank module has none.
pub type OwnRecords = Map<Text, Record?>

// A run passes if every module ends with the right value in each of its fields, and no change that
// gives a version was skipped.
pub fn is_all_right(car: Vehicle, own_records: OwnRecords) -> Bool {
  own_records.all((name, record) => record?.fields == car.right_values[name])
    and car.history.all(note => note.skipped_version() is none)
}
