// The places where roads cross the wadi.
import ./sheet { Mistake }
import ./wadi { Wadi }

// A road at the foot of a branch. Water has arrived once the flow is at least `arrival_m3_s`.
pub data Crossing { name: Text, branch: Size, arrival_m3_s: F64 }

pub fn read(text: Str, valley: Wadi) -> List<Crossing> {
  file = sheet.read(text)
  name_column = file.column("name")
  branch_column = file.column("branch")
  arrival_column = file.column("arrival_m3_s")
  if file.rows.is_empty() {
    fail Mistake { line: none, message: "there are no crossings" }
  }

  file.rows.map(row => {
    branch = row.name(branch_column)
    Crossing {
      name: row.name(name_column),
      branch: valley.find_branch(branch) else fail row.mistake("there's no branch named {branch}"),
      arrival_m3_s: row.number(arrival_column, 0.1, 1e7),
    }
  })
}
