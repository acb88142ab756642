import ./networks
import ./samples

test "setting a grade leaves the others alone, however many digits it has" (
  changes: List<(u8, u8, u16)>,
) {
  survey = samples.survey_of(networks.network(1, 3, 11, each(2, 40, 900)))
  var table = Grades(survey), plain = List.filled(33, 0)
  for (site, satellite, number) in changes {
    grade = Int(number) % (hidden_grade(survey) + 1)
    table.set(site % 3, satellite % 11, grade)
    plain[site % 3 * 11 + satellite % 11] = grade
  }

  expect List.filled_by(33, at => table.get(at / 11, at % 11)) == plain
}
