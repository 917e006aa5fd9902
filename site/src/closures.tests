// What a closure covers, case by case. closures_model.tests tries it on drawn histories.
import ./helpers { study_of }

fn closing_all(found: Study) -> List<Closure> {
  subjects_in(found).map(subject => Closure { subject, date: helpers.day, note: "" })
}

// The keeper closes all that the first readings give. What's open once there are the second?
fn open_after(first: [Text], second: [Text]) -> List<Text> {
  still_open(study_of(second), closing_all(study_of(first))).map(reason => reason.heading())
}

test "a place stays closed whoever typed it, and once it's probably lost" {
  expect open_after(["ANN ? 1848", "ANN ? 1843"], ["ANN ? 1848", "ANN ? 1843", "ANN ? 184?"]) == []
  expect open_after(["ANN LEE", "ANN L?E"], ["ANN L?E", "ANN LEE"]) == []
}

test "a place stays closed if the rest of its line gets longer" {
  expect open_after(["A?N LEE", "A?N LEE"], ["A?N LEE DIED", "A?N LEE DIED"]) == []
}

test "a place is open if its words are written in any other way" {
  first: [Text] = ["DIED 1848", "DIED 1843"]
  seconds: [[Text]] = [
    ["DIED 1848", "DIED 1845"],
    ["DIED 1843", "DIED 1848"],
    ["DIED 1848", "DIED 184?"],
    ["DIED 1748", "DIED 1743"],
  ]
  for second in seconds {
    expect open_after(first, second).map(it => it.starts_with("Line 1, word 2, letter 4")) == [true]
  }
}

test "the same words are open on another line, or further along" {
  first: [Text] = ["ANN L?E", "ANN L?E"]
  expect open_after(first, ["HERE\nANN L?E", "HERE\nANN L?E"])
    == ["Line 2, word 2, letter 2: nobody has made it out"]
  expect open_after(first, ["OUR ANN L?E", "OUR ANN L?E"])
    == ["Line 1, word 3, letter 2: nobody has made it out"]
}

test "a flag is open if its wording or its source is different" {
  flagged = ["Dates don't add up"].map(it => "{it}")
  expect open_after(["30 Feb 1839"], ["Ann 30 Feb 1839"]) == []
  expect open_after(["30 Feb 1839"], ["31 Feb 1839"]) == flagged
  expect open_after(["30 Feb 1839"], ["30 Feb 1839", "30 Feb 1839"]) == flagged

  var readings = helpers.readings(["30 Feb 1839", "30 Feb 1839"])
  readings[0].is_set_aside = true
  by_ada = closing_all(study_of(["30 Feb 1839"]))
  expect still_open(study.of(readings), by_ada).map(reason => reason.detail())
    == ["In the reading by Ben: There was no 30 February 1839."]
  expect lapsed(study.of(readings), by_ada) == by_ada
}

test "one closure covers a flag that a stone has twice, and both are listed as closed" {
  found = study_of(["30 Feb 1839 and 30 Feb 1839", "30 Feb 1839 and 30 Feb 1839"])
  closures = closing_all(found)[..1]
  expect found.flags.size == 2 and closed(found, closures).size == 2
  expect still_open(found, closures).is_empty() and lapsed(found, closures).is_empty()
}

test "a stone is closed with gaps once all its places are closed, whatever its flags" {
  found = study_of(["A?N\n30 Feb 1839\nL?E", "A?N\n30 Feb 1839\nL?E"])
  [flag, first, second] = closing_all(found) else panic("it has a flag and two places")
  expect stage_of(found, [flag, first]) == :disputed
  expect stage_of(found, [first, second]) == :closed_with_gaps
  expect stage_of(Study { ..found, spots: [], doubts: [] }, [flag]) == :disputed
}
