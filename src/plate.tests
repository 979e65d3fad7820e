const standard = Grid { rows: 8, columns: 12 }

fn Plate.names(self) -> List<Text> {
  @wells.map(well => match well {
    :empty => "."
    :control => "control"
    :sample(sample) => "{sample.order}/{sample.name}"
  })
}

test "wells are numbered down each column" {
  expect [0, 1, 8, 95].map(well => standard.well_name(well)) == ["A1", "B1", "A2", "H12"]
  expect Grid { rows: 32, columns: 48 }.well_name(1535) == "AF48"
}

test "a well's name reads back" (grid: Grid, number: u16) {
  well = Int(number) % grid.size()
  expect grid.find_well(grid.well_name(well)) == well
}

test "a well's name may be in lower case or padded, but has to be on the plate" {
  expect standard.find_well("b01") == 1
  expect standard.find_well(each("", "A", "1", "A0", "A13", "I1", "A1x", "A-1", "é1")) is none
}

test "samples go around the control wells" {
  var plate = Plate.new("wheat", Grid { rows: 2, columns: 2 }, [0, 2])
  plate.add_single("o", "x")
  expect plate.names() == ["control", "o/x", "control", "."]
  expect plate.filled_wells() == 3
}

test "a parent takes one well for all its offspring, but isn't shared with another order" {
  var plate = Plate.new("wheat", Grid { rows: 2, columns: 4 }, [])
  plate.add_offspring("o", "x", ["a", "b"])
  plate.add_offspring("o", "y", ["a", "c"])
  plate.add_offspring("p", "z", ["a"])
  expect plate.names() == ["o/a", "o/b", "o/x", "o/c", "o/y", "p/a", "p/z", "."]
}
