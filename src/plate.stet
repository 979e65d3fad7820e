// A plate and its wells. Only this module can put a sample in a well, so the claims on Plate hold
// for every plate in the program.

// The largest standard plate has 1,536 wells, in 32 rows of 48.
pub type RowCount = Int where 1 <= it <= 32
pub type ColumnCount = Int where 1 <= it <= 48

// Wells are numbered from 0 down each column in turn (A1, B1, …), as a multichannel pipette
// fills them.
pub data Grid { rows: RowCount, columns: ColumnCount }

pub fn Grid.size(self) -> Size { @rows * @columns }

// Rows and columns count from 0 here.
pub fn Grid.well_at(self, row: Int, column: Int) -> Size { column * @rows + row }

// Rows are named A to Z, and then AA to AF.
pub fn row_name(row: Size) -> Text {
  letter = Char(u8('A' + row % 26))
  if row < 26 { "{letter}" } else { "A{letter}" }
}

pub fn Grid.well_name(self, well: Size) -> Text { "{row_name(well % @rows)}{well / @rows + 1}" }

// Reads a name such as "H12" or "a01". Returns none if the grid has no such well.
pub fn Grid.find_well(self, name: Str) -> Size? {
  digits_at = try name.bytes.find_where(byte => byte.is_digit())
  column = try name[digits_at..].parse_digits(10)
  if not 1 <= column <= @columns { return none }

  letters = name[..digits_at].upper_ascii()
  for row in 0..@rows {
    if row_name(row) == letters { return @well_at(row, Int(column) - 1) }
  }

  none
}

pub type Role = single | parent | offspring(parents: List<Text>)

// A sample's name only has a meaning within its order.
pub data Sample { order: Text, name: Text, role: Role }

pub type Well = empty | control | sample(Sample)

pub type Plate {
  pub readonly panel: Text,
  pub readonly grid: Grid,
  pub readonly controls: List<Size>,
  pub readonly wells: List<Well>,
}
  claim @wells.size == @grid.size()

  // The control wells hold controls, and no other well does.
  claim every at, well in @wells { (well is :control) == @controls.has(at) }

  // Offspring are on a plate with their parents.
  claim every well in @wells {
    if well is :sample(sample) and sample.role is :offspring(parents) {
      every name in parents { @wells.has(parent_well(sample.order, name)) }
    }
  }

fn parent_well(order: Str, name: Str) -> Well { :sample(Sample { order, name, role: :parent }) }

pub fn Plate.new(panel: Str, grid: Grid, controls: [Size]) -> Plate {
  claim result.panel == panel and result.grid == grid and result.controls == controls
  claim every well in result.wells { well is not :sample(_) }

  wells =
    List.filled_by(grid.size(), at => if controls.has(at) { Well.control } else { Well.empty })
  Plate { panel, grid, controls, wells }
}

// Whether every well that was in use still holds the same thing.
spec fn keeps_contents(before: [Well], after: [Well]) -> Bool {
  after.size == before.size and every at, well in before { well is :empty or after[at] == well }
}

// Panics if the plate is full.
fn Plate.fill_next_well(edit self, take sample: Sample) {
  proved require if sample.role is :offspring(parents) {
    every name in parents { @wells.has(parent_well(sample.order, name)) }
  }

  claim keeps_contents(old @wells, @wells) and @wells.has(:sample(old sample))
  claim every well in old @wells { well is :empty or @wells.has(well) }
  claim @panel == old @panel and @controls == old @controls

  at = @wells.find_where(well => well is :empty) else panic("a plate is only given what fits")
  @wells[at] = :sample(sample)
}

// Adds a sample that has no family. The plate must have room for it.
pub fn Plate.add_single(edit self, order: Str, name: Str) {
  claim keeps_contents(old @wells, @wells)
  claim @wells.has(:sample(Sample { order, name, role: :single }))
  claim @panel == old @panel and @controls == old @controls

  @fill_next_well(Sample { order, name, role: :single })
}

// Adds an offspring, after any of its parents that aren't on the plate yet. The plate must have
// room for them.
pub fn Plate.add_offspring(edit self, order: Str, name: Str, parents: [Text]) {
  claim keeps_contents(old @wells, @wells)
  claim @wells.has(:sample(Sample { order, name, role: :offspring(copy parents) }))
  claim @panel == old @panel and @controls == old @controls

  for parent in parents {
    if not @wells.has(parent_well(order, parent)) {
      @fill_next_well(Sample { order, name: parent, role: :parent })
    }
  }

  @fill_next_well(Sample { order, name, role: :offspring(copy parents) })
}

// Counts the wells that use reagent, which are those with a sample or a control.
pub fn Plate.filled_wells(self) -> Size { @wells.count(well => well is not :empty) }
