// What the lab's manager supplies for one week. Build a Request in code, or read one from JSON.
import json { Json }
import time
import ./plate { ColumnCount, RowCount }

pub type Money = Decimal(2)
pub type Price = Money where it >= 0, "can't be negative"
pub type Percent = Int where 0 <= it <= 100

// Names end up on plate maps and bills, where they have to be visible.
pub type Name = Text where is_visible(it), "can't be blank or have control characters"

fn is_visible(name: Str) -> Bool {
  not name.is_blank() and not name.chars.any(char => char.is_unsafe_to_print())
}

pub data Request {
  results_date: time.Date,  // when the results of this week's plates reach the breeders
  max_plates: Size,
  panels: List<Panel>,
  customers: List<Customer>,
  orders: List<Order>,
}

pub data Panel {
  name: Name,
  rows: RowCount = 8,
  columns: ColumnCount = 12,
  controls: List<Text>,  // the wells that are kept for controls on each plate, such as "H12"
  reagent_wells: Size,  // how many wells the reagent in stock can fill, including controls
  plate_cost: Price,  // what a plate costs however empty it is
  well_cost: Price,  // what each filled well adds
  min_fill_percent: Percent = 75,  // how full a plate has to be, unless an order can't wait
}

pub data Customer {
  name: Name,
  max_samples: Size? = none,  // the most samples of new orders to run this week
}

pub data Order {
  id: Name,
  customer: Text,
  panels: List<Text>,       // any one of these will do
  deadline: time.Date,      // the last day on which results are in time for sowing
  is_rerun: Bool = false,   // whether it repeats work that the lab failed at
  is_rush: Bool = false,    // whether its breeder needs results now, whatever the deadline
  may_split: Bool = false,  // whether its breeder agrees to results in parts
  families: List<Family> = [],
  samples: List<Name> = [],  // the samples that have no family
}

// Families in one order may share a parent, by giving the same name.
pub data Family { parents: List<Name>, offspring: List<Name> }

pub Request is Json
