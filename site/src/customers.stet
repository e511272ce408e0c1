// The customers of Tiffin, a made-up food delivery app. Each one is in exactly one group, which is
// what lets several reports be added up without counting anyone twice.

// A customer can't order at all without an essential feature.
pub table Feature | label: Str       | is_essential: Bool {
  sign_in         | "Sign-in"        | true
  checkout        | "Checkout"       | true
  search          | "Search"         | false
  tracking        | "Order tracking" | false
  chat            | "Support chat"   | false
}

pub table Region | label: Str {
  north_america  | "North America"
  europe         | "Europe"
  asia_pacific   | "Asia-Pacific"
  latin_america  | "Latin America"
}

pub table Version | label: Str {
  v8_2            | "8.2"
  v8_1            | "8.1"
  v8_0            | "8.0"
  v7_9            | "7.9"
}

// A way of using the app. A failure only reaches the customers who use the failing feature.
pub type Habit = browsers | regulars | explorers | newcomers | worriers | devotees

pub table relies_on(habit: Habit, feature: Feature) -> Bool {
  :browsers  | :sign_in or :search               => true
  :regulars  | :checkout or :tracking            => true
  :explorers | :search or :checkout or :tracking => true
  :newcomers | :sign_in or :search or :checkout  => true
  :worriers  | :tracking or :chat                => true
  :devotees  | _                                 => true
  _          | _                                 => false
}

pub fn Habit.text(self) -> Text {
  used = Feature.all.filter(feature => relies_on(self, feature))
  if used.size == Feature.all.size { "Every feature" } else { used.map(it => it.label).join(", ") }
}

pub type Headcount = Int where 1 <= it <= customer_total

pub data Group { region: Region, version: Version, habit: Habit, customers: Headcount }

pub const customer_total = 200_000

pub const groups: List<Group> = list_groups()

// Each row has a number for each habit, in the order of Habit.
table headcounts(region: Region, version: Version) -> [Headcount; 6] {
  :north_america | :v8_2 => [4400, 7600, 6000, 3600, 4000, 2400]
  :north_america | :v8_1 => [4000, 7200, 5600, 2400, 4400, 2400]
  :north_america | :v8_0 => [2400, 4400, 2800, 800, 2400, 1200]
  :north_america | :v7_9 => [1600, 3200, 1200, 200, 1200, 600]
  :europe        | :v8_2 => [3600, 5200, 4800, 3000, 2800, 1600]
  :europe        | :v8_1 => [3400, 6400, 4800, 2000, 3600, 1800]
  :europe        | :v8_0 => [2200, 3800, 2400, 600, 2000, 1000]
  :europe        | :v7_9 => [1400, 2600, 1200, 200, 1200, 400]
  :asia_pacific  | :v8_2 => [2800, 3200, 3600, 2600, 1800, 1000]
  :asia_pacific  | :v8_1 => [2200, 3000, 2800, 1400, 1800, 800]
  :asia_pacific  | :v8_0 => [1600, 2200, 1800, 600, 1200, 600]
  :asia_pacific  | :v7_9 => [1000, 1800, 800, 200, 800, 400]
  :latin_america | :v8_2 => [800, 800, 800, 800, 600, 200]
  :latin_america | :v8_1 => [1200, 1600, 1200, 600, 1000, 400]
  :latin_america | :v8_0 => [1400, 1800, 1200, 400, 1200, 400]
  :latin_america | :v7_9 => [1200, 2000, 800, 200, 1000, 400]
}

fn list_groups() -> List<Group> {
  var all = List<Group>()
  for region in Region.all {
    for version in Version.all {
      for habit in Habit.all {
        customers = headcounts(region, version)[Int(habit)]
        all.push(Group { region, version, habit, customers })
      }
    }
  }

  all
}
