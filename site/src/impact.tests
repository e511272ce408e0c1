import ./samples { blank, fixed, noon, outage, unsure_of }

// In Europe on 8.2 there are 3,600 browsers, 5,200 regulars, 4,800 explorers, 3,000 newcomers,
// 2,800 worriers and 1,600 devotees.
const checkout: Report = outage([:checkout], [:europe], [:v8_2])
const search: Report = outage([:search], [:europe], [:v8_2])

test "a failure reaches only those who use the feature, in its regions and on its versions" {
  expect range([checkout], :affected) == Range { lower: 14_600, upper: 14_600 }
  expect range([search], :affected) == Range { lower: 13_000, upper: 13_000 }
  expect range([], :affected) == Range { lower: 0, upper: 0 }
}

test "a customer who is hit by several failures is counted once" {
  expect count([checkout, search], :affected, :confirmed) == 18_200
  expect count_shared([checkout, search]) == 9400
  expect count([checkout, checkout, checkout], :affected, :confirmed) == 14_600
  expect count_shared([checkout, checkout, checkout]) == 14_600
}

test "one report's feature isn't combined with another's region" {
  chat = outage([:chat], [:latin_america], [:v7_9])
  expect count([checkout, chat], :affected, :possible) == 14_600 + 1400
}

test "an unknown answer raises the upper count, and not the lower" {
  expect range([unsure_of(checkout, :feature(:search))], :affected)
    == Range { lower: 14_600, upper: 18_200 }
  expect range([unsure_of(checkout, :region(:latin_america))], :affected)
    == Range { lower: 14_600, upper: 17_200 }
  expect range([unsure_of(checkout, :version(:v7_9))], :affected)
    == Range { lower: 14_600, upper: 19_000 }
}

test "a report with no answers could be about nobody or everybody" {
  expect range([blank()], each(Harm.all)).lower == 0
  expect range([blank()], :affected).upper == 200_000
}

test "only an essential feature with no workaround blocks a customer" {
  expect range([checkout], :blocked) == Range { lower: 14_600, upper: 14_600 }
  expect range([search], :blocked) == Range { lower: 0, upper: 0 }
  expect range([Report { ..checkout, workaround: :unknown }], :blocked)
    == Range { lower: 0, upper: 14_600 }
  expect range([Report { ..checkout, workaround: :available }], :blocked)
    == Range { lower: 0, upper: 0 }
}

test "the total counts each customer once, whether or not their failures are fixed" {
  reports = [fixed(unsure_of(checkout, :version(:v7_9)), :europe, noon), search]
  expect total_range(reports) == Range { lower: 18_200, upper: 18_200 + 4400 }
  expect range(reports, :affected) == Range { lower: 13_000, upper: 13_000 }
  expect total_range([]) == Range { lower: 0, upper: 0 }
}
