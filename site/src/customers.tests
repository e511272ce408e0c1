test "the groups add up to all the customers, and none is listed twice" {
  expect groups.sum(group => group.customers) == customer_total
  expect Set.of(groups.map(group => (group.region, group.version, group.habit))).size == groups.size
}

// The status message relies on this when it says that a feature is failing for some customers.
test "every feature has users in every region and on every version" {
  (feature, region, version) = (each(Feature.all), each(Region.all), each(Version.all))
  expect groups.any(group => {
    group.region == region and group.version == version and relies_on(group.habit, feature)
  })
}
