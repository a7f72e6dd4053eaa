import ./samples { sample, sample_text, sample_text_with }

fn changed(before: Str, after: Str) -> Scenario {
  Scenario.read(sample_text().replace(before, after))
}

test "the warm-up lasts for a year or the longest shelf life, unless the file gives one" {
  scenario = sample()
  expect (scenario.warm_up_day, scenario.first_day, scenario.last_day) == (-10, 0, 59)

  unsaid = sample_text().replace(`"warm_up_days": 10,`, "")
  expect Scenario.read(unsaid).warm_up_day == -365
  expect Scenario.read(unsaid.replace(`"shelf_life_days": 3`, `"shelf_life_days": 400`)).warm_up_day
    == -400
}

test "dates have to be on the calendar" {
  expect changed("1970-01-01", each("0000-01-05", "9999-12-01", "9999-10-30")) fails Invalid {
    place: "start",
    ..,
  }
}

test "numbers are checked as they're read" {
  expect changed(`"days": 60`, `"days": 0`) fails json.Error { path: "days", .. }
  expect changed(
    `"collected_per_day": 3`,
    each(`"collected_per_day": -1`, `"collected_per_day": 1e999`),
  ) fails json.Error { path: "products[0].types[1].collected_per_day", .. }
  expect changed(`"chance_per_day": 0.1`, `"chance_per_day": 10`) fails json.Error {
    path: "closures[0].chance_per_day",
    ..,
  }
}

test "a closure with no season is refused if it's certain, and lasts 2 to 365 days" {
  storm = `"chance_per_day": 0.1, "days": 3`
  expect changed(storm, each(`"days": 2`, `"chance_per_day": 1, "days": 365`)) fails Invalid {
    place: "closures[0]",
    ..,
  }

  accepted = each(`"days": 1`, `"days": 366`, `"chance_per_day": 0.999, "days": 2`)
  expect changed(storm, accepted).closures.size == 1
}

test "a closure names hospitals, and each policy has its own name" {
  expect changed(`["North"]`, `["South"]`) fails Invalid { place: "closures[0]", .. }

  twice = sample_text_with([("trial", `"stock": []`), ("trial", `"stock": []`)])
  expect Scenario.read(twice) fails Invalid { place: "policies", .. }
  expect Scenario.read(sample_text_with([])) fails Invalid { place: "policies", .. }
}
