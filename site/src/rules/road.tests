import ../helpers/riders { all_roads }

test "a country's tracks are all the same length, and begin and end smooth" (
  road: Road,
  track: Track,
) {
  patches = road.patches(track)
  expect patches.size == Road(road.country).patches(0).size
  expect patches[..3].all(patch => patch == :smooth)
  expect patches[patches.size - 3..].all(patch => patch == :smooth)
}

expect Country.all.map(country => Road(country).length()) == [270.0, 225.0, 180.0]

test "a map is read a patch at a time" {
  expect Road(:lane).surface(0, 11.9) == :smooth
  expect Road(:lane).surface(0, 12.0) == :cobbles
  expect Road(:lane).surface(1, 12.0) == :smooth
  expect Road(:wood).surface(0, 12.0) == :roots
  expect Road(:wood).surface(1, 15.0) == :planks
  expect Road(:wood).surface(1, each(-1.0, 999.0)) == :smooth
}

test "the ground has no cliffs" {
  road = all_roads[each(0..21)]
  across = each(0.0, 1.0, 2.0)
  for centimeter in 0..27_000 {
    here = F64(centimeter) / 100.0
    expect road.height_under_wheel(across, here)
      .is_near(road.height_under_wheel(across, here + 0.01), 0.005)
  }
}

test "a wheel between two tracks feels some of each" {
  on_root = Road(:wood).height_under_wheel(0.0, 12.75)
  expect on_root > 0.09
  expect Road(:wood).height_under_wheel(each(-0.3, 0.049), 12.75) == on_root

  // This is a quarter of the way from one track's margin to the other's.
  expect Road(:wood).height_under_wheel(0.275, 12.75).is_near(on_root * 0.75, 1e-9)
  expect Road(:wood).height_under_wheel(each(0.951, 1.0, 1.049), 12.75) == 0.0
}

test "the slope is that of the hills that are drawn" {
  rise = Road(:wood).elevation(10.01) - Road(:wood).elevation(9.99)
  expect Road(:wood).slope(10.0).is_near(rise / 0.02, 1e-6)
}
