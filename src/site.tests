test "every road keeps a compass point of its own, however the junction is turned" {
  for rotation in 0..360 {
    site = Site { junction: Junction { layout: :crossroads, drives_on: :left }, rotation }
    for road in site.junction.layout.roads() {
      expect site.road_called(site.compass_point(road).name) == road
    }
  }
}

test "a road's name can't break out of its quotes" {
  expect is_road_name("St Mary's Straße") and is_road_name("é".repeat(80))
  expect not is_road_name(each("", " ", "A1\nI was to blame", `A1") and`, "a".repeat(81)))
}
