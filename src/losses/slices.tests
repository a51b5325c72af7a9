import ./samples { hour, limit }

// Each slice's last hour, and the ids of its limits.
fn outline(logged: [Limit]) -> Text {
  cut(logged, hour(0), hour(24))
    .map(slice => "{slice.ends_at.seconds() / 3600}:{slice.limits.map(each => each.id)}")
    .join(" ")
}

test "a day with no limits is one slice" { expect outline([]) == "24:[]" }

test "a day is cut wherever a limit starts or ends, in whatever order they were logged" {
  expect outline([limit(1, 500, 8, 20), limit(2, 0, 4, 12)]) == "4:[] 8:[2] 12:[1, 2] 20:[1] 24:[]"
}

test "a limit that ends as another starts doesn't overlap it" {
  expect outline([limit(1, 500, 0, 12), limit(2, 0, 12, 24)]) == "12:[1] 24:[2]"
}

test "only the part of a limit that's inside the day counts" {
  expect outline([limit(1, 500, -100, 6), limit(2, 0, 18, none)]) == "6:[1] 18:[] 24:[2]"
  expect outline([limit(1, 500, -5, 0), limit(2, 0, 24, none)]) == "24:[]"
}
