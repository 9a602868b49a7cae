fn whole_after(jolts: [Jolt]) -> Int {
  var eggs = Eggs()
  for jolt in jolts { eggs.feel(jolt) }
  eggs.whole
}

test "a jolt has to pass the limit, and not just reach it" {
  expect whole_after(List.filled(1000, Jolt(30))) == 6
  expect whole_after([31]) == 5
}

test "one bump costs one egg, and the next bump costs another" {
  expect whole_after(List.filled(181, Jolt(90))) == 5
  expect whole_after(List.filled(182, Jolt(90))) == 4
}

test "an empty basket has nothing more to lose" {
  expect whole_after(List.filled(5000, Jolt(90))) == 0
}

expect describe_jolt(jolt_limit) == "3.0 G"
expect describe_jolt(47) == "4.7 G"
