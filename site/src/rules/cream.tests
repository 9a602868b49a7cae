test "even the hardest blows take the cream through every stage in turn" {
  var cream = Cream(), stages = List<Stage>()
  for _ in 0..5 {
    stages.push(cream.stage)
    cream.churn(1_000_000_000)
  }

  expect stages == [:runny, :thick, :whipped, :butter, :butter]
}

test "a stage lasts until its last micrometer" {
  var cream = Cream()
  cream.churn(Stage.runny.ends_at - 1)
  expect cream.stage == :runny and cream.percent_through(:runny) == 99
  cream.churn(1)
  expect cream.stage == :thick
  expect Stage.all.map(stage => cream.percent_through(stage)) == [100, 0, 0, 0]
}

test "there's no butter until the cream breaks, and then the lump grows" {
  var cream = Cream()
  while cream.stage != :butter {
    expect cream.butter_grams() == 0
    cream.churn(1_000_000_000)
  }

  expect cream.butter_grams() == 100
  cream.churn((Stage.butter.ends_at - Stage.butter.begins_at) / 2)
  expect cream.butter_grams() == 175
  cream.churn(1_000_000_000)
  expect cream.butter_grams() == 250
}
