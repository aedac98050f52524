import ./standings { Standings }

test "the leans that the sample was made with are found again" {
  tryout = sample()
  ratings = Standings(tryout).ratings
  for at, (_, lean) in volunteers {
    found = ratings.lean(tryout.evaluators[at].id) else panic("the volunteers are linked")
    expect found.value.is_near(lean, 0.3)
  }
}

test "the sample's board" {
  expect Standings(sample()).columns() == [
    [48, 1, 10, 8, 0, 3, 12, 51, 21, 35, 19, 36],
    [6, 26, 25, 40, 30, 43, 38, 11, 32, 42, 39, 13],
    [47, 52, 16, 9, 17, 45, 29, 37, 28, 18, 2, 50],
    [14, 27, 4, 22, 44, 24, 49, 23, 33, 7, 34],
    [53, 41, 5, 46, 15, 31, 20],
  ]
}
