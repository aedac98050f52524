import ./standings { Standings }

test "the leans that the sample was made with are found again" {
  tryout = sample()
  ratings = Standings(tryout).ratings
  for at, (_, lean) in volunteers {
    found = ratings.lean(tryout.evaluators[at].id) else panic("the volunteers are linked")
    expect found.value.is_near(lean, 0.3)
  }
}
