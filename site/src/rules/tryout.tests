import json

fn two_scores() -> (Tryout, Int, Int) {
  var tryout = Tryout("Spring")
  mia = tryout.add_player(Child { name: "Mia", age: 11 })
  dana = tryout.add_evaluator("Dana")
  raj = tryout.add_evaluator("Raj")
  tryout.add_evaluator("Lee")
  tryout.set_score(mia, dana, 8.0)
  tryout.set_score(mia, raj, 7.0)
  (tryout, mia, dana)
}

test "an average leaves out the evaluators who gave no score" {
  (tryout, _, _) = two_scores()
  expect tryout.players[0].average() == 7.5
}

test "a score that's taken back is missing, and not zero" {
  (start, mia, dana) = two_scores()
  var tryout = start
  tryout.set_score(mia, dana, none)
  expect tryout.players[0].average() == 7.0
  expect Score.of(0.0) is none
}

test "an evaluator's scores go with them, and they can't give more" {
  (start, mia, dana) = two_scores()
  var tryout = start
  tryout.remove_evaluator(dana)
  tryout.set_score(mia, dana, 1.0)
  expect tryout.players[0].average() == 7.0
}

test "a team can be raised as far as the top" {
  var tryout = Tryout("Spring")
  tryout.add_team("Red", Limits { size: 9 })
  blue = tryout.add_team("Blue", Limits { size: 9 })
  tryout.raise_team(blue)
  tryout.raise_team(blue)
  expect tryout.teams.map(team => team.name) == ["Blue", "Red"]
}

test "a saved tryout reads back, unless it lists a child twice" {
  (tryout, _, _) = two_scores()
  expect json.try_decode<Tryout>(json.encode(tryout)) == tryout

  mia = `{"id":1,"child":{"name":"Mia","age":11}}`
  saved = `{"title":"","next_id":2,"players":[PLAYERS]}`
  expect json.try_decode<Tryout>(saved.replace("PLAYERS", mia)) is not none
  expect json.try_decode<Tryout>(saved.replace("PLAYERS", "{mia},{mia}")) is none
}

test "a draft doesn't count until it's saved, and gives way to a later score" {
  (start, mia, _) = two_scores()
  var tryout = start
  lee = tryout.evaluators[2].id
  tryout.set_draft(mia, lee, 3.0)
  expect tryout.players[0].average() == 7.5

  var saved = copy tryout
  saved.save_drafts()
  expect saved.players[0].average() == 6.0

  tryout.set_score(mia, lee, 9.0)
  tryout.save_drafts()
  expect tryout.players[0].average() == 8.0
}

type Ending = scored | draft_saved | unavailable | removed | new_list

test "a printed pairing ends with its score, its evaluator or the list, and doesn't come back" {
  (start, mia, _) = two_scores()
  var tryout = start
  lee = copy tryout.evaluators[2]
  tryout.mark_printed(mia, lee.id)
  tryout.set_draft(mia, lee.id, 3.0)
  tryout.update_evaluator(Evaluator { ..lee, name: "Leigh" })
  expect tryout.players[0].printed_for == lee.id
  expect json.try_decode<Tryout>(json.encode(tryout)) == tryout

  match each(Ending.all) {
    :scored => tryout.set_score(mia, lee.id, 5.0)
    :draft_saved => tryout.save_drafts()
    :unavailable => tryout.update_evaluator(Evaluator { ..lee, is_available: false })
    :removed => tryout.remove_evaluator(lee.id)
    :new_list => tryout.start_new_list()
  }

  tryout.set_score(mia, lee.id, none)
  tryout.update_evaluator(lee)
  expect not tryout.has_printed()
}

test "a child isn't printed for someone who has scored them" {
  (start, mia, dana) = two_scores()
  var tryout = start
  tryout.mark_printed(mia, dana)
  expect not tryout.has_printed()
}
