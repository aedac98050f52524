import json
import ./marks { Weight }

fn two_scores() -> (Tryout, Int, Int) {
  var tryout = Tryout("Spring")
  mia = tryout.add_player(Child { name: "Mia", age: 11 })
  dana = tryout.add_evaluator("Dana")
  raj = tryout.add_evaluator("Raj")
  tryout.add_evaluator("Lee")
  tryout.set_score(mia, dana, 8.0)
  tryout.set_score(mia, raj, 7.0)
  (tryout, mia, dana)
}

test "an average leaves out the evaluators who gave no score" {
  (tryout, _, _) = two_scores()
  expect tryout.players[0].average() == 7.5
}

test "a score that's taken back is missing, and not zero" {
  (start, mia, dana) = two_scores()
  var tryout = start
  tryout.set_score(mia, dana, none)
  expect tryout.players[0].average() == 7.0
  expect Score.of(0.0) is none
}

test "an evaluator's scores go with them, and they can't give more" {
  (start, mia, dana) = two_scores()
  var tryout = start
  tryout.remove_evaluator(dana)
  tryout.set_score(mia, dana, 1.0)
  expect tryout.players[0].average() == 7.0
}

test "a team can be raised as far as the top" {
  var tryout = Tryout("Spring")
  tryout.add_team("Red", Limits { size: 9 })
  blue = tryout.add_team("Blue", Limits { size: 9 })
  tryout.raise_team(blue)
  tryout.raise_team(blue)
  expect tryout.teams.map(team => team.name) == ["Blue", "Red"]
}

test "a saved tryout reads back, unless it lists a child twice" {
  (tryout, _, _) = two_scores()
  expect json.try_decode<Tryout>(json.encode(tryout)) == tryout

  mia = `{"id":1,"child":{"name":"Mia","age":11}}`
  saved = `{"title":"","next_id":2,"players":[PLAYERS]}`
  expect json.try_decode<Tryout>(saved.replace("PLAYERS", mia)) is not none
  expect json.try_decode<Tryout>(saved.replace("PLAYERS", "{mia},{mia}")) is none
}

test "a pending score doesn't count until it's saved, and gives way to a later score" {
  (start, mia, _) = two_scores()
  var tryout = start
  lee = tryout.evaluators[2].id
  tryout.set_pending(mia, lee, 3.0)
  expect tryout.players[0].average() == 7.5

  var saved = copy tryout
  saved.save_pending()
  expect saved.players[0].average() == 6.0

  tryout.set_score(mia, lee, 9.0)
  tryout.save_pending()
  expect tryout.players[0].average() == 8.0
}

test "a pending score is saved as it always was" {
  saved = `{"title":"","next_id":3,"evaluators":[{"id":2,"name":"Raj"}],"players":[{"id":1,"child":{"name":"Mia","age":11},"drafts":[[2,7.5]]}]}`
  tryout = json.decode<Tryout>(saved)
  expect tryout.players[0].pending.get(2) == 7.5
  expect json.encode(tryout).contains(`"drafts":[[2,7.5]]`)
}

type Ending = scored | marked | pending_saved | unavailable | removed | new_list

test "a printed pairing ends with its score, its evaluator or the list, and doesn't come back" {
  (start, mia, _) = two_scores()
  var tryout = start
  lee = copy tryout.evaluators[2]
  tryout.mark_printed(mia, lee.id)
  tryout.set_pending(mia, lee.id, 3.0)
  tryout.update_evaluator(Evaluator { ..lee, name: "Leigh" })
  expect tryout.players[0].printed_for == lee.id
  expect json.try_decode<Tryout>(json.encode(tryout)) == tryout

  match each(Ending.all) {
    :scored => tryout.set_score(mia, lee.id, 5.0)
    :marked => {
      slot = Slot { skill: tryout.add_skill("Passing") }
      tryout.set_mark(mia, lee.id, slot, 5.0)
      expect tryout.pending_count() == 0
      tryout.remove_skill(slot.skill)
    }
    :pending_saved => tryout.save_pending()
    :unavailable => tryout.update_evaluator(Evaluator { ..lee, is_available: false })
    :removed => tryout.remove_evaluator(lee.id)
    :new_list => tryout.start_new_list()
  }

  tryout.set_score(mia, lee.id, none)
  tryout.update_evaluator(lee)
  expect not tryout.has_printed()
}

test "a child isn't printed for someone who has scored them" {
  (start, mia, dana) = two_scores()
  var tryout = start
  tryout.mark_printed(mia, dana)
  expect not tryout.has_printed()
}

test "a copy from before there were skills opens, and its scores are marks for Overall" {
  tryout = json.decode<Tryout>(
    `{"title":"","next_id":3,"evaluators":[{"id":2,"name":"Raj"}],"players":[{"id":1,"child":{"name":"Mia","age":11},"scores":[[2,7.5]]}]}`
  )
  expect tryout.skills == [overall]
  expect tryout.players[0].marks_from(2) == Map.of_pairs([(plain_slot, Score(7.5))])
}

test "a copy whose score doesn't follow from its marks is refused" {
  (start, mia, dana) = two_scores()
  var tryout = start
  sunday = Slot { skill: overall.id, day: tryout.enter_day("Sun") }
  tryout.set_mark(mia, dana, sunday, 5.0)
  saved = json.encode(tryout)
  expect json.try_decode<Tryout>(saved) == tryout
  expect json.try_decode<Tryout>(saved.replace("6.5", "6.6")) is none
}

test "Overall takes a weight, but keeps its name and its place" {
  var tryout = Tryout("Spring")
  tryout.update_skill(Skill { ..overall, name: "Gut feeling", weight: 2 })
  tryout.remove_skill(overall.id)
  expect tryout.skills == [Skill { ..overall, weight: 2 }]
}

type Pick = Int where 0 <= it <= 2
data Entered { evaluator: Pick, skill: Pick, day: Pick, is_in_capitals: Bool, mark: Score? }

type Step =
  | mark(Entered)
  | mark_twice(Entered, Entered)
  | weigh(skill: Pick, weight: Weight)
  | replace_skill(skill: Pick)
  | replace_evaluator(evaluator: Pick)
  | save_pending(evaluator: Pick, score: Score)

// One child's marks, by evaluator, skill and day. The first skill is Overall, and day 0 is no day.
data Ledger { marks: Map<(Int, Int, Int), Score> = Map(), weights: List<Int> = [1, 1, 1] }

// In sixths of a tenth, the average of up to three marks is a whole number.
fn Ledger.score(self, evaluator: Int) -> Int? {
  var total = 0, weights = 0
  for skill, weight in @weights {
    given = [0, 1, 2].filter_map(day => @marks.get((evaluator, skill, day)))
    if given.is_empty() { continue }
    total += weight * given.sum(mark => mark.units * 6) / given.size
    weights += weight
  }

  if weights == 0 { none } else { (total + 3 * weights) / (6 * weights) }
}

test "the scores agree with a plain ledger of marks, whatever is changed" (steps: List<Step>) {
  var tryout = Tryout("Spring"), ledger = Ledger {}
  mia = tryout.add_player(Child { name: "Mia", age: 11 })
  var evaluators = List.filled_by(3, at => tryout.add_evaluator("Coach {at}"))
  var skills: List<Int> = [overall.id, tryout.add_skill("Passing"), tryout.add_skill("Pace")]
  for step in steps {
    var entries = List<Entered>()
    match step {
      :mark(entered) => entries = [entered]
      :mark_twice(first, second) =>
        entries = [first, Entered { ..second, evaluator: first.evaluator }]
      :weigh(skill, weight) => {
        tryout.update_skill(Skill { id: skills[skill], name: "Skill {skill}", weight })
        ledger.weights[skill] = weight
      }
      :replace_skill(skill) => {
        tryout.remove_skill(skills[skill])
        if skill > 0 {
          skills[skill] = tryout.add_skill("Skill {skill}")
          ledger.marks.retain((key, _) => key.1 != skill)
          ledger.weights[skill] = 1
        }
      }
      :replace_evaluator(evaluator) => {
        tryout.remove_evaluator(evaluators[evaluator])
        evaluators[evaluator] = tryout.add_evaluator("Coach {evaluator}")
        ledger.marks.retain((key, _) => key.0 != evaluator)
      }
      :save_pending(evaluator, score) => {
        tryout.set_pending(mia, evaluators[evaluator], score)
        tryout.save_pending()
        if not ledger.marks.any((key, _) => key.0 == evaluator and (key.1, key.2) != (0, 0)) {
          ledger.marks[(evaluator, 0, 0)] = score
        }
      }
    }

    for entered in entries {
      name = if entered.is_in_capitals { "DAY {entered.day}" } else { "Day {entered.day}" }
      day: Size? = if entered.day == 0 { none } else { tryout.enter_day(name) }
      slot = Slot { skill: skills[entered.skill], day }
      tryout.set_mark(mia, evaluators[entered.evaluator], slot, entered.mark)
      key: (Int, Int, Int) = (entered.evaluator, entered.skill, entered.day)
      if entered.mark is some(mark) {
        ledger.marks[key] = mark
      } else {
        ledger.marks.swap_remove(key)
      }
    }

    for at, id in evaluators {
      expect tryout.players[0].scores.get(id)?.units == ledger.score(at)
      expect tryout.players[0].marks_from(id).size == ledger.marks.count((key, _) => key.0 == at)
    }
  }

  expect json.try_decode<Tryout>(json.encode(tryout)) == tryout
}

type Seat = Int where 0 <= it <= 4
type PairStep = pair(Seat, Seat) | end_pair(Seat) | replace_child(Seat)

test "the pairs agree with a plain list of them, whatever is changed" (steps: List<PairStep>) {
  var tryout = Tryout("Spring"), pairs = List<List<Int>>()
  var ids = List.filled_by(5, at => tryout.add_player(Child { name: "Child {at}", age: 10 }))
  for step in steps {
    match step {
      :pair(first, second) => {
        tryout.pair(ids[first], ids[second])
        if first != second and not pairs.any(pair => pair.has(second)) {
          pairs.retain(pair => not pair.has(first))
          pairs.push([first, second])
        }
      }
      :end_pair(seat) => {
        tryout.end_pair(ids[seat])
        pairs.retain(pair => not pair.has(seat))
      }
      :replace_child(seat) => {
        tryout.remove_player(ids[seat])
        ids[seat] = tryout.add_player(Child { name: "Child {seat}", age: 10 })
        pairs.retain(pair => not pair.has(seat))
      }
    }

    for seat, id in ids {
      partner = pairs.first_where(pair => pair.has(seat))?.first_where(other => other != seat)
      expect tryout.player(id)?.goes_with == partner.map(other => ids[other])
    }
  }

  expect json.try_decode<Tryout>(json.encode(tryout)) == tryout
}

// A copy whose children have the ids 1, 2 and 3, and each of these after their details.
fn copy_with(endings: [Str]) -> Tryout? {
  players = List.filled_by(3, at => {
    `{"id":ID,"child":{"name":"Mia","age":11}END}`
      .replace("ID", "{at + 1}")
      .replace("END", endings[at])
  })

  json.try_decode<Tryout>(
    `{"title":"","next_id":5,"players":[ALL]}`.replace("ALL", players.join(","))
  )
}

test "a copy from before there were pairs opens, and one with half a pair is refused" {
  expect copy_with(["", "", ""])?.players.all(player => player.goes_with is none) == true
  expect copy_with([`,"goes_with":2`, `,"goes_with":1`, ""]) is not none
  expect copy_with([`,"goes_with":2`, `,"goes_with":1`, `,"goes_with":1`]) is none
  for id in [1, 2, 4] { expect copy_with([",\"goes_with\":{id}", "", ""]) is none }
}
