// A made-up tryout for the first visit. It has the troubles of a real one: generous and strict
// volunteers, a make-up session that nobody else attended, and a child who was never seen.
import random
import ./tryout { Child, Limits, Score, Tenths, Tryout }

const names = """
  Maya Okafor, Leo Brandt, Sofia Reyes, Eli Novak, Amara Diallo, Finn Gallagher, Priya Nair,
  Mateo Silva, Hana Sato, Jonah Weiss, Zara Malik, Owen Price, Lucia Ferraro, Kofi Mensah,
  Nora Lindgren, Diego Vargas, Isla Murray, Arjun Rao, Chloe Martin, Sam Whitaker, Mei Chen,
  Tomas Horak, Ruby Ellis, Idris Bello, Elena Popov, Caleb Stone, Yara Haddad, Max Keller,
  Tess Donnelly, Jin Park, Aaliyah Grant, Nico Rossi, Freya Holm, Omar Aziz, Wren Foster,
  Luca Moretti, Imani Brooks, Theo Laurent, Ana Costa, Kai Nakamura, Hazel Quinn, Ravi Shah,
  Josie Tran, Emil Berg, Lina Farouk, Miles Carter, Paloma Cruz, Ben Adler, Suki Mori,
  Dev Patel, Greta Vogel, Andre Lewis, Noor Rahman, Felix Dunn
  """

// Each volunteer's name, and how high they mark.
const volunteers: List<(Text, F64)> = [
  ("Dana", 1.2), ("Marcus", 0.6), ("Yusuf", 0.3), ("Carmen", 0.0), ("Ingrid", -0.3), ("Paul", -0.8),
  ("Walt", -1.3),
]

const seed = 7

pub fn sample() -> Tryout {
  var tryout = Tryout("Riverside U12 spring tryout")
  tryout.is_sample = true
  tryout.add_team("Premier", Limits { size: 12, max_age: 11 })
  tryout.add_team("Select", Limits { size: 12, max_age: 11 })
  tryout.add_team("United", Limits { size: 12, max_age: 11 })
  tryout.add_team("Academy", Limits { size: 12, max_age: 10 })
  for (name, _) in volunteers { tryout.add_evaluator(name) }

  var rng = random.new(seed)
  for number, name in names.split(',').list() {
    age = if number % 5 < 2 { 11 } else { 10 }
    tryout.add_player(Child {
      name: name.trim(),
      age,
      bib: number + 1,
      is_keeper: number % 11 == 3,
    })
  }

  ids = tryout.players.map(player => player.id)
  (attended, late) = (ids[..ids.size - 3], ids.last_items(3))
  for number, id in attended {
    score_at_station(edit tryout, edit rng, id, number % volunteers.size)
  }

  stand_in = tryout.add_evaluator("Rosa")
  tryout.set_score(late[0], stand_in, 7.0)
  tryout.set_score(late[1], stand_in, 5.5)
  tryout
}

// Three neighboring volunteers watch each station.
fn score_at_station(edit tryout: Tryout, edit rng: random.Rng, player_id: Int, station: Int) {
  ability = 5.8 + 1.5 * rng.normal()
  for offset in 0..3 {
    at = (station + offset) % volunteers.size
    evaluator_id = tryout.evaluators[at].id
    tryout.set_score(
      player_id,
      evaluator_id,
      to_half_point(ability + volunteers[at].1 + 0.4 * rng.normal()),
    )
  }
}

fn to_half_point(impression: F64) -> Score {
  Tenths.units((impression * 2.0).round().to_int_clamped(2, 20) * 5)
}
