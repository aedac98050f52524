// What saving a form does. Another tab may have changed its subject since it `opened`, so only what
// was `typed` over is put into the subject as it is `now`.
import ./tryout { Child, Limits, Team }

fn edited<T: Equal + Copy>(opened: T, typed: T, now: T) -> T {
  if typed == opened { now } else { typed }
}

pub fn edited_child(opened: Child, typed: Child, now: Child) -> Child {
  // A detail changes only if it was edited, and then to what was typed.
  claim is_saved(opened.name, typed.name, now.name, result.name)
    and is_saved(opened.age, typed.age, now.age, result.age)
    and is_saved(opened.bib, typed.bib, now.bib, result.bib)
    and is_saved(opened.is_keeper, typed.is_keeper, now.is_keeper, result.is_keeper)

  Child {
    name: edited(opened.name, typed.name, now.name),
    age: edited(opened.age, typed.age, now.age),
    bib: edited(opened.bib, typed.bib, now.bib),
    is_keeper: edited(opened.is_keeper, typed.is_keeper, now.is_keeper),
  }
}

pub fn edited_team(opened: Team, typed: Team, now: Team) -> Team {
  claim result.id == now.id
  claim is_saved(opened.name, typed.name, now.name, result.name)
    and is_saved(opened.limits.size, typed.limits.size, now.limits.size, result.limits.size)
    and is_saved(
      opened.limits.max_age, typed.limits.max_age, now.limits.max_age, result.limits.max_age,
    )
    and is_saved(
      opened.limits.keepers, typed.limits.keepers, now.limits.keepers, result.limits.keepers,
    )

  Team {
    id: now.id,
    name: edited(opened.name, typed.name, now.name),
    limits: Limits {
      size: edited(opened.limits.size, typed.limits.size, now.limits.size),
      max_age: edited(opened.limits.max_age, typed.limits.max_age, now.limits.max_age),
      keepers: edited(opened.limits.keepers, typed.limits.keepers, now.limits.keepers),
    },
  }
}

spec fn is_saved<T: Equal>(opened: T, typed: T, now: T, saved: T) -> Bool {
  (saved == now or typed != opened) and (saved == typed or typed == opened)
}
