part of tryout

// The children, their pairs and their pins.

pub fn Tryout.add_player(edit self, child: Child) -> ignorable Int {
  @players.push(Player { id: @next_id, child })
  @next_id += 1
  @next_id - 1
}

pub fn Tryout.describe_player(edit self, id: Int, child: Child) {
  claim keeps_printed(old self, self)

  at = @players.find_where(player => player.id == id) else return
  @players[at].child = child
}

pub fn Tryout.remove_player(edit self, id: Int) {
  @end_pair(id)
  at = @players.find_where(player => player.id == id) else return
  @players.remove(at)
}

// Nobody can be taken from another pair.
pub fn Player.can_go_with(self, id: Int) -> Bool {
  @id != id and (@goes_with is none or @goes_with == id)
}

// A new pair takes the place of the child's old one. Nothing changes if the partner isn't free.
pub fn Tryout.pair(edit self, id: Int, partner_id: Int) {
  spec is_made = id != partner_id
    and (old @players).any(player => player.id == id)
    and (old @players).any(other => other.id == partner_id and (other.goes_with else id) == id)

  // No pin changes, and nor does anyone else's pair.
  claim identical(self, Tryout { ..old self, players: @players })
  claim if not is_made { identical(self, old self) }
  claim @players.size == old @players.size and every at, player in old @players {
    if is_made {
      identical(
        @players[at],
        if player.id == id {
          Player { ..player, goes_with: partner_id }
        } else if player.id == partner_id {
          Player { ..player, goes_with: id }
        } else {
          without_pair(player, id)
        },
      )
    }
  }

  at = @players.find_where(player => player.id == id) else return
  partner_at = @players.find_where(player => player.id == partner_id) else return
  if not @players[partner_at].can_go_with(id) { return }
  @end_pair(id)
  @players[at].goes_with = partner_id
  @players[partner_at].goes_with = id
}

pub fn Tryout.end_pair(edit self, id: Int) {
  claim identical(self, Tryout { ..old self, players: @players })
  claim @players.size == old @players.size
    and every at, player in old @players { identical(@players[at], without_pair(player, id)) }

  for edit player in @players {
    if player.is_or_goes_with(id) { player.goes_with = none }
  }
}

spec fn without_pair(player: Player, id: Int) -> Player {
  if player.id == id or player.goes_with == id {
    Player { ..player, goes_with: none }
  } else {
    player
  }
}

pub fn Player.is_or_goes_with(self, id: Int) -> Bool { @id == id or @goes_with == id }

// Pins or unpins a child, along with their partner.
pub fn Tryout.set_pin(edit self, id: Int, pin: Pin?) {
  claim identical(self, Tryout { ..old self, players: @players })
    and @players.size == old @players.size
  claim every at, player in old @players {
    is_set = player.id == id or player.goes_with == id
    identical(@players[at], if is_set { Player { ..player, pin } } else { player })
  }

  for edit player in @players {
    if player.is_or_goes_with(id) { player.pin = pin }
  }
}

// Takes out a pin that can't be followed. Their partner's may still fit, so it stays.
pub fn Tryout.drop_pin(edit self, id: Int) {
  claim identical(self, Tryout { ..old self, players: @players })
    and @players.size == old @players.size
  claim every at, player in old @players {
    identical(@players[at], if player.id == id { Player { ..player, pin: none } } else { player })
  }

  at = @players.find_where(player => player.id == id) else return
  @players[at].pin = none
}
