// Which jump is selected, and what deciding it would do.
import ./figures { Percent }
import ./index { Jump }
import ./survey { Quote }
import ./tally { Tally }

pub type Selection {
  pub readonly position: Size,
  // What the headline would be if that jump were decided the other way.
  pub readonly headline_otherwise: Percent?,
}

pub fn Selection.new(tally: Tally, position: Size) -> Selection {
  Selection { position, headline_otherwise: otherwise(tally, position) }
}

pub spec fn Selection.is_up_to_date(self, tally: Tally) -> Bool {
  @headline_otherwise == otherwise(tally, @position)
}

pub fn Selection.jump(self, tally: Tally) -> Jump? { tally.index.jumps.get(@position) }

// The jump's entry and its price, whatever its standing.
pub fn Selection.price(self, tally: Tally) -> (Size, Quote)? {
  @jump(tally).map(jump => (jump.entry, jump.quote))
}

// The selection stays with its price as the list changes, unless a jump ends a quiet spell.
pub fn Selection.follow(self, before: Tally, now: Tally) -> Selection {
  if before.index.waiting_count() == 0 and now.index.waiting_count() > 0 {
    return Selection(now, 0)
  }

  entry = @jump(before)?.entry
  Selection(now, now.index.jumps.find_where(jump => jump.entry == entry) else 0)
}

fn otherwise(tally: Tally, position: Size) -> Percent? {
  tally.index.headline_otherwise(tally.basket.value, try tally.index.jumps.get(position))
}
