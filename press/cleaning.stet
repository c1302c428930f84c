// Which screens need cleaning, and the stop to clean one.

part of press

// Returns the stations whose screens need cleaning, in order. Those are the ones that carry some
// ink, and have either reached `clean_at`, or been blamed by a shirt that they printed since they
// were last cleaned.
export fn Press.dirty_screens(self) -> List<Size> {
  claim every i in 0..result.size {
    every j in 0..i { result[j] < result[i] }
  }

  claim every at in result { at < @setup.stations.size and @is_dirty(at) }
  claim every at in 0..@setup.stations.size {
    if @is_dirty(at) { result.has(at) }
  }

  var dirty = List<Size>()
  for at, station in @setup.stations {
    :screen(screen) = station else continue
    if screen.needs_cleaning(@undersides[at], @design_size, @spells[at].is_blamed) {
      dirty.push(at)
    }
  }

  dirty
}

// Stops the press, and wipes the screen at this station, whether or not it needed it. Returns
// false, and does nothing, if there's no screen there.
export fn Press.clean(edit self, station: Int) -> Bool {
  claim never panics except [clock_is_full]
  claim result == (@setup.stations.get(station) is some(:screen(_)))
  claim identical(@setup, old @setup) and @has_shirts_of(old self)
  claim @elapsed_ms == old @elapsed_ms + if result { @setup.clean_ms } else { 0 }
  claim if result {
    @has_rested(old self, @setup.clean_ms)
      and every source: Int { @undersides[station].carried(source) == 0 }
  } else {
    identical(self, old self)
  }

  claim not @is_dirty(station)
  claim if @is_hot() { (old self).is_hot() }
  claim every at in 0..@undersides.size {
    if at != station {
      identical(@undersides[at], (old @undersides)[at]) and @spells[at] == (old @spells)[at]
    }
  }

  // It's no longer blamed, and only the shirts that have yet to reach it can blame it again.
  claim if result {
    not @spells[station].is_blamed and @is_next_shirt_for(station, @spells[station].first_shirt)
  }

  if @setup.stations.get(station) is not some(:screen(_)) { return false }
  @spells[station] = Spell { first_shirt: @next_shirt_for(station) }
  @undersides[station] = Underside()
  @stand_still(@setup.clean_ms)
  true
}

// The rest of this file is the terms that the claims use.

pub spec fn Press.is_dirty(self, at: Int) -> Bool {
  some(:screen(screen)) = @setup.stations.get(at) else return false
  limit = if @spells[at].is_blamed { 0 } else { screen.clean_at * @setup.pixels_in_design() }
  @undersides[at].all_carried() >= max(1, limit)
}
