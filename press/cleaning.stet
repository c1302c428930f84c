// Which screens need cleaning, and the stop to clean one.

part of press

// The ink and the blame that a screen has gathered since it was last cleaned.
data Buildup {
  underside: Underside = Underside(),
  // The number of the first shirt that it has printed since then, or will print.
  first_shirt: Int = 0,
  // Whether that shirt or a later one has blamed it.
  is_blamed: Bool = false,
}

// A shirt that a screen printed before its last cleaning says nothing about it now.
inline fn note_blame(edit buildups: [Buildup], shirt: Shirt) {
  at = shirt.verdict.blames else return
  if shirt.number >= buildups[at].first_shirt { buildups[at].is_blamed = true }
}

// Returns the stations whose screens need cleaning, in order. Those are the ones that carry some
// ink, and have either reached `clean_at`, or been blamed by a shirt that they printed since they
// were last cleaned.
export fn Press.dirty_screens(self) -> List<Size> {
  claim every i in 0..result.size {
    every j in 0..i { result[j] < result[i] }
  }

  claim every at in result { at < @setup.stations.size and @is_dirty(at) }
  claim every at in 0..@setup.stations.size {
    if @is_dirty(at) { result.has(at) }
  }

  var dirty = List<Size>()
  for at, station in @setup.stations {
    :screen(screen) = station else continue
    buildup = @buildups[at]
    if screen.needs_cleaning(buildup.underside, @design_size, buildup.is_blamed) { dirty.push(at) }
  }

  dirty
}

// Stops the press, and wipes the screen at this station, whether or not it needed it. Returns
// false, and does nothing, if there's no screen there.
export fn Press.clean(edit self, station: Int) -> Bool {
  claim never panics except [clock_is_full]
  claim result == (@setup.stations.get(station) is some(:screen(_)))
  claim @has_shirts_of(old self)
  claim @elapsed_ms == old @elapsed_ms + if result { @setup.clean_ms } else { 0 }
  claim if result {
    @has_rested(old self, @setup.clean_ms)
      and every source: Int { @buildups[station].underside.carried(source) == 0 }
  } else {
    identical(self, old self)
  }

  claim not @is_dirty(station)
  claim if @is_hot() { (old self).is_hot() }
  claim every at in 0..@buildups.size {
    if at != station { identical(@buildups[at], (old @buildups)[at]) }
  }

  // It's no longer blamed, and only the shirts that have yet to reach it can blame it again.
  claim if result {
    not @buildups[station].is_blamed and @is_next_shirt_for(station, @buildups[station].first_shirt)
  }

  if @setup.stations.get(station) is not some(:screen(_)) { return false }
  @buildups[station] = Buildup { first_shirt: @next_shirt_for(station) }
  @stand_still(@setup.clean_ms)
  true
}

// The rest of this file is the terms that the claims use.

pub spec fn Press.is_dirty(self, at: Int) -> Bool {
  some(:screen(screen)) = @setup.stations.get(at) else return false
  limit = if @buildups[at].is_blamed { 0 } else { screen.clean_at * @setup.design_size_spec() }
  @buildups[at].underside.total_spec() >= max(1, limit)
}
