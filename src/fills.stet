// How full a bin has been over time. This decides which readings are of grain, and which of air.
import json { Json }
import server/store
import ./bin { Height }

// Centimeters from the bin's floor to the grain's surface.
pub type Level = Int where 0 <= it <= 10_000

// The level from `at` until the next fill. Taking grain out is a fill too.
pub data Fill is Json { at: Moment, level_cm: Level }

// It has its first moment, and not its last.
pub data Span { from: Moment, until: Moment }

// `recorded` has each fill's time, in the order that the farmer sent them, including corrections.
pub type History { pub readonly fills: List<Fill> = [], recorded: List<Moment> = [] }
  claim every i in 1..@fills.size { @fills[i - 1].at < @fills[i].at }

pub History is store.Row, Equal

pub fn History.new() -> History { History {} }

// Fills may be recorded in any order. A second one for the same time corrects the first.
pub fn History.record(edit self, fill: Fill) {
  claim @fills.has(fill)
  claim @recorded == old @recorded + [fill.at]
  claim every kept in old @fills { kept.at == fill.at or @fills.has(kept) }
  claim every found in @fills { found == fill or (old @fills).has(found) }
  claim every time: Moment {
    time >= fill.at or @level_at(time) == (old self).level_at(time)
  }

  place = @fills.partition_point(earlier => earlier.at < fill.at)
  if @fills.get(place)?.at == fill.at { @fills[place] = fill } else { @fills.insert(place, fill) }
  @recorded.push(fill.at)
}

pub fn History.revision(self) -> Size { @recorded.size }

// Whether a fill that was recorded after `revision` took effect by `time`. If so, what was worked
// out for that time may have counted readings of air.
pub fn History.is_revised(self, revision: Size, time: Moment) -> Bool {
  require revision <= @revision()

  claim result == any i in revision..@recorded.size { @recorded[i] <= time }

  @recorded[revision..].any(at => at <= time)
}

// The level of the latest fill up to `time`. Before the first one, the bin counts as empty.
pub fn History.level_at(self, time: Moment) -> Level {
  claim if @fills.all(fill => fill.at > time) { result == 0 }
  claim every fill in @fills {
    if fill.at <= time and @fills.all(other => other.at <= fill.at or other.at > time) {
      result == fill.level_cm
    }
  }

  count = @fills.partition_point(fill => fill.at <= time)
  if count == 0 { 0 } else { @fills[count - 1].level_cm }
}

// Whether a sensor at this height was in the grain at `time`.
pub fn History.buries(self, height_cm: Int, time: Moment) -> Bool {
  claim result == not (height_cm > @level_at(time))

  height_cm <= @level_at(time)
}

// The lowest level in effect at any time from `first` to `last`.
pub fn History.lowest_level(self, first: Moment, last: Moment) -> Level {
  require first <= last

  claim every time: Moment {
    if first <= time <= last { result <= @level_at(time) }
  }

  claim any time: Moment { first <= time <= last and result == @level_at(time) }

  var lowest = @level_at(first)
  spec var reached = first
  for done, fill in @fills {
    invariant first <= reached <= last and lowest == @level_at(reached)
    invariant lowest <= @level_at(first)
    invariant every passed in @fills[..done] {
      if first < passed.at <= last { lowest <= passed.level_cm }
    }

    if first < fill.at <= last and fill.level_cm < lowest {
      lowest = fill.level_cm
      spec reached = fill.at
    }
  }

  prove every time: Moment {
    if first <= time <= last { lowest <= @level_at(time) }
  } by {
    if @fill_at(time) is some(fill) and fill.at <= first { prove @is_in_effect(fill, first) }
  }

  lowest
}

// The fill whose level is in effect at `time`.
fn History.fill_at(self, time: Moment) -> Fill? {
  claim (result is none) == @fills.all(fill => fill.at > time)
  claim if result is some(fill) { @fills.has(fill) and @is_in_effect(fill, time) }

  @fills.get(@fills.partition_point(fill => fill.at <= time) - 1)
}

// Whether a level that was recorded after `revision` puts this height in the air at any of the
// times.
pub fn History.has_late_air(self, revision: Size, height_cm: Height, times: [Moment]) -> Bool {
  require revision <= @revision()

  claim result == any time in times { @is_late_air(revision, height_cm, time) }

  late = Set.of(@recorded[revision..])
  times.any(
    time => @fill_at(time) is some(fill) and height_cm > fill.level_cm and late.has(fill.at)
  )
}

// The lowest level that was recorded after `revision`, of those in effect from `first` to `last`.
pub fn History.lowest_late_level(self, revision: Size, first: Moment, last: Moment) -> Level? {
  require revision <= @revision(), first <= last

  claim if result is some(level) { @has_late_air_between(revision, level + 1, first, last) }
  claim every height_cm: Int {
    if @has_late_air_between(revision, height_cm, first, last) {
      result is some(level) and level < height_cm
    }
  }

  earliest = @fill_at(first)?.at else first
  late = Set.of(@recorded[revision..].filter(at => earliest <= at <= last))
  if late.is_empty() { return none }

  // Each of those is in effect at its own time, or else at `first`.
  prove every fill in @fills {
    if late.has(fill.at) {
      @is_late_air(revision, fill.level_cm + 1, max(fill.at, first))
    }
  }

  @fills.filter(fill => late.has(fill.at)).map(fill => fill.level_cm).min()
}

// The parts of `span` for which a sensor at this height was in the grain, in order.
pub fn History.burials(self, height_cm: Height, span: Span) -> List<Span> {
  claim every part in result { span.from <= part.from < part.until <= span.until }
  claim every j in 0..result.size {
    every i in 0..j { result[i].until <= result[j].from }
  }

  claim every time: Moment {
    (any part in result { part.from <= time < part.until })
      == (span.from <= time < span.until and height_cm <= @level_at(time))
  }

  var parts = List<Span>(), from = span.from
  first = @fills.partition_point(fill => fill.at <= span.from)
  for i in first..@fills.size {
    invariant span.from <= from and (i == 0 or @fills[i - 1].at <= from)
    invariant i == @fills.size or from < @fills[i].at
    invariant from == span.from or from < span.until
    invariant @is_cut_up(parts, span.from, from)

    fill = @fills[i]
    if fill.at >= span.until { break }
    prove @is_steady(Span { from, until: fill.at })
    parts.push(Span { from, until: fill.at })
    from = fill.at
  }

  prove @is_steady(Span { from, until: span.until })
  if from < span.until { parts.push(Span { from, until: span.until }) }
  parts.filter(part => @buries(height_cm, part.from))
}

// Whether a sensor at this height came back into the grain after `time`, and by `now`, from an
// unbroken day or more above it.
pub fn History.has_new_grain(self, height_cm: Height, time: Moment, now: Moment) -> Bool {
  claim result == any refill in @fills {
    time < refill.at <= now
      and height_cm <= refill.level_cm
      and @is_in_air_for_a_day_before(height_cm, refill.at)
  }

  @latest_new_grain(height_cm, time, now) is not none
}

// When it last did so.
pub fn History.latest_new_grain(self, height_cm: Height, time: Moment, now: Moment) -> Moment? {
  claim if result is some(at) {
    time < at <= now
      and any refill in @fills { refill.at == at and @is_new_grain(height_cm, refill) }
  }

  claim every refill in @fills {
    if time < refill.at <= now and @is_new_grain(height_cm, refill) {
      result is some(at) and refill.at <= at
    }
  }

  first = @fills.partition_point(fill => fill.at <= time)
  for i in reverse first..@fills.size {
    invariant every j in i..@fills.size {
      @fills[j].at > now or not @is_new_grain(height_cm, @fills[j])
    }

    fill = @fills[i]
    if fill.at <= now and height_cm <= fill.level_cm and @follows_a_day_in_air(height_cm, i) {
      return fill.at
    }
  }

  none
}

// Whether, at any of the times, this height was in grain that has been replaced by `now`.
pub fn History.has_old_grain(self, height_cm: Height, times: [Moment], now: Moment) -> Bool {
  claim result == any time in times { @is_old_grain(height_cm, time, now) }

  earliest = times.filter(time => @buries(height_cm, time)).min() else return false
  @has_new_grain(height_cm, earliest, now)
}

fn History.follows_a_day_in_air(self, height_cm: Height, position: Size) -> Bool {
  require position < @fills.size

  claim result == @is_in_air_for_a_day_before(height_cm, @fills[position].at)

  // The fills from `spell_start` to this one left the sensor in the air.
  spell_start = (@fills[..position].find_last_where(fill => height_cm <= fill.level_cm) else -1) + 1
  proof spell_lasts_a_day(self, height_cm, spell_start, position)
  spell_start == 0 or @fills[position].at - @fills[spell_start].at >= 24h
}

spec fn History.is_new_grain(self, height_cm: Int, refill: Fill) -> Bool {
  height_cm <= refill.level_cm and @is_in_air_for_a_day_before(height_cm, refill.at)
}

pub spec fn History.is_old_grain(self, height_cm: Height, time: Moment, now: Moment) -> Bool {
  height_cm <= @level_at(time) and @has_new_grain(height_cm, time, now)
}

spec fn History.is_in_effect(self, fill: Fill, time: Moment) -> Bool {
  fill.at <= time and every other in @fills { other.at <= fill.at or other.at > time }
}

// Whether the level in effect at `time` was recorded after `revision`, and is below this height.
pub spec fn History.is_late_air(self, revision: Size, height_cm: Int, time: Moment) -> Bool {
  any fill in @fills {
    @is_in_effect(fill, time)
      and height_cm > fill.level_cm
      and any i in revision..@recorded.size { @recorded[i] == fill.at }
  }
}

pub spec fn History.has_late_air_between(
  self,
  revision: Size,
  height_cm: Int,
  first: Moment,
  last: Moment,
) -> Bool {
  any time: Moment {
    first <= time <= last and @is_late_air(revision, height_cm, time)
  }
}

// Whether the parts cover this time in order, and the level doesn't change in any of them.
spec fn History.is_cut_up(self, parts: [Span], from: Moment, until: Moment) -> Bool {
  (every part in parts { from <= part.from < part.until <= until and @is_steady(part) })
    and (every j in 0..parts.size {
      every i in 0..j { parts[i].until <= parts[j].from }
    })
    and every time: Moment {
      if from <= time < until {
        any part in parts { part.from <= time < part.until }
      }
    }
}

spec fn History.is_steady(self, span: Span) -> Bool {
  every time: Moment {
    if span.from <= time < span.until { @level_at(time) == @level_at(span.from) }
  }
}

spec fn History.is_in_air_for_a_day_before(self, height_cm: Int, end: Moment) -> Bool {
  every time: Moment {
    if time < end and end - time <= 24h { height_cm > @level_at(time) }
  }
}

spec fn History.is_spell(self, height_cm: Int, start: Int, end: Int) -> Bool {
  0 <= start <= end <= @fills.size
    and (start == 0 or height_cm <= @fills[start - 1].level_cm)
    and every i in start..end { height_cm > @fills[i].level_cm }
}

proof fn spell_lasts_a_day(history: History, height_cm: Height, start: Int, end: Int) {
  require history.is_spell(height_cm, start, end), end < history.fills.size

  claim history.is_in_air_for_a_day_before(height_cm, history.fills[end].at)
    == (start == 0 or history.fills[end].at - history.fills[start].at >= 24h)

  if start > 0 {
    prove height_cm <= history.level_at(history.fills[start].at - 1us)
  }
}
