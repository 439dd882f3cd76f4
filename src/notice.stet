// A notice tells the farmer about a bin's silent sensors. This decides when one is due, and what it
// says.
import time
import ./bin { Bin, Name, Position, SilenceHours }
import ./last_reads
import ./silence { Watch }

const least_gap = 24h
const reminder_gap = 168h

// It was handed to the relay at `at`. Each sensor that it named has its `last_read_at` of then.
pub data Notice { at: Moment, named: Map<Position, Moment?> }

// A bin's latest notices, oldest first. While `is_waiting`, it has a job that's trying to send one.
pub data Notices { handed_over: List<Notice> = [], is_waiting: Bool = false }

pub fn Notices.last_at(self) -> Moment? { @handed_over.last()?.at }

fn Notices.has_named(self, watch: Watch, now: Moment) -> Bool {
  @handed_over.any(notice => {
    now - notice.at < reminder_gap
      and notice.named.get((watch.cable, watch.sensor)) is some(last_read_at)
      and last_read_at == watch.last_read_at
  })
}

// The one before it is kept however old it is, since the relay may yet refuse this one.
pub fn Notices.add(edit self, draft: Draft, now: Moment) {
  previous = @handed_over.pop()
  @handed_over.retain(notice => now - notice.at < reminder_gap)
  if previous is some(notice) { @handed_over.push(notice) }
  named = Map.of(draft.named, watch => ((watch.cable, watch.sensor), watch.last_read_at))
  @handed_over.push(Notice { at: now, named })
}

// A notice that's dated in the future, by a clock that has since been set back, counts as handed
// over now.
pub fn Notices.redated(self, now: Moment) -> Notices {
  claim result.handed_over.size == @handed_over.size
  claim every i, was in @handed_over {
    result.handed_over[i] == if was.at > now { Notice { ..was, at: now } } else { was }
  }

  handed_over = @handed_over.map(notice => Notice { ..notice, at: min(notice.at, now) })
  Notices { ..self, handed_over }
}

pub type Extent = some_sensors | whole_bin(last_read_at: Moment?)

// All that a notice's email says.
pub data Draft { bin_name: Name, silence_hours: SilenceHours, named: List<Watch>, extent: Extent }

// Returns none unless a notice is due.
pub fn draft(bin: Bin, watches: [Watch], notices: Notices, now: Moment) -> Draft? {
  claim (result is not none)
    == (not (notices.handed_over.last() is some(last) and now - last.at < 24h)
      and any watch in watches { is_due(watch, notices, now) })
  claim if result is some(found) {
    (every watch in found.named {
      watches.has(watch) and watch.is_silent and not watch.is_muted
    })
      and (every watch in watches {
        if watch.is_silent and not watch.is_muted { found.named.has(watch) }
      })
      and (found.extent is :whole_bin(_))
        == every watch in watches { watch.depth_cm < 0 or watch.is_silent }
  }

  if notices.last_at() is some(last) and now - last < least_gap { return none }
  named = watches.filter(watch => watch.is_silent and not watch.is_muted)
  if named.all(watch => notices.has_named(watch, now)) { return none }
  Draft { bin_name: bin.name, silence_hours: bin.silence_hours, named, extent: extent_of(watches) }
}

fn extent_of(watches: [Watch]) -> Extent {
  var latest: Moment? = none
  for watch in watches {
    if watch.depth_cm < 0 { continue }
    if not watch.is_silent { return :some_sensors }
    latest = last_reads.later(latest, watch.last_read_at)
  }

  :whole_bin(latest)
}

pub fn Draft.subject(self) -> Text { "No readings from bin {@bin_name}" }

pub fn Draft.text(self, bin: Bin) -> Text {
  if @extent is :whole_bin(last_read_at) {
    return "Every buried sensor in bin {@bin_name} is silent, and has been for {@silence_hours} hours or more.\n"
      + "Last read: {describe(last_read_at)}\n\nCheck the reader and its key.\n"
  }

  var text =
    "These sensors in bin {@bin_name} have been silent for {@silence_hours} hours or more.\n\n"
  for watch in @named {
    sensor = bin.describe_sensor(watch.cable, watch.sensor, watch.depth_cm)
    text.add("{sensor}. Last read: {describe(watch.last_read_at)}\n")
  }

  text + "\nYou'll be reminded each week, unless you mute them.\n"
}

fn describe(last_read_at: Moment?) -> Text { time.format_http(last_read_at else return "never") }

// ## What the claims mean

pub spec fn is_due(watch: Watch, notices: Notices, now: Moment) -> Bool {
  watch.is_silent and not watch.is_muted and every notice in notices.handed_over {
    now - notice.at >= 7 * 24h
      or not notice.named.has((watch.cable, watch.sensor))
      or notice.named[(watch.cable, watch.sensor)] != watch.last_read_at
  }
}
