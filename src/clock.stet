// Real time in whole minutes, and the offset tables that turn it into a city's local time.
part proofs/clock

import json { Json }
import time

pub const day = 1440
pub const half_day = 720

// Minutes of real time since 1970 began in UTC.
pub type Minute = Int

// The years 1 to 9998. The spare year at each end keeps every local date within four digits.
pub type InputMinute = Int where -719_162 * day <= it < 2_932_532 * day

// A time that the allowance team supplied.
pub data Instant { minute: InputMinute }

pub Instant is Shown {
  fn text(self) -> Text { "{date_of(@minute)}T{time_of_day(@minute)}Z" }
}

pub Instant is FromText {
  misfit = "must be a whole minute with its offset, such as 2027-03-02T11:00+11:00"

  // Reads RFC 3339, where the seconds may be left out.
  fn read(text: Str) -> Instant? {
    head = try text.slice(0, 16)
    tail = try text.slice(16, text.size)
    moment = try (time.parse(text) else time.parse("{head}:00{tail}"))
    if moment.micros() % 60_000_000 != 0 { return none }
    Instant { minute: try InputMinute.of(moment.micros() / 60_000_000) }
  }
}

pub type MinuteOfDay = Int where 0 <= it < day

// What a wall clock shows.
pub data TimeOfDay { minute: MinuteOfDay }

pub TimeOfDay is Shown {
  fn text(self) -> Text { "{(@minute / 60).zero_pad(2)}:{(@minute % 60).zero_pad(2)}" }
}

pub TimeOfDay is FromText {
  misfit = "must be a time from 00:00 to 23:59"

  fn read(text: Str) -> TimeOfDay? {
    if text.size != 5 { return none }
    parsed = try time.TimeOfDay.parse(text)
    TimeOfDay { minute: parsed.hour * 60 + parsed.minute }
  }
}

// How far a clock is ahead of UTC.
pub data Offset { minutes: time.Offset }

pub Offset is Shown {
  fn text(self) -> Text {
    sign = if @minutes < 0 { "-" } else { "+" }
    "{sign}{TimeOfDay { minute: @minutes.abs() }}"
  }
}

pub Offset is FromText {
  misfit = "must be an offset such as +05:30 or -08:00"

  fn read(text: Str) -> Offset? {
    size = try TimeOfDay.read(try text.slice(1, text.size))
    match text[0] {
      '+' => Offset { minutes: size.minute }
      '-' => Offset { minutes: -size.minute }
      else => none
    }
  }
}

pub data Change { at: Instant, offset: Offset }

// A city's offset from UTC: `offset` at first, and then that of each change from its time on.
pub data OffsetTable { offset: Offset, changes: List<Change> = [] }
  where every i in 1..changes.size { changes[i - 1].at.minute < changes[i].at.minute },
    "must list its changes in order of time"

pub OffsetTable is Json

spec fn show_same_time(a: Offset, b: Offset) -> Bool {
  (a.minutes - b.minutes).floor_mod(1440) == 0
}

// The two clocks change at the same moments, and always show the same time of day.
pub spec fn OffsetTable.is_same_but_for_dates(self, other: OffsetTable) -> Bool {
  show_same_time(@offset, other.offset)
    and @changes.size == other.changes.size
    and (every i, change in @changes {
      change.at == other.changes[i].at and show_same_time(change.offset, other.changes[i].offset)
    })
}

// A stretch of real time during which a clock isn't changed. It doesn't include `end`.
pub data Period { start: Minute, end: Minute, offset: Offset }

fn OffsetTable.changes_by(self, minute: Minute) -> Int {
  claim 0 <= result <= @changes.size
  claim every i in 0..@changes.size { (@changes[i].at.minute <= minute) == (i < result) }

  @changes.partition_point(change => change.at.minute <= minute)
}

// The offset of the last change that has been made by this minute.
pub spec fn OffsetTable.in_force(self, minute: Int) -> Offset {
  @changes.last_where(change => change.at.minute <= minute)?.offset else @offset
}

pub fn OffsetTable.offset_at(self, minute: Minute) -> Offset {
  claim result == @in_force(minute)

  @changes[..@changes_by(minute)].last()?.offset else @offset
}

pub spec fn OffsetTable.keeps_to(self, period: Period) -> Bool {
  every minute in period.start..period.end { @in_force(minute) == period.offset }
}

// Cuts the time from `start` to `end` at each change of the clock.
pub fn OffsetTable.periods(self, start: Minute, end: Minute) -> List<Period> {
  claim result.sum(period => period.end - period.start) == end - start
  claim if start < end {
    every period in result { start <= period.start < period.end <= end }
  }

  // Each minute is in one period, which has the offset that's in force then.
  claim every minute: Int {
    result.count(period => period.start <= minute < period.end) == Int(start <= minute < end)
  }

  claim every period in result { @keeps_to(period) }

  // The cuts depend on when the clock changes, and not on what it changes to.
  spec times = @changes.map(change => Int(change.at.minute))
  spec cuts = times.filter(minute => start < minute < end)
  claim result.map(period => period.start) == [start] + cuts
  claim result.map(period => period.end) == cuts + [end]

  var periods = List<Period>(), rest = Period { start, end, offset: @offset_at(start) }
  first = @changes_by(start)
  for index, change in @changes[first..] {
    invariant rest.end == end and rest.offset == @in_force(rest.start)
    invariant every i in 0..@changes.size {
      (@changes[i].at.minute <= rest.start) == (i < first + index)
    }

    invariant every period in periods { @keeps_to(period) }
    invariant periods.map(period => period.end)
      == times[..first + index].filter(minute => start < minute < end)
    invariant periods.map(period => period.start) + [rest.start]
      == [start] + periods.map(period => period.end)

    if change.at.minute >= end { break }
    periods.push(Period { ..rest, end: change.at.minute })
    rest = Period { start: change.at.minute, end, offset: change.offset }
  }

  periods.push(rest)
  periods
}

// A moment as a city's clocks showed it.
pub data LocalTime { minute: Minute, offset: Offset }

pub LocalTime is Shown {
  fn text(self) -> Text {
    wall = @minute + @offset.minutes
    "{date_of(wall)}T{time_of_day(wall)}{@offset}"
  }
}

pub fn LocalTime.date(self) -> time.Date { date_of(@minute + @offset.minutes) }

pub fn OffsetTable.local(self, minute: Minute) -> LocalTime {
  LocalTime { minute, offset: @offset_at(minute) }
}

fn date_of(wall: Int) -> time.Date { time.Date.from_day_number(wall.floor_div(day)) }

fn time_of_day(wall: Int) -> TimeOfDay { TimeOfDay { minute: wall.floor_mod(day) } }
