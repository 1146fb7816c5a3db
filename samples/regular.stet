// Very regular surveys, for the tests and the scripts. They're the hardest to fit, since so many
// units are alike that the best fit only just leaves many overlaps empty.

import turnbull { Bracket, Unit }

// One bracket starts on each day. If `days` is a multiple of `width`, the best fit has equal shares
// on just the days before each multiple, such as (3, 4] and (7, 8] for a width of 4.
pub fn chain(days: Size, width: Int) -> List<Bracket> {
  List.filled_by(days, day => Bracket.between(F64(day), F64(day + width)))
}

// Short brackets start on every day, and a long one on every few days.
pub data TwoSchedules {
  days: Int,
  short_width: F64,
  short_copies: Size = 1,
  // How far into its day a short bracket starts.
  short_offset: F64 = 0.0,
  long_width: F64,
  long_every: Int,
}

pub fn TwoSchedules.brackets(self) -> List<Bracket> {
  var observed = List<Bracket>()
  for day in 0..@days {
    (start, short_start) = (F64(day), F64(day) + @short_offset)
    observed.grow_by(@short_copies, Bracket.between(short_start, short_start + @short_width))
    if day % @long_every == 0 { observed.push(Bracket.between(start, start + @long_width)) }
  }

  observed
}

// Units enter on every day and outlast a short watch, while another fails on every few days.
pub data DailyEntries {
  days: Int,
  entering_daily: Size = 1,
  watched_for: Int,
  failure_every: Int,
  failure_width: Int,
  // How many days before its bracket a unit that fails had entered. None enters before day 0.
  failure_lead: Int,
  // These are watched from day 0 until 40 days after the last.
  survivors: Size = 1,
}

pub fn DailyEntries.units(self) -> List<Unit> {
  var units = List.filled(@survivors, Unit(Bracket.after(F64(@days + 40)), 0.0))
  for day in 0..@days {
    units.grow_by(@entering_daily, Unit(Bracket.after(F64(day + @watched_for)), F64(day)))
    if day % @failure_every == 0 {
      failed = Bracket.between(F64(day), F64(day + @failure_width))
      units.push(Unit(failed, F64(max(0, day - @failure_lead))))
    }
  }

  units
}
