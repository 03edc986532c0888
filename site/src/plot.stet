// Works out where things go on a timeline. Positions are percentages of its width.
part lemmas/plot

import time { Date }
import ../../share/trips { Trip, on_wrong_side }
import ../../src/rows { Story }

pub data Axis { first_day: Int, last_day: Int } where @first_day < @last_day

// Covers all of the dates and today, with a margin at each end.
pub fn Axis.covering(dates: [Date], today: Date) -> Axis {
  days = dates.map(date => Int(date.day_number()))
  last = max(days.max() else 0, today.day_number())
  first = min(days.min() else last, last - 60)
  margin = (last - first) / 30
  Axis { first_day: first - margin, last_day: last + margin }
}

pub fn Axis.x(self, date: Date) -> F64 {
  100.0 * F64(date.day_number() - @first_day) / F64(@last_day - @first_day)
}

const most_ticks = 6

// The starts of some evenly spaced months, leaving out any whose label would be cut off.
pub fn Axis.ticks(self) -> List<Date> {
  first_year = Date.from_day_number(@first_day).year
  last_year = Date.from_day_number(@last_day).year
  var months = List<Date>()
  for year in first_year..=last_year {
    for month in 1..=12 {
      if Date.of(year, month, 1) is some(date) and 5.0 < @x(date) < 95.0 { months.push(date) }
    }
  }

  step = [1, 2, 3, 6, 12, 24].first_where(it => months.size <= it * most_ticks) else 60
  months.filter(date => (Int(date.year) * 12 + date.month - 1) % step == 0)
}

pub const most_lanes = 8
const dot_width = 2.2

// Stacks dots that would overlap, and returns each one's lane, counting from the axis. The
// positions have to be in order. Dots do overlap once a stack is full.
pub fn lanes(positions: [F64]) -> List<Int> {
  var free_from = List.filled(most_lanes, 0.0), chosen = List<Int>()
  for at, x in positions {
    lane = free_from.find_where(edge => edge <= x) else at % most_lanes
    free_from[lane] = x + dot_width
    chosen.push(lane)
  }

  chosen
}

// How many reports a turning point would leave on the wrong side, on any day after the previous
// step's and up to `through`. That's none for the last step, where the tip hasn't stopped.
pub data Step { through: Date?, left: F64, right: F64, wrong: Int }

// The stories may be in any order.
pub fn steps(axis: Axis, stories: [Story]) -> List<Step> {
  // Each step has the count by which the server would judge any of its days.
  claim every at in 0..result.size { fits(result, at, stories) }
  claim every story in stories { result.any(step => step.through == story.traveled_on) }
  claim result.last() is some(step) and step.through is none

  in_order = stories.sorted_by(story => story.traveled_on.day_number())
  var found = List<Step>(), left = 0.0, wrong = in_order.count(story => story.outcome is :worked)
  for done, story in in_order {
    invariant wrong
      == in_order[..done].count(it => it.outcome is :failed)
        + in_order[done..].count(it => it.outcome is :worked)
    invariant if done == 0 {
      found.is_empty()
    } else {
      found.last()?.through == in_order[done - 1].traveled_on
    }

    invariant every at in 0..found.size { fits(found, at, stories) }
    invariant every earlier in in_order[..done] {
      found.any(step => step.through == earlier.traveled_on)
    }

    if found.last()?.through != story.traveled_on {
      proof counts_between(stories, in_order, done)
      right = axis.x(story.traveled_on)
      found.push(Step { through: story.traveled_on, left, right, wrong })
      left = right
    }

    wrong += if story.outcome is :worked { -1 } else { 1 }
  }

  proof counts_between(stories, in_order, in_order.size)
  found.push(Step { through: none, left, right: 100.0, wrong })
  found
}

spec fn trip_of(story: Story) -> Trip {
  Trip { member_id: "", day: story.traveled_on.day_number(), worked: story.outcome is :worked }
}

spec fn fits(chart: [Step], at: Int, stories: [Story]) -> Bool {
  require 0 <= at < chart.size

  every day: Int {
    if (at == 0 or chart[at - 1].through is some(earlier) and earlier.day_number() < day)
        and (chart[at].through is none
          or chart[at].through is some(last) and day <= last.day_number()) {
      chart[at].wrong == on_wrong_side(stories.map(trip_of), day)
    }
  }
}

pub fn is_on_wrong_side(story: Story, turning_point: Date?) -> Bool {
  claim if turning_point is some(turn) {
    Int(result) == on_wrong_side([trip_of(story)], turn.day_number())
  } else {
    result == (story.outcome is :failed)
  }

  has_stopped = turning_point is some(turn) and story.traveled_on >= turn
  has_stopped == (story.outcome is :worked)
}
