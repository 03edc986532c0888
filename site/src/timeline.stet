// Draws a tip's reports over time, with successes above the line and failures below it. Underneath
// is how well every other turning point would have fitted.
import locale
import time { Date }
import ../../src/reports { ShownReport }
import ../../src/rows { Outcome }
import ./plot { Axis, Step }

// Heights are in pixels, so that dots and labels keep their size at any width.
const lane_height = 15
const label_height = 26
const line_height = 18
const fit_height = 44

data Dot { report: ShownReport, x: F64, lane: Int }

fn dots(axis: Axis, reports: [ShownReport], outcome: Outcome) -> List<Dot> {
  row = reports.filter(report => report.story.outcome == outcome)
  positions = row.map(report => axis.x(report.story.traveled_on))
  lanes = plot.lanes(positions)
  List.filled_by(row.size, i => Dot { report: row[i], x: positions[i], lane: lanes[i] })
}

fn stack_height(row: [Dot]) -> Int {
  (max(row.map(dot => dot.lane).max() else 0, 1) + 2) * lane_height
}

fn percent(x: F64) -> Text { "{x.to_fixed(2)}%" }

// The reports are those that count, with the latest trip first. `back` is the date since which
// the tip has been back.
pub view Timeline(reports: [ShownReport], turn: Date?, back: Date?, today: Date) {
  live earliest_first = reports.reversed()
  live axis = Axis.covering(reports.map(report => report.story.traveled_on), today)
  live steps = plot.steps(@axis, @earliest_first.map(report => report.story))

  <figure class.came-back={back is not none}>
    <Trips axis={@axis} reports={@earliest_first} turn={turn} back={back}/>
    <Fit steps={@steps} turn={turn} back={back}/>
  </figure>
}

view Trips(axis: Axis, reports: [ShownReport], turn: Date?, back: Date?) {
  live successes = dots(axis, reports, :worked)
  live failures = dots(axis, reports, :failed)

  // The two dates may be close together, so each label has a line to itself.
  live top = label_height + if back is none { 0 } else { line_height }
  live middle = @top + stack_height(@successes)
  live bottom = @middle + stack_height(@failures)

  <svg
    class="trips"
    width="100%"
    height={@bottom + label_height}
    role="img"
    aria-label="A timeline of the reports that are listed below, of which {@successes.size} worked and {@failures.size} failed"
  >
    for tick in axis.ticks() key tick.day_number() {
      x = percent(axis.x(tick))
      <line class="grid" x1={x} x2={x} y1={@top} y2={@bottom}/>
      <text class="tick" x={x} y={@bottom + 16}>
        "{locale.month_name(tick.month, short: true)} {tick.year}"
      </text>
    }
    if turn is some(date) {
      (from, until) = (axis.x(date), back.map(it => axis.x(it)) else 100.0)
      <rect
        class="since"
        x={percent(from)}
        y={@top}
        width={percent(until - from)}
        height={@bottom - @top}
      />
      <Marker kind="turn" label={locale.date(date)} x={from} top={4} bottom={@bottom}/>
    }
    if back is some(date) {
      <Marker
        kind="back"
        label="Back {locale.date(date)}"
        x={axis.x(date)}
        top={4 + line_height}
        bottom={@bottom}
      />
    }
    <line class="axis" x1="0" x2="100%" y1={@middle} y2={@middle}/>
    for dot in @successes key dot.report.id {
      <Mark dot={dot} y={@middle - (dot.lane + 1) * lane_height} turn={turn} back={back}/>
    }
    for dot in @failures key dot.report.id {
      <Mark dot={dot} y={@middle + (dot.lane + 1) * lane_height} turn={turn} back={back}/>
    }
  </svg>
  <ul class="legend">
    <li><i class="worked"></i>"Worked, above the line"</li>
    <li><i class="failed"></i>"Failed, below it"</li>
    <li><i></i>"On the wrong side"</li>
  </ul>
}

view Marker(kind: Literal, label: Str, x: F64, top: Int, bottom: Int) {
  <line class="{kind}-line" x1={percent(x)} x2={percent(x)} y1={top} y2={bottom}/>
  <text
    class="{kind}-label"
    x={percent(x)}
    y={top + 12}
    dx={if x > 50.0 { -8 } else { 8 }}
    text-anchor={if x > 50.0 { "end" } else { "start" }}
  >
    {label}
  </text>
}

view Mark(dot: Dot, y: Int, turn: Date?, back: Date?) {
  live story = dot.report.story
  live is_since_back = back is some(date) and @story.traveled_on >= date

  <circle
    class="dot {@story.outcome.name}"
    class.wrong={plot.is_on_wrong_side(@story, turn) and not @is_since_back}
    cx={percent(dot.x)}
    cy={y}
    r="5.5"
    data-tip="{locale.date(@story.traveled_on)}: {@story.outcome.name} for {dot.report.member}"
  />
}

view Fit(steps: [Step], turn: Date?, back: Date?) {
  live most = max(steps.map(step => step.wrong).max() else 0, 1)
  live best_at = steps.find_where(step => step.through == turn) else 0
  var moved_to: Int? = none

  // A report may have been withdrawn since the slider was moved.
  live tried_at = min(@moved_to else @best_at, steps.size - 1)

  <details class="fit">
    <summary>
      if turn is none { "Why is there no turning point?" } else { "Why this date?" }
    </summary>
    <p>
      "We try every date. Failures before it and successes from it on are on the wrong side, and the date with the fewest wins. A tie goes to the later one. "
      if steps.first_where(step => step.through == turn) is some(best) {
        <strong>{describe(best)}</strong>
      }
      if back is not none {
        " That counts the successes since it came back, though the timeline doesn't draw them as wrong."
      }
    </p>
    <svg
      width="100%"
      height={fit_height}
      role="img"
      aria-label="How many reports each date would leave on the wrong side"
    >
      for i, step in steps key i {
        height = 3 + step.wrong * (fit_height - 3) / @most
        <rect
          class="step"
          class.best={step.through == turn}
          class.tried={i == @tried_at}
          x={percent(step.left)}
          width={percent(step.right - step.left)}
          y={fit_height - height}
          height={height}
          data-tip={describe(step)}
        />
      }
    </svg>
    <div class="try">
      <label>
        "Try another date"
        <input
          type="range"
          min="0"
          max={steps.size - 1}
          value={@tried_at}
          on.input={@moved_to = value}
        />
      </label>
      <output>
        if @tried_at != @best_at { {describe(steps[@tried_at])} }
      </output>
    </div>
  </details>
}

fn describe(step: Step) -> Text {
  choice = step.through.map(date => "Stopping on {locale.date(date)}") else "Not stopping at all"
  "{choice} leaves {step.wrong.with_noun("report", "reports")} on the wrong side."
}
