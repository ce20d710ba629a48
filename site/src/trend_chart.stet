// A request's strength over time, in front of what it would have if no vote ever faded. The
// drawing's units are days and points, and it's stretched to fit.
import locale
import ../../share/fading { full_strength }
import ../../src/state { Sample, Trend }
import ./words

// A sample, and the days that it covers, counted from the chart's first.
data Column { key left: Int, right: Int, sample: Sample, is_forecast: Bool }

pub view TrendChart(trend: Trend) {
  live columns = lay_out(trend)
  live past = @columns.filter(column => not column.is_forecast)
  var chosen_day: Int? = none

  first = @columns.first() else return
  today = @past.last() else return
  last = @columns.last() else return
  top = max(1, if_none_faded(today))
  day = @chosen_day else today.left
  readout = tip(@columns.last_where(column => column.left <= day) else first)

  <section class="trend">
    <h2>"Strength over time"</h2>
    <ul class="legend">
      <li><span class="present"></span>"Strength"</li>
      if last.is_forecast {
        <li><span class="today"></span>"Today"</li>
        <li><span class="forecast"></span>"If nobody renews"</li>
      }
      <li><span class="ever"></span>"Everyone who ever voted, at six points each"</li>
    </ul>
    <div class="plot">
      <div class="scale"><span>{top}</span><span>"0"</span></div>
      <svg
        viewBox="0 0 {last.right} {top}"
        preserveAspectRatio="none"
        role="img"
        aria-label={summary(@past)}
      >
        <path class="ever" d={area(@columns, top, if_none_faded)}/>
        <path class="present" d={area(@past, top, strength)}/>
        <path class="forecast" d={area(@columns.filter(it => it.is_forecast), top, strength)}/>
        if last.is_forecast {
          <line class="today" x1={today.right} x2={today.right} y2={top}/>
        }
        for column in @columns {
          <rect
            x={column.left}
            width={column.right - column.left}
            height={top}
            data-tip={tip(column)}
          />
        }
      </svg>
      <div class="dates">
        <span>{locale.date(first.sample.day)}</span><span>{locale.date(last.sample.day)}</span>
      </div>
      <input
        type="range"
        aria-label="Day on the chart"
        aria-valuetext={readout}
        min="0"
        max={last.left}
        value={day}
        on.input={@chosen_day = value}
      />
    </div>
    <small class="readout muted">{readout}</small>
  </section>
}

fn strength(column: Column) -> Int { column.sample.support.strength }
fn if_none_faded(column: Column) -> Int { column.sample.support.ever_voted * full_strength }

fn lay_out(trend: Trend) -> List<Column> {
  samples = trend.past + trend.forecast
  first = samples.first() else return []
  edges = samples.map(sample => Int(sample.day.day_number()) - first.day.day_number())
  List.filled_by(samples.size, i => Column {
    left: edges[i],
    right: edges.get(i + 1) else (edges[i] + 1),
    sample: samples[i],
    is_forecast: i >= trend.past.size,
  })
}

// The outline of these columns, as a staircase with a step wherever their height changes.
fn area(columns: [Column], top: Int, height_of: fn(Column) -> Int) -> Text {
  [first, ..] = columns else return ""
  var path: Text = "M{first.left} {top}", height = 0, right = first.right
  for column in columns {
    if height_of(column) != height {
      height = height_of(column)
      path.add(" H{column.left} V{top - height}")
    }

    right = column.right
  }

  "{path} H{right} V{top} Z"
}

fn tip(column: Column) -> Text {
  ending: Text = if column.is_forecast {
    "if nobody renews"
  } else {
    "and {column.sample.support.ever_voted} had voted"
  }

  "{locale.date(column.sample.day)}: {words.points(strength(column))}, {ending}"
}

fn summary(past: [Column]) -> Text {
  peak = past.max_by(strength) else return ""
  "It reached {words.points(strength(peak))} on {locale.date(peak.sample.day)}."
}
