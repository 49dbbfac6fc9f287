// Charts the spread of demand, above the past days that it came from.
import ./histogram { Bar, Histogram, histogram }
import ./history { Day, Diners, History, portions_for }
import ./spread { Spread, chance }
import ./words

// With fewer days than this, the page warns that the spread is likely to be too narrow.
const enough_days = 5

pub view DemandChart(spread: Spread, past: History, headcount: Diners, cooked: Int) {
  live sales = past.days.map(day => portions_for(day.share(), headcount))
  live chart = histogram(spread, cooked, @sales)
  live likely = words.portion_range(spread.percentile(10), spread.percentile(90))
  live sellout_chance = spread.chance_above(cooked)

  <section class="panel" aria-labelledby="demand">
    <hgroup>
      <h2 id="demand">"How many will want it"</h2>
      <p>"At least eight days in ten, diners will ask for {@likely}."</p>
    </hgroup>
    <div class="plot" role="img" aria-label="The spread of demand, in portions">
      <Bars chart={@chart} whole={spread.weight} cooked={cooked}/>
      <div class="axis">
        for tick in @chart.ticks() { <span style.left="{@chart.position(tick)}%">{tick}</span> }
      </div>
      <PastDays chart={@chart} days={past.days} headcount={headcount}/>
    </div>
    <ul class="legend">
      <li><i class="covered"></i>"Enough: {100 - @sellout_chance}%"</li>
      <li><i class="short"></i>"Sells out: {@sellout_chance}%"</li>
      <li><i class="day"></i>"A past day, at today’s headcount"</li>
      <li><i class="day sold-out"></i>"Sold out, so demand was higher"</li>
    </ul>
    if past.days.size < enough_days {
      <p class="alert warning">
        "This rests on only {words.days(past.days.size)}. Real demand probably varies more."
      </p>
    }
    <details>
      <summary>"Show each bar’s chance"</summary>
      <ul class="chances">
        for line in @chart.bars.filter_map(bar => describe(bar, spread.weight)) { <li>{line}</li> }
      </ul>
    </details>
  </section>
}

view Bars(chart: Histogram, whole: Int, cooked: Int) {
  live tallest = F64(chart.bars.map(bar => bar.covered + bar.short).max() else 1)
  live line = chart.position(cooked)

  <div class="bars">
    for at, bar in chart.bars key at {
      <div class="bin" data-tip={describe(bar, whole)}>
        <div class="short" style.height="{100.0 * F64(bar.short) / @tallest}%"></div>
        <div class="covered" style.height="{100.0 * F64(bar.covered) / @tallest}%"></div>
      </div>
    }
    <div class="cooked" class.flipped={@line > 70.0} style.left="{@line}%">
      <span>
        if cooked < chart.from { "← " }
        "{cooked.with_commas()} cooked"
        if cooked > chart.to { " →" }
      </span>
    </div>
  </div>
}

fn describe(bar: Bar, whole: Int) -> Text? {
  percent = chance(bar.covered + bar.short, whole)
  if percent == 0 { return none }
  "{words.portion_range(max(0, bar.from + 1), bar.to)}: {percent}% of days"
}

view PastDays(chart: Histogram, days: [Day], headcount: Diners) {
  <div class="past">
    for day in days key day.date {
      <i
        class="day"
        class.sold-out={day.sold_out}
        style.left="{chart.position(portions_for(day.share(), headcount))}%"
      ></i>
    }
  </div>
}
