// What a day of a migration gathered, and what it cost. The last dusk has all five days.
import ./day_table { DayTable }
import ./logbook
import ./migrating
import ./play
import ./results { ScoreCard }
import ./rules/report { DayReport, Report }

pub view Dusk(report: Report) {
  today = report.days.last() else return

  if report.verdict is some(verdict) {
    // Both buttons throw these results away, so neither is given the focus.
    <section class="dusk final" aria-label="Results" tabindex="-1" autofocus>
      <div class="verdict">
        <ScoreCard score={verdict} period="march"/>
        <p class="share">"You won " <b>"{verdict.percent()}%"</b> " of what bridges could add."</p>
      </div>
      <div class="days">
        <DayTable days={report.days}/>
        <p class="lesson">"The colony arrives with {today.day.next_colony().with_noun("ant")}."</p>
        <Lesson number={report.days.size} entry={today}/>
      </div>
      <WhatNext is_over={true}/>
    </section>
  } else {
    <section class="dusk" aria-label="Dusk">
      <DaySummary number={report.days.size} entry={today}/>
      <WhatNext is_over={false}/>
    </section>
  }
}

view DaySummary(number: Int, entry: DayReport) {
  day = entry.day

  <div class="today">
    <dl aria-label="Day {number}">
      <Figure label="Food" amount="{day.food.with_commas()} mg"/>
      <Figure
        label="Cost"
        amount="{entry.cost.with_commas()} mg"
        class={if entry.cost > 0 { "loss" } else { "gain" }}
      />
      <Figure label="Left behind" amount="{day.left_behind()}"/>
      <Figure label="Hatched" amount="{day.hatched()}"/>
      <Figure label="New colony" amount="{day.next_colony()}"/>
    </dl>
    <Lesson number={number} entry={entry}/>
  </div>
}

view Lesson(number: Int, entry: DayReport) {
  <p class="lesson">
    if entry.cost == 0 {
      "Day {number} was perfectly judged."
    } else {
      "Bridges of "
      <b>{entry.costless.map(ants => "{ants}").join(", ")}</b>
      " would have cost nothing on day {number}."
    }
  </p>
}

view Figure(label: Str, amount: Str, ...div) {<div ...><dt>{label}</dt><dd>{amount}</dd></div>}

view WhatNext(is_over: Bool) {
  shown = play.migration else return

  <div class="next">
    if not is_over {
      <button class="primary" autofocus on.click={migrating.resume(shown)}>"Next day"</button>
    }
    <button on.click={migrating.start_afresh(shown.number)}>"Back to day 1"</button>
    <button
      class.primary={is_over}
      on.click={migrating.start_afresh(logbook.draw_number(other_than: shown.number))}
    >
      "New migration"
    </button>
  </div>
}
