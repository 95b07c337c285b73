// What a day of a migration gathered, and what it cost.
import ./logbook
import ./play
import ./rules/report { DayReport, Report }

pub view Dusk(report: Report) {
  today = report.days.last() else return

  <section class="dusk" aria-label="Dusk">
    <DaySummary number={report.days.size} entry={today}/>
    <WhatNext is_over={report.verdict is not none}/>
  </section>
}

view DaySummary(number: Int, entry: DayReport) {
  day = entry.day

  <div class="today">
    <dl aria-label="Day {number}">
      <Figure label="Food" amount="{day.food.with_commas()} mg"/>
      <Figure
        label="Cost"
        amount="{entry.cost.with_commas()} mg"
        class={if entry.cost > 0 { "loss" } else { "gain" }}
      />
      <Figure label="Left behind" amount="{day.left_behind()}"/>
      <Figure label="Hatched" amount="{day.hatched()}"/>
      <Figure label="New colony" amount="{day.next_colony()}"/>
    </dl>
    <p class="lesson">
      if entry.cost == 0 {
        "Day {number} was perfectly judged."
      } else {
        "Bridges of "
        <b>{entry.costless.map(ants => "{ants}").join(", ")}</b>
        " would have cost nothing."
      }
    </p>
  </div>
}

view Figure(label: Str, amount: Str, ...div) {<div ...><dt>{label}</dt><dd>{amount}</dd></div>}

view WhatNext(is_over: Bool) {
  number = play.migration?.number else return

  <div class="next">
    if not is_over {
      <button class="primary" autofocus on.click={play.start_over()}>"Next day"</button>
    }
    <button on.click={play.set_out(number)}>"Back to day 1"</button>
    <button
      class.primary={is_over}
      on.click={play.set_out(logbook.draw_number(other_than: number))}
    >
      "New migration"
    </button>
  </div>
}
