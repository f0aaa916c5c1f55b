// How one round went.
import locale
import ../../src/desk { Report }
import ./layout { Stat, percentage }

pub view RoundReport(report: Report, zone: Str) {
  live empty_inboxes = report.inbox_sizes.first() else 0

  <dl class="stats">
    <Stat label="Pitches delivered" figure={report.delivered.with_commas()}/>
    <Stat
      label="Buyers reached"
      figure="{(report.buyers - @empty_inboxes).with_commas()} of {report.buyers.with_commas()}"
    />
    <Stat label="Leads" figure={report.interested.with_commas()}/>
    <Stat label="Interest" figure={percentage(report.interested, report.delivered)}/>
  </dl>
  <div class="columns" style.--gap="3rem">
    <section class="wide">
      <h2>"How full the inboxes were"</h2>
      <InboxChart counts={report.inbox_sizes}/>
    </section>
    <section>
      <h2>"How it settled"</h2>
      <ul class="list steps">
        <li><div>"Pitches that took part"</div><b>{report.pitches.with_commas()}</b></li>
        <li><div>"Offers to buyers"</div><b>{report.offers.with_commas()}</b></li>
        <li>
          <div>"Turned away, to try elsewhere"</div>
          <b>{(report.offers - report.delivered).with_commas()}</b>
        </li>
        <li><div>"Held to the end"</div><b>{report.delivered.with_commas()}</b></li>
      </ul>
      <small class="muted">
        "Started {locale.date_time(report.started, zone: zone)}, show time."
      </small>
    </section>
  </div>
}

// `counts` has the number of buyers who got no pitches, one, two and so on.
view InboxChart(counts: List<Int>) {
  live tallest = max(1, counts.max() else 0)

  <ol class="chart">
    for size, count in counts key size {
      <li aria-label="{count.with_noun("buyer", "buyers")} got {size.with_noun("pitch", "pitches")}">
        <div class="track">
          <span class="count">
            {if count > 0 { count.with_commas() } else { "" }}
          </span>
          <span
            class="bar"
            class.empty-handed={size == 0}
            style.height="{count * 100 / @tallest}%"
          ></span>
        </div>
        <span class="size">"{size}"</span>
      </li>
    }
  </ol>
  <small class="muted axis">"Buyers, by how many pitches they got"</small>
}
