// Who did what on a job, newest first.
import locale
import ../../src/history_view { HistoryLine }
import ./clock { moment_text }

pub view HistoryCard(lines: List<HistoryLine>, zone: Str) {
  <section class="card stack">
    <h2>"History"</h2>
    <ol class="history">
      for i, line in lines key lines.size - i {
        <li>
          <p class="action">
            <b>{line.who}</b>
            if line.now_called is some(name) { " (now called {name})" }
            " {line.story.action}"
          </p>
          <small class="muted">{moment_text(line.at, clock.now, zone)}</small>
          for j, fact in line.story.facts key j { <p class="fact">{fact}</p> }
          if not line.story.cleared.is_empty() {
            <p class="cleared">
              "Went back to {locale.list(line.story.cleared.map(party => "the {party.name}"))}"
            </p>
          }
        </li>
      }
    </ol>
  </section>
}
