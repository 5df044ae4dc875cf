// Who did what on a job, newest first.
import locale
import zone { Zone }
import ../../share/wording { after_name }
import ../../src/history_view { HistoryLine }
import ../../src/jobs
import ./clock { moment_text }

const lines_at_a_time = 30

// A customer can make a history as long as they like, so the screen doesn't wait for it.
pub view HistoryCard(job_id: Text, clocks: Zone) {
  live history = Server.jobs.history(job_id)
  var most_lines = lines_at_a_time

  <section class="card stack">
    <h2>"History"</h2>
    if @history is some(lines) {
      <ol class="history">
        for i, line in lines[..min(lines.size, @most_lines)] key lines.size - i {
          <Line line={line} clocks={clocks}/>
        }
      </ol>
      if lines.size > @most_lines {
        <div><button on.click={@most_lines += lines_at_a_time}>"Show earlier"</button></div>
      }
    }
  </section>
}

view Line(line: HistoryLine, clocks: Zone) {
  <li>
    <p class="action">
      <b>{line.who}</b>
      {after_name(line.now_called, line.story.action)}
    </p>
    <small class="muted">{moment_text(line.at, clock.now, clocks)}</small>
    for i, fact in line.story.facts key i { <p class="fact">{fact}</p> }
    if not line.story.cleared.is_empty() {
      <p class="cleared">"Went back to {locale.list(line.story.cleared)}"</p>
    }
  </li>
}
