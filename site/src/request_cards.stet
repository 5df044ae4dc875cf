// What has been requested, and what each person has said to it.
import icons { Icon }
import zone { Zone }
import ../../share/approvals { ApprovalView, is_on_hold }
import ../../share/wording { dollars, hours_text }
import ../../src/job_view { JobView, OptionView, RequestView }
import ./clock { moment_text, time_text }
import ./line_drawing { LineDrawing }

pub view RequestCard(request: RequestView, clocks: Zone) {
  <section class="card stack">
    <h2>"What was found"</h2>
    <LineDrawing stretch={request.stretch}/>
    if not request.note.is_blank() { <p class="note">{request.note}</p> }
    <ul class="list options">
      for option in request.options {
        <OptionRow option={option} is_picked={request.picked == option.method}/>
      }
    </ul>
    <p class="shutoff">
      "The water goes off no earlier than "
      <b>{moment_text(request.shutoff.off_from, clock.now, clocks)}</b>
      ", and is back by "
      <b>{time_text(request.shutoff.back_by, clocks)}</b>
      "."
    </p>
  </section>
}

view OptionRow(option: OptionView, is_picked: Bool) {
  <li>
    <div>
      <span>
        <b>"{option.method.label} "</b>
        if is_picked { <span class="badge success">"Owner's pick "</span> }
      </span>
      <small>"{hours_text(option.hours)} without water "</small>
    </div>
    if option.price is some(price) { <span class="price">{dollars(price)}</span> }
  </li>
}

pub view ApprovalsCard(job: JobView, approvals: List<ApprovalView>) {
  <section class="card stack">
    <h2>"Approvals"</h2>
    <ul class="list approvals">
      for approval in approvals { <ApprovalRow job={job} approval={approval}/> }
    </ul>
  </section>
}

view ApprovalRow(job: JobView, approval: ApprovalView) {
  live person = job.people.get(approval.party)
  live is_held = is_on_hold(approval.party, job.progress.at(clock.now))

  <li>
    <div>
      <b>"{approval.party.topic()} "</b>
      <small>"{@person.name}, {approval.party.seat().name} "</small>
      if approval.verdict is :no(some(reason)) { <p class="note">"“{reason}” "</p> }
    </div>
    match approval.verdict {
      // A no outlasts the expiry.
      :no(_) => <span class="badge danger">"No"</span>
      _ if @is_held => <span class="badge danger">"Expired"</span>
      :yes => <span class="badge success"><Icon name={icons.check}/>"Yes"</span>
      :waiting if job.stage is :called_off => <span class="badge">"No answer"</span>
      :waiting => <span class="badge warning">"Waiting"</span>
    }
  </li>
}
