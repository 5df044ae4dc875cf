// One job, as its plumber, its boss, its owner or a tenant sees it.
import ../../share/progress { Status }
import ../../src/job_view { JobView }
import ../../src/jobs
import ./answer_card { AnswerCard, questions_to_answer }
import ./call_links { CallLinks }
import ./clock
import ./crew_controls { NextStep, OtherSteps }
import ./headline { Headline, StatusBadge }
import ./history_card { HistoryCard }
import ./layout { Shell }
import ./request_cards { ApprovalsCard, RequestCard }

view JobScreen(id: Text) at "/jobs/{id}" in Shell {
  live job = await Server.jobs.one(id)
  live status = @job.progress.at(clock.now)
  live clocks = clock.clocks_in(@job.zone)
  live is_far_away = clock.device_differs(clock.now, @clocks)

  <title>{@job.address}</title>
  <section class="ground ground-{@status.tone}">
    <header>
      <h1>{@job.address}</h1>
      if @job.is_sample { <span class="badge">"Sample"</span> }
      <StatusBadge status={@status}/>
    </header>
    <Headline job={@job}><GoToQuestions job={@job} status={@status}/></Headline>
    if @is_far_away {
      <p class="muted">"Times are those at the house ({@job.zone})."</p>
    }
    <div class="next-step">
      if @job.seat.runs_job { <NextStep job={@job} status={@status}/> }
      <CallLinks job={@job}/>
    </div>
  </section>
  if @job.seat.runs_job and @job.stage is :open { <OtherSteps job={@job}/> }
  if @job.request is some(request) {
    <div class="pair">
      <div class="stack">
        // The boss and the owner should read what was found before they answer.
        if @job.seat is :tenant { <OwnQuestions job={@job}/> }
        <RequestCard request={request} clocks={@clocks}/>
      </div>
      <div class="stack">
        if @job.seat is not :tenant { <OwnQuestions job={@job}/> }
        <ApprovalsCard job={@job} approvals={request.approvals}/>
        <HistoryCard job_id={id} clocks={@clocks}/>
      </div>
    </div>
  } else {
    <HistoryCard job_id={id} clocks={@clocks}/>
  }
}

view OwnQuestions(job: JobView) {
  if not job.questions.is_empty() {
    <div id="questions" class="stack" tabindex="-1">
      for question in job.questions { <AnswerCard job={job} question={question}/> }
    </div>
  }
}

// On a phone, the questions are below the first screen.
view GoToQuestions(job: JobView, status: Status) {
  live unanswered = questions_to_answer(job, status)

  if @unanswered > 0 {
    <div class="next-step">
      <button
        class="primary big"
        on.click={
          Window.focus("questions")
          Window.scroll_to("questions")
        }
      >
        if @unanswered == 1 { "Go to your question" } else { "Go to your questions" }
      </button>
    </div>
  }
}
