// The first screen has the jobs that concern this person.
import ../../src/jobs
import ./layout { Shell }

view HomeScreen() at "/" in Shell {
  live mine = await Server.jobs.mine()

  <h1>"Your jobs"</h1>
  if @mine.is_empty() { <p class="empty">"There's no digging going on."</p> }
  <ul class="list">
    for job in @mine { <li><h2>{job.address}</h2></li> }
  </ul>
}
