// The wording of what the commands print.
import ./job { Job }

pub fn job_line(id: Int, slot: Job?) -> Text {
  job = slot else return "job {id} empty"
  "job {id} {job.owner} {job.state.name} {job.cpu_seconds}s"
}
