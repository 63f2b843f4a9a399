// Puts what the program says of a job into forms that a test can compare.
import ./main { parts_list_for }
import ./scaffold { Mistake }

// The job with the mistake's spot in brackets, and then its message.
pub fn pointed(job: Str, mistake: Mistake) -> Text {
  spot = mistake.spot
  "{job[..spot.start]}[{job[spot.start..spot.end]}]{job[spot.end..]}: {mistake.message}"
}

// The job's mistake, as `pointed` shows it, or "ok" if the job gets a list.
pub fn mistake_or_ok(job: Str) -> Text {
  _ = parts_list_for(job) catch mistake { return pointed(job, mistake) }
  "ok"
}

// The message by itself, or none if the job gets a list.
pub fn error_message(job: Str) -> Text? {
  _ = parts_list_for(job) catch mistake { return mistake.message }
  none
}

// The list's lines, with one space between words, as the model gives them.
pub fn list_lines(job: Str) -> List<Text> {
  parts_list_for(job).lines().map(line => line.words().list().join(" "))
}
