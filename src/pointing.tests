import ./scaffold { Mistake }

// The job with the mistake's spot in brackets, and then its message.
pub fn pointed(job: Str, mistake: Mistake) -> Text {
  spot = mistake.spot
  "{job[..spot.start]}[{job[spot.start..spot.end]}]{job[spot.end..]}: {mistake.message}"
}
