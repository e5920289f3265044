// What the map's key and the ledger show, which is read back from the GPU a few times a second.
import ../survey { Reading, Survey }

const survey_gap_ms = 200

pub var reading: Reading? = none

// This and `now` are a frame's times, in milliseconds.
var next_survey = 0.0

pub fn are_due(now: F64) -> Bool { now >= @next_survey }

pub fn update(survey: Survey, now: F64) {
  @next_survey = now + survey_gap_ms
  read_back(survey)
}

action read_back(survey: Survey) {
  skip if running

  @reading = await survey.read_back()
}

pub fn make_due() { @next_survey = 0 }

pub fn drop_reading_under_way() { read_back.stop() }
