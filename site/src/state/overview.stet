// The survey of the text that the page uses. It's made in a worker, and only when it's wanted.
import worker
import ../draft/bundled
import ../reports/survey { Survey }
import ./document
import ./screens

pub type Progress = working | failed | done(Survey)

// It keeps its text, so that it's never shown for another.
data Made { source: Text, survey: Survey }

var latest: Made? = none
var has_failed = false

pub live progress: Progress = if @latest is some(made) and made.source == document.source_in_use {
  :done(made.survey)
} else if @has_failed {
  :failed
} else {
  :working
}

task make_survey {
  run while screens.current is :products and @progress is :working
  restart on document.source_in_use

  source = document.source_in_use
  amendment = if document.is_amended { some(source) } else { none }
  if await worker.run(() => survey.of_texts(bundled.source, amendment)) is some(made) {
    @latest = Made { source, survey: made }
  } else {
    @has_failed = true
  }
}

pub fn try_again() { @has_failed = false }
