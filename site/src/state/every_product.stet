// Every product's figures for the text in use. They're made in a worker, and only when wanted.
import worker
import ../draft/bundled
import ../reports/every_product/figures { Figures }
import ./document
import ./screens

pub type Progress = working | failed | done(Figures)

// They keep their text, so that they're never shown for another.
data Made { source: Text, figures: Figures }

var latest: Made? = none
var has_failed = false

pub live progress: Progress = if @latest is some(made) and made.source == document.source_in_use {
  :done(made.figures)
} else if @has_failed {
  :failed
} else {
  :working
}

task make_figures {
  run while screens.current is :products and @progress is :working
  restart on document.source_in_use

  source = document.source_in_use
  amendment = if document.is_amended { some(source) } else { none }
  if await worker.run(() => figures.of_texts(bundled.source, amendment)) is some(made) {
    @latest = Made { source, figures: made }
  } else {
    @has_failed = true
  }
}

pub fn try_again() { @has_failed = false }
