import site
import widgets/dialog
import widgets/toasts
import widgets/tooltips
import ./reports/reasons
import ./state/choices
import ./state/document
import ./state/layout
import ./state/results
import ./state/screens { Screen }
import ./views/chooser { Chooser, ChooserButton }
import ./views/downloads
import ./views/draft_map { DraftMap }
import ./views/editor { Editor }
import ./views/every_product { EveryProduct }
import ./views/export_menu { ExportMenu }
import ./views/insight_notes { Welcome }
import ./views/lists { Lists }
import ./views/reader { Reader, TableOfContents }
import ./views/reasons_panel { ReasonsPanel }

const config = site.Config { base: "./", wasm: ["site/src/reports/every_product/figures"] }

// So no file has a name that's too long to save.
claim never uses Files.download except [downloads.save]

// One product's figures would mislead on the screen that's about them all.
live is_about_one = screens.current is not :products

view Page() {
  <div class="page">
    <header class="masthead">
      <span class="seal" aria-hidden="true">"§"</span>
      <hgroup>
        <h1>"Clauses That Apply to Us"</h1>
        <p>{document.standard.preface.heading()}</p>
      </hgroup>
      <nav>
        for screen in Screen.all {
          <a href={screens.link_to(screen)} aria-current={if screen == screens.current { "page" }}>
            {screen.label}
          </a>
        }
      </nav>
    </header>
    if not layout.is_phone and @is_about_one { <div class="sidebar"><Chooser/></div> }
    <main class.alone={not @is_about_one}>
      if @is_about_one {
        <header>
          <Headline/>
          if document.is_amended { <span class="badge warning">"Amended by you"</span> }
          if layout.is_phone { <ChooserButton/> }
          <ExportMenu/>
        </header>
      }
      if document.set_aside_for is some(mistake) {
        <p class="alert warning" id="set-aside" role="status">
          "Your amended draft can't be read, so this is the original. Line {mistake.line}: {mistake.message}"
        </p>
      }
      if @is_about_one { <DraftMap/> }
      match screens.current {
        :shortlist => <div class="workspace"><Lists/><ReasonsPanel><Welcome/></ReasonsPanel></div>
        :read => <div class="workspace">
          <Reader/><ReasonsPanel><TableOfContents/></ReasonsPanel>
        </div>
        :amend => <div class="workspace"><Editor/></div>
        :products => <EveryProduct/>
      }
    </main>
    <dialog.ConfirmDialog/>
    <toasts.ToastList/>
    <tooltips.Tooltips popup_class="tip"/>
  </div>
}

view Headline() {
  <hgroup class="headline" aria-live="polite">
    <h2>
      <strong>{results.clauses(:obligation).size.with_noun("obligation", "obligations")}</strong>
      " in a draft of {results.clause_count.with_noun("clause", "clauses")}"
    </h2>
    <p>{reasons.describe(document.standard.preface, choices.product)}</p>
  </hgroup>
}
