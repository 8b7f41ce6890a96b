// What the applied text does to every product, whatever is ticked.
import icons { Icon }
import router
import extra/data_table
import ../reports/every_product/figures { ClassRow, ClauseList, Fact, Item, Part }
import ../reports/every_product/report
import ../state/document
import ../state/every_product
import ../state/screens
import ../state/selection
import ../state/typed
import ./downloads

fn download() {
  :done(found) = every_product.progress else return
  name = if document.is_amended { "amended-report" } else { "report" }
  downloads.save(report.as_markdown(found), "{name}-every-product.md")
}

pub view EveryProduct() {
  <header>
    <hgroup class="headline">
      <h2>"Every product"</h2>
      <p>"This is about the applied text, whatever is ticked. {figures.explanation}"</p>
    </hgroup>
    if document.is_amended { <span class="badge warning">"Amended by you"</span> }
    <button class="primary" disabled={every_product.progress is not :done(_)} on.click={download()}>
      <Icon name={icons.download}/>"Download report"
    </button>
  </header>
  if not typed.is_in_use {
    <p class="alert warning" id="unapplied">
      <span>
        "The editor holds a different text, which isn't counted here until it's applied. "
        <a href={screens.link_to(:amend)}>"Open the editor"</a>
      </span>
    </p>
  }
  <div id="progress" role="status">
    match every_product.progress {
      :working => <p class="empty"><span class="spinner"></span>"Working through every product…"</p>
      :failed => <p class="alert danger">
        <span>
          "The part of the page that counts products couldn't be loaded. "
          <button class="link" on.click={every_product.try_again()}>"Try again"</button>
        </span>
      </p>
      :done(_) => <p class="sr-only">"The figures are ready."</p>
    }
  </div>
  if every_product.progress is :done(found) {
    <Parts parts={found.parts}/>
  }
}

// The link that was last followed from here.
var followed: HtmlName? = none

view Parts(parts: [Part]) {
  task come_back {
    if router.arrival is :back_forward and @followed is some(id) { Window.focus(id) }
    @followed = none
  }

  <div class="parts">
    for i, part in parts key i { <PartSheet part={part} id="simplest-{i}"/> }
  </div>
}

view PartSheet(part: Part, id: HtmlName) {
  <section class="sheet" aria-label={part.title}>
    <h3>{part.title}</h3>
    <p class="lead">{part.lead}</p>
    if part.remark is some(remark) { <p class="muted">{remark}</p> }
    if not part.classes.is_empty() { <ClassTable rows={part.classes}/> }
    for i, list in part.lists key i { <Clauses list={list} id="{id}-{i}"/> }
  </section>
}

view ClassTable(rows: List<ClassRow>) {
  live columns = [
    data_table.column("class", "Class", sortable: false, width: 90),
    data_table.column("gaining", "Gain an obligation", sortable: false, width: 88, numeric: true),
    data_table.column("losing", "Lose an obligation", sortable: false, width: 88, numeric: true),
  ]
  live table = data_table.table(rows, row => row.id, @columns, is_paged: false)

  <data_table.Table
    table={@table}
    label="Products that gain or lose an obligation"
    cards={false}
    style.max-width="30rem"
  />
}

view Clauses(list: ClauseList, id: HtmlName) {
  <h4>{list.title}</h4>
  if list.items.is_empty() {
    <p class="muted">{list.if_empty}</p>
  } else {
    <ul aria-label={list.title}>
      for i, item in list.items key i { <Clause item={item} id="{id}-{i}"/> }
    </ul>
  }
}

view Clause(item: Item, id: HtmlName) {
  <li>
    <p class="name">
      <b>{item.number}</b>
      if item.mark is some(mark) { " " <span class="badge warning">{mark}</span> }
    </p>
    if item.earlier_words is some(earlier) {
      <p class="words earlier"><small>"Original: "</small>{earlier}</p>
      <p class="words"><small>"Amended: "</small>{item.words}</p>
    } else {
      <p class="words">{item.words}</p>
    }
    for i, fact in item.facts key i {
      <Figure number={item.number} fact={fact} id="{id}-{i}"/>
    }
  </li>
}

view Figure(number: Text, fact: Fact, id: HtmlName) {
  <p class="fact">
    {fact.text}
    if fact.simplest is some(simplest) {
      " Simplest: "
      <a
        id={id}
        href={selection.link_to(simplest.product, number)}
        on.click={
          // With these keys the browser opens it elsewhere.
          if event.ctrl or event.meta or event.shift or event.alt { return }
          event.prevent_default()
          @followed = id
          selection.follow_link(simplest.product, number, selection.is_keyboard(event))
        }
      >
        {simplest.name}
      </a>
    }
  </p>
}
