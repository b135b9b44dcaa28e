// Searches, filters and sorts the list of explanations, and takes a page of it. Only that page's
// rows are ever built, since a long history's would outgrow a request's memory.
import text_search
import extra/data_table { FilterOption, Query, ServerPage }
import extra/data_table/showing { Order, SortKey }
import extra/text_order
import ../share/months { Month }
import ./book { Book }
import ./records { Explanation }
import ./state { State }
import ./summaries { Stage, Summary, stage_of, summarize }

pub data Listing { page: ServerPage<Summary>, choices: Choices }

// The lines and branches that have an explanation, in order of name. Their values are ids.
pub data Choices { lines: List<FilterOption>, branches: List<FilterOption> }

// Where an explanation is among the books.
data Place { book: Size, at: Size }

pub fn of(
  db: State,
  books: [Book],
  query: Query,
  this_month: Month,
  shows_branches: Bool,
) -> Listing {
  choices = choices_in(books)
  found = matching(books, query, this_month, shows_branches)
  page = query.page_of(sorted(found, books, choices, query, this_month))
  rows = page.rows.map(
    it => summarize(db, books[it.book], books[it.book].explanations[it.at], this_month)
  )
  Listing { page: ServerPage { rows, total: page.total, query: page.query }, choices }
}

fn choices_in(books: [Book]) -> Choices {
  var lines = Map<Text, Text>(), branches = Map<Text, Text>()
  for book in books {
    if not book.explanations.is_empty() { branches[book.branch_id] = book.branch.name }
    for saved in book.explanations {
      if not lines.has(saved.line_id) { lines[saved.line_id] = book.line(saved.line_id).name }
    }
  }

  Choices { lines: by_name(lines), branches: by_name(branches) }
}

fn by_name(names: Map<Text, Text>) -> List<FilterOption> {
  var options = names.map((value, label) => FilterOption { value, label })
  text_order.sort_by(edit options, it => it.label)
  options
}

// Gives those that pass the search and the filters, newest first.
fn matching(books: [Book], query: Query, this_month: Month, shows_branches: Bool) -> List<Place> {
  (lines, branches, stages) =
    (query.filter_values("line"), query.filter_values("branch"), query.filter_values("stage"))
  words = query.search_words()
  var found = List<Place>()
  for i, book in books {
    if not passes(branches, book.branch_id) { continue }
    for at, saved in book.explanations {
      stage = stage_of(book, saved, this_month)
      if not (passes(lines, saved.line_id) and passes(stages, stage.name)) { continue }
      text = if words.is_empty() { "" } else { searched_text(book, saved, stage, shows_branches) }
      if words.all(word => text.contains(word)) { found.push(Place { book: i, at }) }
    }
  }

  found.sort_by(it => books[it.book].explanations[it.at].sent_at)
  found.reverse()
  found
}

fn passes(checked: [Text], value: Str) -> Bool { checked.is_empty() or checked.has(value) }

// A search looks in all that a row shows, and finds its last month as 2027-06 too.
fn searched_text(book: Book, saved: Explanation, stage: Stage, shows_branches: Bool) -> Text {
  (line, asked) = (book.line(saved.line_id), saved.terms)
  branch = if shows_branches { book.branch.name[..] } else { "" }
  expected = "{line.unit.show_range(asked.range)} {asked.months_text()} {asked.last_month}"
  text_search.fold("{line.name} {branch} {saved.reason} {expected} {stage.label}")
}

// Those that tie stay in the order that they were found in.
fn sorted(
  found: [Place],
  books: [Book],
  choices: Choices,
  query: Query,
  this_month: Month,
) -> List<Place> {
  (lines, branches) = (positions(choices.lines), positions(choices.branches))
  keys = query.orders("").filter_map(order => {
    column = try SortColumn.from_name(order.field)
    values: List<Int?> = found.map(it => {
      book = books[it.book]
      saved = book.explanations[it.at]
      some(match column {
        :line => lines[saved.line_id]
        :branch => branches[book.branch_id]
        :last_month => this_month.months_until(saved.terms.last_month)
        :stage => Int(stage_of(book, saved, this_month))
      })
    })

    some(SortKey { values, is_descending: order.is_descending })
  })

  Order.by_each(keys, found.size).positions.map(at => found[at])
}

type SortColumn = line | branch | last_month | stage

fn positions(options: [FilterOption]) -> Map<Text, Int> {
  var found = Map<Text, Int>()
  for at, option in options { found[option.value] = at }
  found
}
