// The state of the interface, and what the student can do to it. It knows nothing about the screen.
import unicode
import ./amounts
import ./book { AssumptionId, Book, FormulaId, QuantityId }
import ./numbers { Numbers, are_all_picked }
import ./page { Page, Topic }
import ./pages
import ./problem { Problem }
import ./reading { is_well_read }
import ./shortlist { is_within_a_pick }
import ./wording

// The three lists on the home screen.
pub type Pane = quantities | assumptions | formulas

// The selected link on a page, and the first row that's on the screen.
pub data Place {
  link: Size = 0,
  top: Size = 0,
  missing: Topic? = none,      // A pick took this off the page. It stays selected until she moves.
  is_rewritten: Bool = false,  // The page was written again, so `top` may no longer show the link.
}

// Her place, in terms that outlast a pick. That rewrites the chain, which is near the top of a
// page, so links are counted from the end.
data Bookmark { selected: Topic, from_end: Int, top: Size }

// A page that she has opened, and her place on any page that she opened it from.
data Visit { topic: Topic, return_to: Bookmark?, routes_seen: List<FormulaId> = [] }

// What she has typed to find something, and the match that's selected.
pub data Query { typed: Text = "", selected: Size = 0 }

// The number that she's typing, and why it was refused, if it was.
pub data Prompt { quantity: QuantityId, typed: Text = "", refusal: Text = "" }

pub type App {
  pub readonly problem: Problem,
  pub readonly numbers: Numbers,
  pub pane: Pane = :quantities,
  pub cursors: [Size; 3] = [0; 3],  // The selected row of each pane.
  pub notice: Text = "",            // It's shown until the next key.
  pub query: Query? = none,
  pub prompt: Prompt? = none,
  pub shows_help: Bool = false,
  wants_whole_book: Bool = false,
  trail: List<Visit> = [],
  pub readonly page: Frozen<Page>? = none,  // The last visit's. It's none on the home screen.
  pub place: Place = Place {},
}
  // The open page never goes stale, so it can't show a chain from picks that she has dropped, or an
  // answer from numbers that she has changed.
  claim every method {
    if is_fresh(old @page, old @problem, old @numbers, old @trail) {
      is_fresh(@page, @problem, @numbers, @trail)
    }
  }
  // Only a page that still has a chain leaves out formulas, so "No chain leads to" is about them
  // all.
  claim every method {
    if is_fresh(old @page, old @problem, old @numbers, old @trail)
        and skips_only_for_chains(old @problem, old @trail) {
      skips_only_for_chains(@problem, @trail)
    }
  }
  // A quantity that she has dropped has no number.
  claim every method {
    if are_all_picked(old @numbers, old @problem) { are_all_picked(@numbers, @problem) }
  }

spec fn skips_only_for_chains(problem: Problem, trail: [Visit]) -> Bool {
  every visit in trail {
    visit.routes_seen.is_empty() or every given: Numbers {
      if pages.write(problem, given, visit.topic, visit.routes_seen) returns written {
        written.chain_end is not none
      }
    }
  }
}

spec fn is_fresh(page: Frozen<Page>?, problem: Problem, given: Numbers, trail: [Visit]) -> Bool {
  visit = trail.last() else return page is none
  page is some(open)
    and if pages.write(problem, given, visit.topic, visit.routes_seen) returns written {
      open.value == written
    }
}

pub fn App.new(take book: Book) -> App {
  proved require is_well_read(book)
  claim is_fresh(result.page, result.problem, result.numbers, result.trail)
  claim result.trail.is_empty() and are_all_picked(result.numbers, result.problem)

  problem = Problem.new(Frozen.of(book))
  App { numbers: numbers.from_book(problem), problem }
}

// There's nothing to narrow the book by until she has picked something.
pub fn App.shows_whole_book(self) -> Bool { @wants_whole_book or not @problem.has_picks() }

pub fn App.rows(self, pane: Pane) -> List<Topic> {
  claim if pane is :formulas {
    every id: FormulaId {
      result.has(:formula(id))
        == (@problem.book.formulas.get(Int(id)) is some(formula)
          and (@shows_whole_book() or is_within_a_pick(@problem, formula)))
    }
  }

  book = @problem.book.value
  match pane {
    :quantities =>
      List.filled_by(book.quantities.size, at => Topic.quantity(QuantityId.at(book.quantities, at)))
    :assumptions => List.filled_by(book.assumptions.size, at => {
      Topic.assumption(AssumptionId.at(book.assumptions, at))
    })
    :formulas if @shows_whole_book() => shortlist.whole_book(@problem).map(id => Topic.formula(id))
    :formulas => shortlist.narrowed(@problem).map(id => Topic.formula(id))
  }
}

pub fn App.selected(self) -> Topic? {
  if @page is some(open) {
    return @place.missing else open.links.get(@place.link)?.topic
  }

  @rows(@pane).get(@cursors[Int(@pane)])
}

pub fn App.open_selected(edit self) { @open(@selected() else return) }

// Moves to a topic's row, ready to pick it. A formula's row may be narrowed away, so that's opened.
pub fn App.jump_to(edit self, topic: Topic) {
  match topic {
    :quantity(id) => (@pane, @cursors[Int(Pane.quantities)]) = (:quantities, Int(id))
    :assumption(id) => (@pane, @cursors[Int(Pane.assumptions)]) = (:assumptions, Int(id))
    :formula(_) => @open(topic)
  }
}

fn App.open(edit self, topic: Topic) {
  @trail.push(Visit { topic, return_to: @bookmark() })
  @place = Place {}
  @write_page()
}

pub fn App.can_change_chain(self) -> Bool { @page?.chain_end is not none }

// Shows a chain that ends with another formula. After the last, it goes back to the first.
pub fn App.next_chain(edit self) {
  shown = @page?.chain_end else return
  @trail[@trail.size - 1].routes_seen.push(shown)
  @place = Place {}
  @write_page()
  if @can_change_chain() { return }

  @trail[@trail.size - 1].routes_seen.clear()
  @write_page()
  @notice = "No other chain was found, so this is the first one."
}

pub fn App.go_back(edit self) {
  left = @trail.pop() else return
  @write_page()
  @return_to(left.return_to)
}

pub fn App.go_home(edit self) {
  @trail.clear()
  @write_page()
}

// A page depends on her picks and numbers, so it's written again whenever they may have changed.
fn App.write_page(edit self) {
  claim is_fresh(@page, @problem, @numbers, @trail)

  @page = @trail.last()
    .map(visit => Frozen.of(pages.write(@problem, @numbers, visit.topic, visit.routes_seen)))
}

// Returns none on the home screen, whose lists have cursors of their own.
fn App.bookmark(self) -> Bookmark? {
  open = try @page
  Bookmark { selected: try @selected(), from_end: open.links.size - @place.link, top: @place.top }
}

// Selects what she had selected, at the nearest link to it.
fn App.return_to(edit self, bookmark: Bookmark?) {
  (some(open), some(mark)) = (@page, bookmark) else return
  expected = open.links.size - mark.from_end
  positions = List.filled_by(open.links.size, at => at)
  nearest = positions.min_by(at => (open.links[at].topic != mark.selected, (at - expected).abs()))
  link = nearest else 0
  missing = if open.links.get(link)?.topic == mark.selected { none } else { mark.selected }
  @place = Place { link, top: mark.top, missing, is_rewritten: true }
}

pub fn App.toggle_whole_book(edit self) {
  @wants_whole_book = not @wants_whole_book
  @cursors[Int(Pane.formulas)] = 0
}

// Picks the selected quantity or assumption, or drops it.
pub fn App.toggle_selected(edit self) {
  topic = @selected() else return
  bookmark = @bookmark()
  match topic {
    :quantity(id) => {
      @problem.toggle_quantity(id)
      numbers.forget_typed(edit @numbers, @problem, id)
    }
    :assumption(id) => {
      dropped = wording.assumption_names(@problem.book.value, @problem.rivals(id))
      @problem.toggle_assumption(id)
      if not dropped.is_empty() {
        @notice = "Dropped {dropped}, which can't hold with {@problem.book.assumptions[id].name}."
      }
    }
    :formula(_) => return
  }

  @after_picking()
  @return_to(bookmark)
}

pub fn App.ask_for_number(edit self) {
  if @selected() is some(:quantity(id)) { @prompt = Prompt { quantity: id } }
}

// Keeps the number in the prompt and picks its quantity, or else leaves the prompt open with the
// reason.
pub fn App.enter_number(edit self) {
  // A refusal changes no pick, number or page.
  claim if @prompt is not none { identical(self, App { ..old self, prompt: @prompt }) }

  // It touches no other quantity, and no assumption.
  claim identical(@problem.picked, old @problem.picked)
  claim identical(@problem.assumed, old @problem.assumed)
  claim every other: QuantityId {
    old @prompt?.quantity == other
      or (identical(@numbers.get(other), (old @numbers).get(other))
        and @problem.known.has(other) == (old @problem).known.has(other))
  }

  Prompt { quantity: id, typed, .. } = @prompt else return
  bookmark = @bookmark()
  if unicode.trim(typed).is_empty() {
    numbers.forget_typed(edit @numbers, @problem, id)
  } else {
    @numbers[id] = amounts.read_typed(@problem.book.quantities[id], typed) catch e {
      @prompt = Prompt { quantity: id, typed, refusal: e.reason }
      return
    }
  }

  // Only a new pick starts the chains again.
  if @numbers.has(id) and not @problem.known.has(id) {
    @problem.toggle_quantity(id)
    @after_picking()
  } else {
    @write_page()
  }

  @prompt = none
  @return_to(bookmark)
}

pub fn App.clear_picks(edit self) {
  @problem = Problem.new(@problem.book)
  @numbers = numbers.from_book(@problem)
  @after_picking()
}

// Every list and chain starts again, since the best one may now be another.
fn App.after_picking(edit self) {
  claim every visit in @trail { visit.routes_seen.is_empty() }
  claim is_fresh(@page, @problem, @numbers, @trail)

  @cursors[Int(Pane.formulas)] = 0
  for edit visit in @trail { visit.routes_seen.clear() }
  @write_page()
}
