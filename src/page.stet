// Lines of text with links in them, and a cursor that moves from link to link.
import ./book { AssumptionId, FormulaId, QuantityId }

// Anything that has a page.
pub type Topic = quantity(QuantityId) | assumption(AssumptionId) | formula(FormulaId)

pub type Tone = plain | strong | faint | heading | result | caution | alarm

pub data Span { text: Text, tone: Tone = :plain, link: Topic? = none }
pub data Line { indent: Size, spans: List<Span> }

// Where a link is on its page.
pub data Link { line: Size, span: Size, topic: Topic }

pub type Page {
  pub readonly title: Text,
  pub readonly lines: List<Line> = [],
  pub readonly links: List<Link> = [],
  pub chain_end: FormulaId? = none,  // The last formula of the chain that it shows, if any.
}

pub type Direction = left | right | up | down | first | last

pub fn Page.new(title: Str) -> Page { Page { title } }

pub fn Page.add(edit self, take spans: List<Span>, indent: Size = 0) {
  claim identical(@lines, old @lines + [Line { indent, spans: old spans }])

  for at, span in spans {
    if span.link is some(topic) { @links.push(Link { line: @lines.size, span: at, topic }) }
  }

  @lines.push(Line { indent, spans })
}

pub fn Page.add_text(edit self, text: Str, tone: Tone = :plain, indent: Size = 0) {
  @add([Span { text, tone }], indent)
}

pub fn Page.add_heading(edit self, text: Str) {
  @add([])
  @add_text(text, :heading)
}

// Returns the position in `links` that a move leads to, or none if there's no link that way. Up and
// down go to the first link on a line.
pub fn Page.next_link(self, from: Size, direction: Direction) -> Size? {
  line = (try @links.get(from)).line
  match direction {
    :left => Size.of(from - 1)
    :right => if from + 1 < @links.size { from + 1 } else { none }
    :up => {
      above = try @links.last_where(link => link.line < line)
      @links.find_where(link => link.line == above.line)
    }
    :down => @links.find_where(link => link.line > line)
    :first => 0
    :last => @links.size - 1
  }
}
