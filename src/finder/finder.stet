// Finds the dates in a phrase, and decides what the words around them say about each one.
//
// The finder goes through the tokens once. Each other module in this folder follows one concern,
// and this one tells them of each word and date, in the order that they need. The lead is an event
// that's waiting for its date, and the anchor is the date that later words may be about.

import ../dates { Topic }
import ../grammar { Draft }
import ../lists
import ../statements { Hints, Statement, Tie }
import ../tokens { Token }
import ../vocabulary { Word }
import ./anchors { Anchors }
import ./brackets { Bracket, Brackets }
import ./doubts { Doubts }
import ./events { Events }
import ./found { Found }
import ./open_ends
import ./spoilers { Spoilers }
import ./styles { Styles }
import ./ties

// A number after `latest_year` isn't a date.
pub fn find(all: [Token], latest_year: Int, hints: Hints) -> List<Statement> {
  claim every statement in result { statement.is_faithful_to(all) }

  var finder = Finder { all, latest_year, hints }, at = 0
  while at < all.size {
    word = all[at].word
    if finder.end_side(at) is some(end) {
      at = end
    } else if finder.refuse_parted_margin(at) is some(end) {
      at = end
    } else if finder.add_parted_open_end(at) is some(end) {
      at = end
    } else if word is :mark(_) | :trailing_mark(_) {
      finder.add_mark(at)
      at += 1
    } else if is_leading_mark(all, at) {
      finder.add_mark(at + 1)
      at += 3
    } else if finder.read_date(at) is some((drafts, end)) {
      at = finder.add_date(drafts, at, end)
    } else {
      finder.add_word(at)
      at += 1
    }
  }

  finder.end_sentence()
  doubts.pass_over_spoiled(take finder.found.statements, all)
}

// Whether a mark in brackets begins its clause, as in "1750, (probably) restored 1950".
fn is_leading_mark(all: [Token], at: Size) -> Bool {
  tokens.word_at(all, at) is :open_bracket
    and tokens.word_at(all, at + 1) is :mark(_) | :trailing_mark(_)
    and tokens.word_at(all, at + 2) is :close_bracket
    and tokens.word_at(all, at - 1) is :comma | :stop
}

type Finder {
  all: [Token],
  latest_year: Int,
  hints: Hints,
  found: Found = Found {},
  spoilers: Spoilers = Spoilers(),
  styles: Styles = Styles(),
  anchors: Anchors = Anchors(),
  doubts: Doubts = Doubts(),
  events: Events = Events(),
  brackets: Brackets = Brackets(),
  // Whether the next date begins a side.
  awaits_side: Bool = false,
}
  // However marks are passed about, none is parted from the word that it came from.
  claim @found.is_faithful_to(@all)
  claim @doubts.is_faithful_to(@all)
  claim @events.is_faithful_to(@all)
  claim @doubts.points_into(@found)
  claim every method { identical(@all, old @all) }

fn Finder.word(self, at: Int) -> Word { tokens.word_at(@all, at) }

fn Finder.add_mark(edit self, at: Size) { @doubts.add_mark(@all, at) }

// Reads the link at `at` if it parts two sides, and returns the position after its "or".
fn Finder.end_side(edit self, at: Size) -> Size? {
  claim if result is some(end) { at < end }

  choice = try ties.between_sides(@hints, @all, at)
  @end_clause()
  edit last = @found.statements.last() else return none
  last.tokens.push(choice)
  if tokens.word_at(@all, at) is :dash { last.tokens.push(at) }
  @awaits_side = true
  choice + 1
}

// Reads the joined drafts at `start`, but stops at a comma that parts the object's from others.
fn Finder.read_date(self, start: Size) -> (List<Draft>, Size)? {
  claim if result is some((drafts, end)) { start < end and are_drafts_of(drafts, @all, start, end) }

  limit = @hints.partings.get(@hints.partings.partition_point(at => at < start)) else @all.size
  (drafts, end) = try grammar.read_drafts(@all.first_items(limit), start)
  comma = if @spoilers.next == :style and not styles.ends_list_with_name(@all, end) {
    lists.partings(drafts).first()
  } else if styles.is_named_at(@all, end) {
    lists.partings(drafts).last()
  } else if grammar.is_size(@all, end) {
    lists.parting_before_size(drafts)
  } else if @bracketed_event(start, end) is some((topic, _)) {
    // "Acquired 1950, 500 BC (made)" is parted just as it would be without its brackets.
    is_objects = topic.role == :making and @events.has_lead() and @events.topic.role != :making
    (if is_objects { lists.partings_after_event(drafts) } else { lists.partings(drafts) }).last()
  } else if events.trailing_noun(@all, end) is not none and not @events.are_opened_at(@all, start) {
    // In "18th century, 19th or 20th century repairs", the list would leave the object no date.
    is_first_date = not @anchors.has_date()
    lists.partings(drafts).last()
      else if is_first_date { lists.first_parting(drafts) } else { none }
  } else {
    none
  }

  if comma is some(at) { grammar.read_drafts(@all.first_items(at), start) } else { (drafts, end) }
}

spec fn are_drafts_of(drafts: [Draft], all: [Token], start: Size, end: Size) -> Bool {
  grammar.are_faithful(drafts, all)
    and drafts[0].start == start
    and drafts[drafts.size - 1].end == end
}

// Adds the date that's written from `start` to `end`, and returns where to go on reading.
fn Finder.add_date(edit self, take drafts: List<Draft>, start: Size, end: Size) -> Size {
  proved require are_drafts_of(drafts, @all, start, end)
  claim result >= end

  // What's said of the dates before it comes first, while they're still the last ones. A noun after
  // it is only its event if it has no lead.
  noun = if @events.has_lead() { none } else { events.trailing_noun(@all, end) }
  var statement = @place_date(drafts, start, end, noun)

  // Then comes that event, which saves it from being a style's.
  @events.give_noun_to(edit statement, noun)
  if noun is none and @styles.is_in_description() { statement.is_spoiled = true }
  next = if noun is none { end } else { end + 1 }
  statement.tokens.extend(statements.known_words(@all, start, next))

  // Its marks come last, since a date in brackets only shares doubt with one of the same event.
  restated = if @events.has_lead() { none } else { @brackets.restated_by(statement, @found) }
  @doubts.give_to_date(edit statement, @found, restated)
  @brackets.add_date(statement, @found)

  // This uses up the lead and the spoiler, which all of the above may ask about.
  @add_statement(statement)
  @found.end_date(next)
  next
}

// Settles how a date stands to the ones before it, which it may doubt or spoil, and returns its
// statement so far. `noun` is the event of any noun that follows it.
fn Finder.place_date(
  edit self,
  take drafts: List<Draft>,
  start: Size,
  end: Size,
  noun: Topic?,
) -> Statement {
  proved require are_drafts_of(drafts, @all, start, end)
  claim result.when == :written(old drafts) and result.is_faithful_to(@all)

  // An event in brackets goes first. It may end the lead, which then gets a statement before this.
  is_date = drafts.any(draft => draft.may_be_date(@latest_year))
  bracketed = if is_date { @take_bracketed_event(drafts, start, end) } else { none }

  // An "or" looks for the anchor, so that can't move yet.
  offered = if @events.has_lead() { none } else { ties.offered_for(@found, @anchors, @all, start) }
  tie = @tie_of(start, has_event: bracketed is not none or noun is not none, offered: offered)
  @awaits_side = false
  last_topic = bracketed.map(event => event.0)
    else if offered is some(other) and noun is none {
      ties.event_of_alternative(@found, other, drafts)
    } else {
      none
    }

  fills_gap = is_date
    and tie != :side
    and offered is some(other)
    and ties.offer_in_place_of(edit @found, other, drafts)

  // Styles go before the anchor moves, since a margin that it finds may replace the spoiler.
  is_style = @styles.add_to_list(edit @found, @all, drafts, @spoilers.next == :style)
  is_margin = @anchors.move_to(edit @found, edit @spoilers, @all, drafts)

  // A side that's no date is kept, so that the other sides are refused with it.
  is_spoiled = fills_gap or is_style or is_margin or (not is_date and tie != :side)
  is_objects = @hints.making is some((from, to)) and from <= start < to
  topic = if is_objects { dates.made } else { @events.topic }
  var statement = Statement { topic, when: :written(drafts), last_topic, tie, is_spoiled }
  if bracketed is some((_, at)) { statement.tokens.push(at) }
  statement
}

fn Finder.tie_of(self, start: Size, has_event: Bool, offered: Size?) -> Tie {
  if @awaits_side { return :side }
  if has_event or @events.has_lead() { return :event }
  if offered is not none { return :alternative }
  if ties.is_addition(@found, @all, start) { :addition } else { :nothing }
}

// Returns the event in "1850 (restored)" and its position, unless the date before it is refused.
fn Finder.bracketed_event(self, start: Size, end: Size) -> (Topic, Size)? {
  claim if result is some((_, at)) { tokens.word_at(@all, at) is :verb(_) | :noun(_) }

  if @hints.described == end or @spoilers.next is not none { return none }
  events.in_brackets_after(@all, start, end)
}

// Returns that event, unless the drafts have their own event, as in "cast 1925 (restored)". One
// that's further off, as in "painted wood, 1750 (made)", is left with no date.
fn Finder.take_bracketed_event(
  edit self,
  drafts: [Draft],
  start: Size,
  end: Size,
) -> (Topic, Size)? {
  claim if result is some((_, at)) { tokens.word_at(@all, at) is :verb(_) | :noun(_) }

  (topic, at) = try @bracketed_event(start, end)
  if lists.is_one_date(drafts) {
    if @events.has_lead_straight_before(@all, start) { return none }
    if @events.has_later_lead() { @give_up_on_date() }
    @events.replace_lead(at)
  }

  (topic, at)
}

// Adds a statement, with what the words before it have said about it.
fn Finder.add_statement(edit self, take statement: Statement) {
  proved require statement.is_faithful_to(@all)

  @events.give_lead_to(edit statement)
  if @spoilers.next is not none { statement.is_spoiled = true }
  @spoilers.clear()
  @found.statements.push(statement)
}

fn Finder.refuse_parted_margin(edit self, at: Size) -> Size? {
  claim if result is some(end) { at < end }

  @anchors.refuse_parted_margin(edit @found, edit @spoilers, @all, at)
}

// Gives its open end to the date in "1850 (Paris) or later", and returns the position after that.
fn Finder.add_parted_open_end(edit self, at: Size) -> Size? {
  claim if result is some(end) { at < end }

  (direction, marks, end) = try grammar.read_open_end(@all, at)
  if @events.has_lead() or @styles.is_in_description() { return none }
  position = try open_ends.find_date(@found, try @anchors.current(), @all, at, end)
  edit statement = @found.statements.get(position) else return none
  if not open_ends.open_outer(edit statement, direction, marks) { return none }
  statement.tokens.extend(statements.known_words(@all, at, end))
  @brackets.open_dates_after(edit @found, position, @events.topic, direction, marks)
  end
}

// Takes note of a word that isn't part of a date.
fn Finder.add_word(edit self, at: Size) {
  proved require at < @all.size

  word = @all[at].word
  @styles.end_description_at(word, @brackets.depth())
  @anchors.add_word(edit @found, @all, at)
  match word {
    :stop => @end_sentence()
    :comma => @end_clause()
    :open_bracket => {
      @end_clause()
      @brackets.open(Bracket { at, topic: @events.topic, anchor: @anchors.current() })
    }
    :close_bracket => {
      @end_clause()
      bracket = @brackets.close() else return
      if @events.has_lead_after(bracket.at) { @give_up_on_date() }
      @events.go_back_to(bracket.topic)
      @anchors.leave_brackets(bracket.anchor)
    }
    :verb(topic) | :noun(topic) => @add_event(topic, at)
    // There's nothing later in "no later additions".
    :direction(:later) if not @spoilers.rules_out_next() => @events.add_later(edit @doubts, at)
    :otherwise | :slash => @doubts.add_choice(edit @found, @all, at)
    :in_style_of => {
      if @found.end_of_date == at { @end_clause() }
      @styles.begin_description(@found, @all, at, @brackets.depth())
    }
    else => {}
  }

  // This comes after any end of a clause, which would clear the spoiler.
  @spoilers.add_word(edit @found, @all, at)
}

// If the event before this one never got a date, its word stays unused.
fn Finder.add_event(edit self, topic: Topic, at: Size) {
  proved require @word(at) is :verb(_) | :noun(_)

  if @events.add_to_lead(topic, at) { return }
  if @events.is_lead_ended_by(@found, @all, at) { @give_up_on_date() }
  if @found.sentence_has_date or @doubts.has_trailing_mark() { @doubts.look_back(edit @found) }
  may_be_later = not @spoilers.rules_out_next()
  @events.begin(edit @doubts, topic, at, may_be_later)
  @styles.end_description()
}

// Stops waiting for the lead's date. It still makes a statement if it was said to be later.
fn Finder.give_up_on_date(edit self) {
  is_later = @events.has_later_lead()
  if is_later {
    var statement = Statement { topic: @events.topic, when: :later }
    @doubts.give_to_later(edit statement)
    @add_statement(statement)
  } else {
    @events.drop_lead(edit @doubts)
  }

  if is_later or @found.sentence_has_date { @doubts.look_back(edit @found) }
}

fn Finder.end_clause(edit self) {
  // An event that's waiting for its date has the first claim on the clause's marks.
  @events.end_clause(edit @doubts)
  is_about_last = @found.clause_has_date or @styles.is_in_description()
  @doubts.end_clause(edit @found, is_about_last)

  // In "1750, painted wood, date uncertain", the doubt waits to see if "painted" gets a date.
  if not @events.has_lead() and @found.sentence_has_date { @doubts.look_back(edit @found) }
  @spoilers.clear()
  @found.clause_has_date = false
}

fn Finder.end_sentence(edit self) {
  @end_clause()
  @give_up_on_date()
  @doubts.end_sentence(edit @found)
  @events.go_back_to(dates.made)
  @found.sentence_has_date = false
}
