// Finds the dates in a phrase, and decides what the words around them say about each one.

import ../dates { Topic }
import ../grammar { Draft }
import ../lists
import ../statements { Hints, Statement, Tie, Waiting }
import ../tokens { Token }
import ../vocabulary { Direction, Marks, Word }
import ./anchors { Anchor, Anchors }
import ./doubts { Doubts }
import ./found { Found }
import ./spoilers { Spoilers }
import ./styles { Styles }

// A number after `latest_year` isn't a date.
pub fn find(all: [Token], latest_year: Int, hints: Hints) -> List<Statement> {
  claim every statement in result { statement.is_faithful_to(all) }

  var finder = Finder { all, latest_year, hints }, at = 0
  while at < all.size {
    word = all[at].word
    if finder.end_side(at) is some(end) {
      at = end
    } else if finder.refuse_parted_margin(at) is some(end) {
      at = end
    } else if finder.add_parted_open_end(at) is some(end) {
      at = end
    } else if word is :mark(_) | :trailing_mark(_) {
      finder.add_mark(at)
      at += 1
    } else if is_leading_mark(all, at) {
      finder.add_mark(at + 1)
      at += 3
    } else if finder.read_date(at) is some((drafts, end)) {
      at = finder.add_date(drafts, at, end)
    } else {
      finder.add_word(at)
      at += 1
    }
  }

  finder.end_sentence()
  doubts.pass_over_spoiled(take finder.found.statements, all)
}

// Whether a mark in brackets begins its clause, as in "1750, (probably) restored 1950".
fn is_leading_mark(all: [Token], at: Size) -> Bool {
  tokens.word_at(all, at) is :open_bracket
    and tokens.word_at(all, at + 1) is :mark(_) | :trailing_mark(_)
    and tokens.word_at(all, at + 2) is :close_bracket
    and tokens.word_at(all, at - 1) is :comma | :stop
}

// The word for an event that has no date yet, with the marks that will go to that date.
type Lead { at: Size, waiting: Waiting = Waiting {}, is_later: Bool = false }

// Whether only a colon or words such as "probably" part it from the date at `start`.
fn Lead.is_straight_before(self, all: [Token], start: Size) -> Bool {
  between = all.slice(@at + 1, start) else return false
  between.all(token => {
    token.is_colon
      or token.word is :mark(_) | :trailing_mark(_) | :direction(_) | :verb(_)
      or token.word is :open_bracket | :close_bracket
  })
}

// Where a bracket opened, and what to go back to when it closes.
type Bracket { at: Size, topic: Topic, anchor: Anchor? }

type Finder {
  all: [Token],
  latest_year: Int,
  hints: Hints,
  found: Found = Found {},
  spoilers: Spoilers = Spoilers(),
  styles: Styles = Styles(),
  anchors: Anchors = Anchors(),
  doubts: Doubts = Doubts(),
  // An event goes on applying to the end of its sentence or its brackets.
  topic: Topic = dates.made,
  lead: Lead? = none,
  // The position of a "later" that no event has taken yet.
  later: Size? = none,
  brackets: List<Bracket> = [],
  // The positions of the statements in brackets that name no event, until an open end follows them.
  in_brackets: List<Size> = [],
  clause_has_lead: Bool = false,
  // Whether the next date begins a side.
  awaits_side: Bool = false,
}
  // However marks are passed about, none is parted from the word that it came from.
  claim @found.is_faithful_to(@all)
  claim @doubts.is_faithful_to(@all)
  claim if @lead is some(lead) {
    lead.waiting.is_faithful_to(@all) and tokens.word_at(@all, lead.at) is :verb(_) | :noun(_)
  }
  claim if @later is some(at) { tokens.word_at(@all, at) is :direction(_) }
  claim @doubts.points_into(@found)
  claim every method { identical(@all, old @all) }

fn Finder.word(self, at: Int) -> Word { tokens.word_at(@all, at) }

fn Finder.add_mark(edit self, at: Size) { @doubts.add_mark(@all, at) }

// Reads the link at `at` if it parts two sides, and returns the position after its "or".
fn Finder.end_side(edit self, at: Size) -> Size? {
  claim if result is some(end) { at < end }

  if @hints.sides.get(@hints.sides.partition_point(link => link < at)) != at { return none }
  choice =
    at + try (try @all.slice(at, @all.size)).find_where(token => token.word is :otherwise | :slash)
  @end_clause()
  edit last = @found.statements.last() else return none
  last.tokens.push(choice)
  if tokens.word_at(@all, at) is :dash { last.tokens.push(at) }
  @awaits_side = true
  choice + 1
}

// Reads the joined drafts at `start`, but stops at a comma that parts the object's from others.
fn Finder.read_date(self, start: Size) -> (List<Draft>, Size)? {
  claim if result is some((drafts, end)) { start < end and are_drafts_of(drafts, @all, start, end) }

  limit = @hints.partings.get(@hints.partings.partition_point(at => at < start)) else @all.size
  (drafts, end) = try grammar.read_drafts(@all.first_items(limit), start)
  comma = if @spoilers.next == :style and not styles.ends_list_with_name(@all, end) {
    lists.partings(drafts).first()
  } else if styles.is_named_at(@all, end) {
    lists.partings(drafts).last()
  } else if grammar.is_size(@all, end) {
    lists.parting_before_size(drafts)
  } else if @bracketed_event(start, end) is some((topic, _)) {
    // "Acquired 1950, 500 BC (made)" is parted just as it would be without its brackets.
    is_objects = topic.role == :making and @lead is not none and @topic.role != :making
    (if is_objects { lists.partings_after_event(drafts) } else { lists.partings(drafts) }).last()
  } else if trailing_noun(@all, end) is not none and not @opens_event(start) {
    // In "18th century, 19th or 20th century repairs", the list would leave the object no date.
    is_first_date = not @anchors.has_date()
    lists.partings(drafts).last()
      else if is_first_date { lists.first_parting(drafts) } else { none }
  } else {
    none
  }

  if comma is some(at) { grammar.read_drafts(@all.first_items(at), start) } else { (drafts, end) }
}

// Whether "with" or "later" says that an event's dates begin at `at`.
fn Finder.opens_event(self, at: Size) -> Bool { @word(at - 1) is :along_with or @later is not none }

spec fn are_drafts_of(drafts: [Draft], all: [Token], start: Size, end: Size) -> Bool {
  grammar.are_faithful(drafts, all)
    and drafts[0].start == start
    and drafts[drafts.size - 1].end == end
}

// Adds the date that's written from `start` to `end`, and returns where to go on reading.
fn Finder.add_date(edit self, take drafts: List<Draft>, start: Size, end: Size) -> Size {
  proved require are_drafts_of(drafts, @all, start, end)
  claim result >= end

  is_date = drafts.any(draft => draft.may_be_date(@latest_year))
  bracketed = if is_date { @take_bracketed_event(drafts, start, end) } else { none }
  last_topic = bracketed.map(event => event.0) else @event_of_alternative(drafts, start, end)
  tie: Tie = if bracketed is none or @awaits_side { @tie_of(start, end) } else { :event }
  is_last_style = @styles.add_to_list(edit @found, @all, drafts, @spoilers.next == :style)
  fills_gap = is_date and tie != :side and @offer_in_place_of_anchor(drafts, start)
  is_margin = @anchors.move_to(edit @found, edit @spoilers, @all, drafts)

  // A side that's no date is kept, so that the other sides are refused with it.
  is_spoiled = is_last_style or is_margin or fills_gap or (not is_date and tie != :side)
  var statement = Statement { topic: @topic, when: :written(drafts), last_topic, tie, is_spoiled }
  var next = end
  if @hints.making is some((from, to)) and from <= start < to { statement.topic = dates.made }
  if bracketed is some((_, at)) { statement.tokens.push(at) }
  if @lead is none and trailing_noun(@all, end) is some(topic) {
    statement.topic = topic
    if @later is some(later) { statement.tokens.push(later) }
    next += 1
  } else if @styles.is_in_description() {
    statement.is_spoiled = true
  }

  statement.tokens.extend(known_words(@all, start, next))
  restated = @restated_by(statement.topic)
  @doubts.give_to_date(edit statement, @found, restated)
  if not @brackets.is_empty() and tie != :event and last_topic is none {
    @in_brackets.push(@found.statements.size)
  }

  @add_statement(statement)
  @found.end_date(next)
  @later = none
  @awaits_side = false
  next
}

fn Finder.tie_of(self, start: Size, end: Size) -> Tie {
  if @awaits_side { return :side }
  if @lead is not none or trailing_noun(@all, end) is not none { return :event }
  if @offered_for(start) is not none { return :alternative }
  link = @link_before(start) else return :nothing
  is_bracketed = @word(link) is :open_bracket and @found.end_of_date == link
  if @word(link) is :also or is_bracketed { :addition } else { :nothing }
}

// Returns the position of the word before the date at `start` and its marks.
fn Finder.link_before(self, start: Size) -> Size? {
  @all.first_items(start).find_last_where(token => token.word is not :mark(_))
}

// Returns the event in "1850 (restored)" and its position, unless the date before it is refused.
fn Finder.bracketed_event(self, start: Size, end: Size) -> (Topic, Size)? {
  claim if result is some((_, at)) { tokens.word_at(@all, at) is :verb(_) | :noun(_) }

  if @hints.described == end or @spoilers.next is not none { return none }
  opening = try end_of_wording(@all, start, end)
  if @word(opening) is not :open_bracket or @word(opening + 2) is not :close_bracket { return none }
  :verb(topic) | :noun(topic) = @word(opening + 1) else return none
  (topic, opening + 1)
}

// Returns the position of the next word after a date. The grammar leaves the last bracket of "1850
// (or 1860)" and the mark of "1850 ca." unread, though they're part of it.
fn end_of_wording(all: [Token], start: Size, end: Size) -> Size? {
  last = all.slice(start, end)?.last_where(token => token.word is :open_bracket | :close_bracket)
  is_closing = last?.word == :open_bracket and tokens.word_at(all, end) is :close_bracket
  from = if is_closing { end + 1 } else { end }
  from + try (try all.slice(from, all.size)).find_where(token => token.word is not :mark(_))
}

// Returns that event, unless the drafts have their own event, as in "cast 1925 (restored)". One
// that's further off, as in "painted wood, 1750 (made)", is left with no date.
fn Finder.take_bracketed_event(
  edit self,
  drafts: [Draft],
  start: Size,
  end: Size,
) -> (Topic, Size)? {
  claim if result is some((_, at)) { tokens.word_at(@all, at) is :verb(_) | :noun(_) }

  (topic, at) = try @bracketed_event(start, end)
  if lists.is_one_date(drafts) {
    if @lead is some(lead) and lead.is_straight_before(@all, start) { return none }
    if @lead is some(lead) and lead.is_later { @give_up_on_date() }
    if edit @lead is some(lead) { lead.at = at }
  }

  (topic, at)
}

// The event in "1850 (restored) or 1860" is 1860's too.
fn Finder.event_of_alternative(self, drafts: [Draft], start: Size, end: Size) -> Topic? {
  topic = try (try @found.statements.get(try @offered_for(start))).last_topic
  if lists.is_one_date(drafts) and trailing_noun(@all, end) is none { topic } else { none }
}

// Returns the positions from `start` to `end`, but for the "slightly" of "or slightly later".
fn known_words(all: [Token], start: Size, end: Size) -> List<Size> {
  claim every at in result {
    start <= at < end and tokens.word_at(all, at) is not :unknown
  }

  var known = List<Size>()
  for at in start..end {
    if tokens.word_at(all, at) is not :unknown { known.push(at) }
  }

  known
}

// A date in brackets says the one just before them again, unless it has an event of its own.
fn Finder.restated_by(self, topic: Topic) -> Size? {
  claim if result is some(at) { at < @found.statements.size }

  bracket = try @brackets.last()
  is_same = @found.end_of_date == bracket.at
    and @lead is none
    and (try @found.statements.last()).topic == topic
  if is_same { @found.statements.size - 1 } else { none }
}

// If the date at `start` is an alternative to the last one, as in "1850 (Paris) or 1860", this
// returns the position of that one's statement.
fn Finder.offered_for(self, start: Size) -> Size? {
  link = try @link_before(start)
  if @word(link) is not :otherwise | :slash or @lead is not none { return none }
  if not @found.sentence_has_date and @word(link - 1) is not :stop { return none }
  @anchors.current()?.statement
}

// Doubts the date that the drafts are an alternative to, if there's one. Returns whether an open
// end would fill the gap between them, which spoils both.
fn Finder.offer_in_place_of_anchor(edit self, drafts: [Draft], start: Size) -> Bool {
  at = @offered_for(start) else return false
  edit other = @found.statements.get(at) else return false
  :written(others) = other.when else return false
  fills_gap = grammar.is_bare_from(others.last_items(1)) or grammar.is_bare_from(drafts)
  other.marks.add(vocabulary.possibly)
  if fills_gap { other.is_spoiled = true }
  fills_gap
}

// Adds a statement, with what the words before it have said about it.
fn Finder.add_statement(edit self, take statement: Statement) {
  proved require statement.is_faithful_to(@all)

  if @lead.take() is some(lead) {
    statement.marks.add(lead.waiting.marks)
    statement.tokens.extend(lead.waiting.tokens + [lead.at])
  }

  if @spoilers.next is not none { statement.is_spoiled = true }
  @found.statements.push(statement)
  @spoilers.clear()
  @clause_has_lead = false
}

fn Finder.refuse_parted_margin(edit self, at: Size) -> Size? {
  claim if result is some(end) { at < end }

  @anchors.refuse_parted_margin(edit @found, edit @spoilers, @all, at)
}

// Gives its open end to the date in "1850 (Paris) or later", and returns the position after that.
// In "1850, frame contemporary or later", it's said of something else.
fn Finder.add_parted_open_end(edit self, at: Size) -> Size? {
  claim if result is some(end) { at < end }

  (direction, marks, end) = try grammar.read_open_end(@all, at)
  if not @found.sentence_has_date or @lead is not none or @styles.is_in_description() {
    return none
  }

  if not @found.clause_has_date and not @word(at - 1).is_punctuation() { return none }
  if not @word(end).ends_clause() and @word(end) is not :trailing_mark(_) { return none }

  anchor = try @anchors.current()
  if anchor.has_code { return none }
  known = known_words(@all, at, end)
  position = try anchor.statement
  edit statement = @found.statements.get(position) else return none
  :written(drafts) = edit statement.when else return none
  edit last = drafts.last() else return none
  if last.opener is not none or last.open_end is not none { return none }
  last.open_end = direction
  statement.marks.add(marks)
  statement.tokens.extend(known)
  @open_brackets_after(position, direction, marks)
  end
}

// Opens the century of "Qing dynasty (18th century) or later" too, or it would close the dynasty.
// `outer` is the position of the statement that the brackets follow.
fn Finder.open_brackets_after(edit self, outer: Size, direction: Direction, marks: Marks) {
  outer_topic = @found.statements.get(outer)?.topic
  while @in_brackets.last() is some(at) and at > outer {
    decreases @in_brackets.size

    _ = @in_brackets.pop()
    edit statement = @found.statements.get(at) else continue

    // Any other event was named inside the brackets, before an earlier date.
    if statement.topic == @topic or statement.topic == outer_topic {
      statement.open(direction, marks)
    }
  }
}

// Reads the last word of "19th-century additions", unless it has a date of its own.
fn trailing_noun(all: [Token], at: Size) -> Topic? {
  :noun(topic) = tokens.word_at(all, at) else return none
  has_date =
    tokens.word_at(all, at + 1) is :direction(_) or grammar.read_drafts(all, at + 1) is not none
  if has_date { none } else { topic }
}

// Takes note of a word that isn't part of a date.
fn Finder.add_word(edit self, at: Size) {
  proved require at < @all.size

  word = @all[at].word
  @styles.end_description_at(word, @brackets.size)
  @anchors.add_word(edit @found, @all, at)
  match word {
    :stop => @end_sentence()
    :comma => @end_clause()
    :open_bracket => {
      @end_clause()
      @brackets.push(Bracket { at, topic: @topic, anchor: @anchors.current() })
    }
    :close_bracket => {
      @end_clause()
      bracket = @brackets.pop() else return
      if @lead is some(lead) and lead.at > bracket.at { @give_up_on_date() }
      @topic = bracket.topic
      @anchors.leave_brackets(bracket.anchor)
    }
    :verb(topic) | :noun(topic) => @add_event(topic, at)
    :direction(:later) => @add_later(at)
    :otherwise | :slash => @doubts.add_choice(edit @found, @all, at)
    :in_style_of => {
      if @found.end_of_date == at { @end_clause() }
      @styles.begin_description(@found, @all, at, @brackets.size)
    }
    else => {}
  }

  // This comes after any end of a clause, which would clear the spoiler.
  @spoilers.add_word(edit @found, @all, at)
}

// If the event before this one never got a date, its word stays unused.
fn Finder.add_event(edit self, topic: Topic, at: Size) {
  proved require @word(at) is :verb(_) | :noun(_)

  if edit @lead is some(lead) and topic == dates.made and lead.at == at - 1 {
    lead.waiting.tokens.push(at)  // "alterations made in 1850"
    return
  }

  if @lead is some(previous) and (previous.is_later or not @carries_marks_to(at)) {
    @give_up_on_date()
  }

  if @found.sentence_has_date or @doubts.has_trailing_mark() { @doubts.look_back(edit @found) }
  var lead = @lead.take() else Lead { at }
  lead.at = at
  @doubts.hand_over(edit lead.waiting)
  (@topic, @lead, @clause_has_lead) = (topic, lead, true)
  @styles.end_description()
  if @later.take() is some(later) { @add_later(later) }
}

// Whether the marks of an event with no date may also be meant for the one at `at`, as in "probably
// altered, restored and regilded 1850". They may if there's no earlier date, or if it's a list.
fn Finder.carries_marks_to(self, at: Size) -> Bool {
  lead = @lead else return false
  if @clause_has_lead or @found.statements.is_empty() { return true }
  for between in lead.at + 1..at {
    if @word(between) is not :comma | :also | :otherwise { return false }
  }

  true
}

fn Finder.add_later(edit self, at: Size) {
  proved require @word(at) is :direction(_)

  if @spoilers.rules_out_next() { return }  // "no later additions"
  if edit @lead is some(lead) and @clause_has_lead and not lead.is_later {
    lead.is_later = true
    lead.waiting.tokens.push(at)
    @doubts.hand_over(edit lead.waiting)
  } else {
    @later = at
  }
}

// Stops waiting for the lead's date. It still makes a statement if it was said to be later.
fn Finder.give_up_on_date(edit self) {
  is_later = @lead is some(lead) and lead.is_later
  if is_later {
    var statement = Statement { topic: @topic, when: :later }
    @doubts.give_to_later(edit statement)
    @add_statement(statement)
  }

  // "Painted wood of uncertain date" describes the object, and so does its doubt.
  if edit @lead is some(lead) and @topic.role == :making and lead.waiting.may_trail {
    @doubts.take_back(edit lead.waiting)
  }

  @lead = none
  if is_later or @found.sentence_has_date { @doubts.look_back(edit @found) }
}

fn Finder.end_clause(edit self) {
  if edit @lead is some(lead) and @clause_has_lead { @doubts.hand_over(edit lead.waiting) }
  is_about_last = @found.clause_has_date or @styles.is_in_description()
  @doubts.end_clause(edit @found, is_about_last)

  // In "1750, painted wood, date uncertain", the doubt waits to see if "painted" gets a date.
  if @lead is none and @found.sentence_has_date { @doubts.look_back(edit @found) }
  @spoilers.clear()
  (@found.clause_has_date, @clause_has_lead, @later) = (false, false, none)
}

fn Finder.end_sentence(edit self) {
  @end_clause()
  @give_up_on_date()
  @doubts.end_sentence(edit @found)
  (@found.sentence_has_date, @topic) = (false, dates.made)
}
