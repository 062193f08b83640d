// Follows which event the dates belong to, as in "restored 1950", "19th-century mounts" and "1850
// (restored)".

import ../dates { Topic }
import ../grammar
import ../statements { Statement, Waiting }
import ../tokens { Token }
import ./doubts { Doubts }
import ./found { Found }

// The word for an event that has no date yet, with the marks that will go to that date.
type Lead {
  at: Size,
  waiting: Waiting = Waiting {},
  is_later: Bool = false,
  is_in_this_clause: Bool = true,
}

pub type Events {
  // An event goes on applying to the end of its sentence or its brackets.
  pub readonly topic: Topic = dates.made,
  lead: Lead? = none,
  // The position of a "later" that no event has taken yet.
  later: Size? = none,
}

pub fn Events.new() -> Events { Events {} }

pub spec fn Events.is_faithful_to(self, all: [Token]) -> Bool {
  (if @lead is some(lead) {
    lead.waiting.is_faithful_to(all) and tokens.word_at(all, lead.at) is :verb(_) | :noun(_)
  }) and if @later is some(at) { tokens.word_at(all, at) is :direction(_) }
}

pub fn Events.has_lead(self) -> Bool { @lead is not none }

pub fn Events.has_later_lead(self) -> Bool { @lead is some(lead) and lead.is_later }

pub fn Events.has_lead_after(self, at: Size) -> Bool { @lead is some(lead) and lead.at > at }

// Whether only a colon or words such as "probably" part the lead from the date at `start`.
pub fn Events.has_lead_straight_before(self, all: [Token], start: Size) -> Bool {
  lead = @lead else return false
  between = all.slice(lead.at + 1, start) else return false
  between.all(token => {
    token.is_colon
      or token.word is :mark(_) | :trailing_mark(_) | :direction(_) | :verb(_)
      or token.word is :open_bracket | :close_bracket
  })
}

// Whether "with" or "later" says that an event's dates begin at `at`.
pub fn Events.are_opened_at(self, all: [Token], at: Size) -> Bool {
  tokens.word_at(all, at - 1) is :along_with or @later is not none
}

// Takes the "made" of "alterations made in 1850" for part of the lead. Returns whether it was.
pub fn Events.add_to_lead(edit self, topic: Topic, at: Size) -> Bool {
  edit lead = @lead else return false
  if topic != dates.made or lead.at != at - 1 { return false }
  lead.waiting.tokens.push(at)
  true
}

// Whether the lead's marks can't also be meant for the event at `at`. They can in "probably
// altered, restored and regilded 1850", where it's a list, and if there's no earlier date.
pub fn Events.is_lead_ended_by(self, found: Found, all: [Token], at: Size) -> Bool {
  lead = @lead else return false
  if lead.is_later { return true }
  if lead.is_in_this_clause or found.statements.is_empty() { return false }
  for between in lead.at + 1..at {
    if tokens.word_at(all, between) is not :comma | :also | :otherwise { return true }
  }

  false
}

// Makes the event at `at` the lead. It takes over the marks of any lead that's still there.
pub fn Events.begin(edit self, edit doubts: Doubts, topic: Topic, at: Size, may_be_later: Bool) {
  var lead = @lead.take() else Lead { at }
  (lead.at, lead.is_in_this_clause) = (at, true)
  doubts.hand_over(edit lead.waiting)
  (@topic, @lead) = (topic, lead)
  if @later.take() is some(later) and may_be_later { @add_later(edit doubts, later) }
}

// Puts the event in brackets at `at` in place of any lead, whose marks it gets.
pub fn Events.replace_lead(edit self, at: Size) {
  if edit @lead is some(lead) { lead.at = at }
}

pub fn Events.add_later(edit self, edit doubts: Doubts, at: Size) {
  if edit @lead is some(lead) and lead.is_in_this_clause and not lead.is_later {
    lead.is_later = true
    lead.waiting.tokens.push(at)
    doubts.hand_over(edit lead.waiting)
  } else {
    @later = at
  }
}

// Gives a date the event of any noun that follows it. Either way, no "later" reaches past a date.
pub fn Events.give_noun_to(edit self, edit statement: Statement, noun: Topic?) {
  later = @later.take()
  statement.topic = noun else return
  if later is some(at) { statement.tokens.push(at) }
}

pub fn Events.give_lead_to(edit self, edit statement: Statement) {
  var lead = @lead.take() else return
  lead.waiting.give_to(edit statement)
  statement.tokens.push(lead.at)
}

// Leaves the lead unused, with its marks.
pub fn Events.drop_lead(edit self, edit doubts: Doubts) {
  var lead = @lead.take() else return

  // But "painted wood of uncertain date" describes the object, and so does its doubt.
  if @topic.role == :making and lead.waiting.may_trail { doubts.take_back(edit lead.waiting) }
}

pub fn Events.end_clause(edit self, edit doubts: Doubts) {
  if edit @lead is some(lead) and lead.is_in_this_clause {
    doubts.hand_over(edit lead.waiting)
    lead.is_in_this_clause = false
  }

  @later = none
}

pub fn Events.go_back_to(edit self, topic: Topic) { @topic = topic }

// Returns the event in "1850 (restored)" and its position. The date runs from `start` to `end`.
pub fn in_brackets_after(all: [Token], start: Size, end: Size) -> (Topic, Size)? {
  opening = try end_of_wording(all, start, end)
  if tokens.word_at(all, opening) is not :open_bracket { return none }
  if tokens.word_at(all, opening + 2) is not :close_bracket { return none }
  :verb(topic) | :noun(topic) = tokens.word_at(all, opening + 1) else return none
  (topic, opening + 1)
}

// Returns the position of the next word after a date. The grammar leaves the last bracket of "1850
// (or 1860)" and the mark of "1850 ca." unread, though they're part of it.
fn end_of_wording(all: [Token], start: Size, end: Size) -> Size? {
  last = all.slice(start, end)?.last_where(token => token.word is :open_bracket | :close_bracket)
  is_closing = last?.word == :open_bracket and tokens.word_at(all, end) is :close_bracket
  from = if is_closing { end + 1 } else { end }
  from + try (try all.slice(from, all.size)).find_where(token => token.word is not :mark(_))
}

// Reads the last word of "19th-century additions", unless it has a date of its own.
pub fn trailing_noun(all: [Token], at: Size) -> Topic? {
  :noun(topic) = tokens.word_at(all, at) else return none
  has_date =
    tokens.word_at(all, at + 1) is :direction(_) or grammar.read_drafts(all, at + 1) is not none
  if has_date { none } else { topic }
}
