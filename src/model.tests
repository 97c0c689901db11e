// Compares the whole desk with a plain model of it, over generated sequences of requests.
import json
import server/scenarios { TestClient, kill, start }
import ./markup { Kind, Verdict }
import ./scenes {
  approve, give_seat, lines_of, mark_body, money, open_book, publisher, put_lines, reclassify,
  refusal, reject, release, span, TestBook, with_server, Worker,
}
import ./state { SeatRole }

with scenarios

// The model numbers the characters of this proof from 0, counting each line's break.
const page: List<Text> = ["ab", "cd", "ef", "gh"]
const width = 3

type Place = Int where 0 <= it < 12
type Length = Int where 0 <= it <= 7
type Pick = Int where 0 <= it < 4
type LineCount = Int where 1 <= it <= 5

type Action =
  | alter(Place, Length)
  | alter_version(Place, Length, version: Pick)
  | author_fixes(Place, Length)
  | proofreader_fixes(Place, Length)
  | approve(Pick)
  | reject(Pick)
  | reclassify(Pick, Kind)
  | withdraw(Pick)
  | replace(LineCount, misprint: Place?)
  | next_round
  | next_round_as(SeatRole?)
  | invoice
  | crash

type Actions = List<Action> where it.size <= 24

// It has the characters from `start` up to `end`.
data ModelMark {
  id: Text,
  round: Int,
  start: Int,
  end: Int,
  is_authors: Bool,
  kind: Kind,
  verdict: Verdict? = none,  // It's none while the mark is pending.
}

fn ModelMark.has(self, character: Int) -> Bool { @start <= character < @end }

// The lines that it touches, from 0.
fn ModelMark.lines(self) -> Set<Int> {
  var lines = Set.of([@start / width])
  for character in @start..@end { lines.add(character / width) }
  lines
}

// Whether it inserts its text in the middle of the other's, or just where the other inserts.
fn ModelMark.inserts_in(self, other: ModelMark) -> Bool {
  @start == @end
    and ((other.has(@start - 1) and other.has(@start)) or other.start == other.end == @start)
}

fn ModelMark.clashes_with(self, other: ModelMark) -> Bool {
  if @id == other.id or @round != other.round { return false }
  for character in @start..@end {
    if other.has(character) { return true }
  }

  @inserts_in(other) or other.inserts_in(self)
}

// An invoice's line, as it's sent.
data ModelLine is json.Json { round: Int, line: Int, text: Text, change: Text, marks: List<Text> }
data ModelInvoice { altered: Set<(Int, Int)>, cents: Int, lines: List<ModelLine> }

// The desk and its model, which take each step together.
data Twins {
  book: TestBook,
  author: Worker,  // who makes the marks, and may lose their seat
  round: Int = 1,
  version: Int = 1,
  texts: List<List<Text>> = [page],
  marks: List<ModelMark> = [],
  invoices: List<ModelInvoice> = [],
}

fn Twins.new() -> Twins {
  book = open_book("moby")
  _ = book.upload(page)
  Twins { book, author: book.seat("coauthor", :author) }
}

fn Twins.proof(self, round: Int) -> Text { "{@book.path}/proofs/{round}" }
fn Twins.path(self, mark: ModelMark) -> Text { "{@proof(mark.round)}/marks/{mark.id}" }

fn Twins.maker(self, is_authors: Bool) -> TestClient {
  if is_authors { @author.client } else { @book.proofreader }
}

// The place in `marks` of one of the latest few.
fn Twins.picked(self, pick: Pick) -> Int? {
  if @marks.is_empty() { none } else { @marks.size - 1 - pick % @marks.size }
}

fn Twins.mark(edit self, is_authors: Bool, kind: Kind, first: Place, length: Length, version: Int) {
  end = min(first + length, page.size * width)
  range = span(first / width + 1, first % width, end / width + 1, end % width)
  reply =
    @maker(is_authors).post("{@proof(@round)}/marks", mark_body(kind, range, version: version))
  if version != @version {
    expect refusal(reply) == "409 replaced"
    return
  }

  size = @texts[@round - 1].size * width
  fits = first < size and end <= size
  expect reply.status() == if fits { 201 } else { 400 }
  if not fits { return }

  id = reply.text_at("id")
  @marks.push(ModelMark { id, round: @round, start: first, end, is_authors, kind })
}

fn Twins.rule(edit self, at: Int, verdict: Verdict) {
  mark = @marks[at]
  has_rival = @marks.any(other => other.verdict == :approved and other.clashes_with(mark))
  is_allowed = mark.round == @round and (verdict is :rejected or not has_rival)
  reply =
    @book.editor.put("{@path(mark)}/ruling", json.object().put("verdict", verdict.name).finish())
  expect reply.status() == if is_allowed { 200 } else { 409 }
  if is_allowed { @marks[at].verdict = verdict }
}

fn Twins.rule_on_latest(edit self, verdict: Verdict?) {
  if verdict is some(given) { @rule(@picked(0) else return, given) }
}

fn Twins.reclassify(edit self, at: Int, kind: Kind) {
  is_allowed = kind is :fix or @marks[at].is_authors
  expect reclassify(@book.editor, @path(@marks[at]), kind).status()
    == if is_allowed { 200 } else { 409 }
  if is_allowed { @marks[at].kind = kind }
}

fn Twins.withdraw(edit self, at: Int) {
  mark = @marks[at]
  is_allowed = mark.verdict is none
  expect @maker(mark.is_authors).delete(@path(mark)).status() == if is_allowed { 204 } else { 409 }
  if is_allowed { _ = @marks.remove(at) }
}

// The new text is the page, cut short or carried on, and may have one letter misprinted.
fn Twins.replace(edit self, line_count: LineCount, misprint: Place?) {
  lines = List.filled_by(line_count, i => {
    line = page[i % page.size]
    if misprint == i * width { return "x{line[1..]}" }
    if misprint == i * width + 1 { "{line[..1]}x" } else { copy line }
  })

  was = @texts[@round - 1]
  disturbed = @marks.filter(mark => {
    mark.round == @round and mark.lines().any(line => lines.get(line) != was[line])
  })

  is_allowed = disturbed.all(mark => mark.verdict == :rejected)
  expect put_lines(@book.editor, @proof(@round), lines).status()
    == if is_allowed { 200 } else { 409 }
  if not is_allowed { return }

  @texts[@round - 1] = lines
  @version += 1
  @marks.retain(mark => not disturbed.has(mark))
}

// The author has this role during the release, or no seat if it's none.
fn Twins.next_round_as(edit self, role: SeatRole?) {
  seat = "{@book.path}/people/{@author.id}"
  if role is some(given) {
    _ = give_seat(@book.path, @author, given)
  } else {
    _ = publisher().delete(seat)
  }

  @next_round(has_left: role != :author)
  _ = give_seat(@book.path, @author, :author)
}

fn Twins.next_round(edit self, has_left: Bool = false) {
  live = @marks.filter(mark => mark.round == @round and mark.verdict != :rejected)
  has_clash = live.any(mark => live.any(other => mark.clashes_with(other)))
  overlaps = @book.editor.get("{@proof(@round)}/overlaps")
  for mark in @marks {
    is_disputed = live.has(mark) and live.any(other => mark.clashes_with(other))
    expect overlaps.contains(mark.id) == is_disputed
  }

  orphans = live.filter(mark => has_left and mark.kind is :alteration and mark.verdict is none)
  reply = release(@book.editor, @proof(@round))
  if has_clash {
    expect refusal(reply) == "409 overlaps"
    return
  }

  if not orphans.is_empty() {
    expect refusal(reply) == "409 needs_ruling" and orphans.any(mark => reply.contains(mark.id))
    return
  }

  expect reply.status() == 200

  for edit mark in @marks {
    if mark.verdict is none { mark.verdict = :approved }
  }

  _ = @book.upload(page)
  @texts.push(page)
  @round += 1
  @version = 1
}

fn Twins.invoice(edit self) {
  billed = @marks
    .filter(mark => mark.round < @round and mark.verdict == :approved)
    .sorted_by(mark => (mark.start, mark.end))
  (now, was) = (lines_altered_by(billed), @invoices.last()?.altered else Set<(Int, Int)>())
  (added, removed) = (now.difference(was), was.difference(now))
  reply = @book.invoice()
  expect reply.status() == if now == was { 409 } else { 201 }
  if now == was { return }

  cents = cents_for(now.size) - @invoices.sum(it => it.cents)
  expect reply.int_at("number") == @invoices.size + 1
  expect reply.int_at("added_lines") == added.size and reply.int_at("removed_lines") == removed.size
  expect reply.json_at("total") == money(cents_for(now.size))
  expect reply.json_at("amount") == money(cents)
  lines = added.union(removed).keys().sorted().map(((round, line)) => ModelLine {
    round,
    line: line + 1,
    text: @texts[round - 1][line],
    change: if added.has((round, line)) { "added" } else { "removed" },
    marks: billed.filter(mark => lines_altered_by([mark]).has((round, line))).map(mark => mark.id),
  })

  @invoices.push(ModelInvoice { altered: now, cents, lines })
}

fn Twins.take_step(edit self, action: Action) {
  match action {
    :alter(first, length) => @mark(true, :alteration, first, length, @version)
    :alter_version(first, length, version) => @mark(true, :alteration, first, length, version)
    :author_fixes(first, length) => @mark(true, :fix, first, length, @version)
    :proofreader_fixes(first, length) => @mark(false, :fix, first, length, @version)
    :approve(pick) => @rule(@picked(pick) else return, :approved)
    :reject(pick) => @rule(@picked(pick) else return, :rejected)
    :reclassify(pick, kind) => @reclassify(@picked(pick) else return, kind)
    :withdraw(pick) => @withdraw(@picked(pick) else return)
    :replace(line_count, misprint) => @replace(line_count, misprint)
    :next_round => @next_round()
    :next_round_as(role) => @next_round_as(role)
    :invoice => @invoice()
    :crash => {
      kill()
      start([])
    }
  }
}

// The round and the line, from 0, of each line that these marks alter.
fn lines_altered_by(marks: [ModelMark]) -> Set<(Int, Int)> {
  var lines = Set<(Int, Int)>()
  for mark in marks {
    if mark.kind is :fix { continue }
    for line in mark.lines() { lines.add((mark.round, line)) }
  }

  lines
}

fn cents_for(lines: Int) -> Int { max(lines - 2, 0) * 150 }

fn Twins.compare_bills(self) {
  lines = lines_altered_by(@marks.filter(mark => mark.verdict == :approved))
  bill = @book.bill()
  expect bill.int_at("altered_lines") == lines.size
  expect bill.json_at("amount") == money(cents_for(lines.size))

  estimated = lines_altered_by(@marks.filter(mark => mark.verdict != :rejected))
  expect bill.int_at("estimate.altered_lines") == estimated.size
  expect bill.json_at("estimate.amount") == money(cents_for(estimated.size))
  expect bill.json_at("invoiced") == money(@invoices.sum(it => it.cents))
}

fn Twins.compare_invoice_lines(self) {
  for i, invoice in @invoices {
    var next = "1"
    for chunk in invoice.lines.chunks(3) {
      sent = @book.author.get("{@book.path}/invoices/{i + 1}/lines?limit=3&from={next}")
      expect sent.json_at("items") == json.encode(chunk)
      next = sent.json_at("next")
    }

    expect next == "null"
  }
}

fn Twins.compare_marks(self) {
  for round in 1..=@round {
    marks = @marks.filter(mark => mark.round == round)
    expect @book.editor.get("{@proof(round)}/marks").int_at("items.size") == marks.size
    for mark in marks {
      expect @book.editor.get(@path(mark)).text_at("status") == (mark.verdict?.name else "pending")
    }
  }
}

fn Twins.compare_texts(self) {
  listed = @book.author.get("{@book.path}/proofs")
  expect listed.int_at("items.size") == @round
  expect listed.int_at("items.{@round - 1}.version") == @version
  for i, lines in @texts {
    expect listed.int_at("items.{i}.line_count") == lines.size
    expect lines_of(@book.author, @proof(i + 1)) == lines
  }
}

fn Twins.compare_corrections(self) {
  expect @book.typesetter.get("{@proof(@round)}/corrections").status() == 409
  for round in 1..@round {
    approved = @marks.filter(mark => mark.round == round and mark.verdict == :approved)
    collected = @book.typesetter.get("{@proof(round)}/corrections")
    expect collected.int_at("items.size") == approved.size
    for i, mark in approved.sorted_by(mark => (mark.start, mark.end)) {
      expect collected.text_at("items.{i}.id") == mark.id
    }
  }
}

test "the desk agrees with a plain model" (actions: Actions) {
  set_time_limit(5m)
  with_server(() => {
    var twins = Twins()
    for action in actions + [Action.next_round, Action.invoice] {
      twins.take_step(action)
      twins.compare_bills()
    }

    twins.compare_texts()
    twins.compare_marks()
    twins.compare_corrections()
    twins.compare_invoice_lines()
  })
}

type Disputes = List<(Pick, Kind, Bool)> where it.size <= 12

// The sequences above seldom reclassify a mark that's been invoiced.
test "invoices agree with the model however their marks are reclassified" (disputes: Disputes) {
  set_time_limit(5m)
  with_server(() => {
    var twins = Twins()
    for _ in 0..2 {
      for action in [Action.alter(4, 5), :alter(0, 4), :next_round] { twins.take_step(action) }
    }

    for (pick, kind, is_invoiced) in disputes {
      twins.take_step(:reclassify(pick, kind))
      if is_invoiced { twins.invoice() }
    }

    twins.compare_bills()
    twins.compare_invoice_lines()
  })
}

type Draft = List<(Place, Length, Verdict?, LineCount, Place?)> where 1 <= it.size <= 8

// Nor do they often replace a text that has marks on it.
test "replacements agree with the model whatever marks are on the proof" (draft: Draft) {
  set_time_limit(5m)
  with_server(() => {
    var twins = Twins()
    for (first, length, verdict, line_count, misprint) in draft {
      twins.take_step(:alter(first, length))
      twins.rule_on_latest(verdict)
      twins.replace(line_count, misprint)
    }

    twins.compare_texts()
    twins.compare_marks()
    twins.compare_bills()
  })
}

type LeftBehind = List<(Place, Kind, Kind, Verdict?)> where 1 <= it.size <= 4

// Nor do they often release a proof with pending alterations while their maker is away.
test "releases agree with the model whatever became of the author" (
  left: LeftBehind,
  role: SeatRole?,
) {
  set_time_limit(5m)
  with_server(() => {
    var twins = Twins()
    for (first, marked_as, kind, verdict) in left {
      twins.mark(true, marked_as, first, 1, version: 1)
      twins.take_step(:reclassify(0, kind))
      twins.rule_on_latest(verdict)
    }

    twins.next_round_as(role)
    twins.compare_bills()
    twins.compare_corrections()
  })
}
