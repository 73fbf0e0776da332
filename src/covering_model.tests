// A plain model of all of covering: links, marks, merges, rows of copies and reused responses. This
// plays random steps on both it and the real server, and compares the figures, the Uncovered tab,
// publishing and the answered letters.
import calls { Seen }
import extra/data_table { Query }
import server/scenarios { TestClient, anonymous }
import ./account_steps { joined, lead }
import ./copy_rows { Counts, ShownRow }
import ./covering
import ./desk
import ./letters
import ./main { play }
import ./places { ParagraphId }
import ./plan_steps {
  add_raised, add_response, marking_call, open_plan, parking, publishing_call, shown_rows, tower,
  write,
}
import ./publishing
import ./records { Response }
import ./report
import ./responses
import ./reuse { Source }

const points = [tower, parking]

// What an earlier plan published. The first has a title that's taken, and the second is the same.
const earlier_points = [Response { ..tower, outcome: :plan_stays }, parking]

type Which = Int where 0 <= it <= 1

// `paragraph` picks from those that exist at the time. `mark_rest` asks about its letter, and
// confirms once a colleague has done what's in `meanwhile` to that letter's two paragraphs.
// `cover_row` works on its row of copies, after those changes to any paragraphs, and a `late`
// letter. `reuse_anew` merges the second response away, and gets it back by reusing it.
type Step =
  | send(resident: Which)
  | change(paragraph: u8, action: Action)
  | merge(gone: Which)
  | reuse_anew(paragraph: u8)
  | mark_rest(paragraph: u8, meanwhile: [(Which, Action?); 3])
  | cover_row(paragraph: u8, action: RowAction, meanwhile: [(u8, Action?); 2], late: Which?)

type Action = link(Which) | reuse(Which) | unlink(Which) | mark | undo_mark | withdraw

type RowAction =
  | link(Which)
  | reuse(Which)
  | unlink(Which)
  | mark
  | undo_mark
  | cover_like(paragraph: u8)

data ModelParagraph {
  at: ParagraphId,
  resident: Int,
  is_linked: List<Bool> = [false, false],
  is_marked: Bool = false,
}

fn ModelParagraph.is_uncovered(self) -> Bool { not @is_marked and not @is_linked.has(true) }

// Every letter has the same two texts, so copies are the paragraphs in the same place.
fn ModelParagraph.is_in_row_of(self, other: ModelParagraph) -> Bool {
  @at.position == other.at.position
    and @is_linked == other.is_linked
    and @is_marked == other.is_marked
}

const texts: [Str] = ["One.", "Two."]

data Model {
  lotte: TestClient,
  residents: List<TestClient>,
  plan: Text,
  response_ids: List<Text>,
  sources: List<Source>,
  paragraphs: List<ModelParagraph> = [],
}

fn Model.send(edit self, resident: Int) {
  if @paragraphs.count(it => it.resident == resident) == 20 {
    expect write(@residents[resident], @plan, ["An eleventh letter."]) fails _
    return
  }

  for at in write(@residents[resident], @plan, ["One.", "Two."]) {
    @paragraphs.push(ModelParagraph { at, resident })
  }
}

fn Model.change(edit self, index: Int, action: Action) {
  ModelParagraph { at, resident, is_linked, .. } = copy @paragraphs[index]
  match action {
    :link(response) => {
      @lotte.send(Server.covering.link(at, @response_ids[response]))
      @paragraphs[index].is_linked[response] = true
      @paragraphs[index].is_marked = false
    }
    :reuse(response) => {
      choosing = Server.covering.link_to_reused(at, @sources[response])
      expect (@lotte.send(choosing) fails _) == (response == 0)
      if response == 0 { return }
      @paragraphs[index].is_linked[response] = true
      @paragraphs[index].is_marked = false
    }
    :unlink(response) => {
      @lotte.send(Server.covering.unlink(at, @response_ids[response]))
      @paragraphs[index].is_linked[response] = false
    }
    :mark => {
      expect (@lotte.send(Server.covering.set_needs_none(at, true)) fails _) == is_linked.has(true)
      @paragraphs[index].is_marked = not is_linked.has(true)
    }
    :undo_mark => {
      @lotte.send(Server.covering.set_needs_none(at, false))
      @paragraphs[index].is_marked = false
    }
    :withdraw => {
      @residents[resident].send(Server.letters.withdraw(@plan, at.letter_id))
      @paragraphs.retain(it => it.at.letter_id != at.letter_id)
    }
  }
}

fn Model.mark_rest(edit self, letter_id: Str, meanwhile: [(Which, Action?)]) {
  marking = marking_call(@lotte, @plan, letter_id)
  first = @paragraphs.find_where(it => it.at.letter_id == letter_id) else never
  var to_mark = [first, first + 1].filter(index => @paragraphs[index].is_uncovered())
  for (position, action) in meanwhile {
    @change(first + position, action else continue)
    if action == :withdraw {
      expect @lotte.send(marking) fails e and e.kind is :not_found
      return
    }

    to_mark.retain(index => @paragraphs[index].is_uncovered())
  }

  @lotte.send(marking)
  for index in to_mark { @paragraphs[index].is_marked = true }
}

fn Model.pick(self, pick: u8) -> Int { Int(pick) % @paragraphs.size }

fn Model.row_of(self, paragraph: ModelParagraph) -> ShownRow {
  rows = shown_rows(@lotte, @plan, texts[paragraph.at.position])
  rows.first_where(row => row.copies.has(paragraph.at)) else never
}

fn Model.cover_row(edit self, pick: u8, action: RowAction, meanwhile: [(u8, Action?)], late: Int?) {
  chosen = copy @paragraphs[@pick(pick)]
  like = copy @paragraphs[if action is :cover_like(other) { @pick(other) } else { 0 }]
  (row, shown) =
    (@row_of(chosen), @paragraphs.filter(it => it.is_in_row_of(chosen)).map(it => it.at))
  expect row.copies == shown
  (call, is_allowed) = match action {
    :link(response) => (Server.copy_rows.cover(row, :link(@response_ids[response])), true)
    :reuse(response) => (Server.copy_rows.link_to_reused(row, @sources[response]), response == 1)
    :unlink(response) => (Server.copy_rows.cover(row, :unlink(@response_ids[response])), true)
    :mark => (Server.copy_rows.cover(row, :set_needs_none(true)), not chosen.is_linked.has(true))
    :undo_mark => (Server.copy_rows.cover(row, :set_needs_none(false)), true)
    :cover_like(_) => (
      Server.copy_rows.cover(row, :cover_like(@row_of(like).coverage)),
      chosen.is_uncovered() and not like.is_uncovered(),
    )
  }

  for (other, done) in meanwhile {
    if done is some(single) and not @paragraphs.is_empty() { @change(@pick(other), single) }
  }

  if late is some(resident) { @send(resident) }
  changed = @paragraphs.count(it => shown.has(it.at) and it.is_in_row_of(chosen))
  if changed == 0 or not is_allowed {
    expect @lotte.send(call) fails e and e.kind is :invalid
    return
  }

  expect @lotte.send(call) == Counts { changed, left_out: shown.size - changed }
  for edit paragraph in @paragraphs {
    if not shown.has(paragraph.at) or not paragraph.is_in_row_of(chosen) { continue }
    match action {
      :link(response) | :reuse(response) => {
        paragraph.is_linked[response] = true
        paragraph.is_marked = false
      }
      :unlink(response) => paragraph.is_linked[response] = false
      :mark | :undo_mark => paragraph.is_marked = action is :mark
      :cover_like(_) => paragraph = ModelParagraph {
        ..like,
        at: paragraph.at,
        resident: paragraph.resident,
      }
    }
  }
}

// The caller puts the merged response back, so that there are always two.
fn Model.merge(edit self, gone: Int) {
  kept = 1 - gone
  @lotte.send(
    Server.responses.merge(
      @plan,
      @response_ids[gone],
      Seen.of(points[gone]),
      @response_ids[kept],
      Seen.of(points[kept]),
    )
  )
  for edit paragraph in @paragraphs {
    paragraph.is_linked[kept] = paragraph.is_linked.has(true)
    paragraph.is_linked[gone] = false
  }
}

fn Model.uncovered(self) -> Int { @paragraphs.count(it => it.is_uncovered()) }

fn Model.check_figures(self) {
  expect @lotte.send(Server.responses.list(@plan)).size == points.size
  shown = @lotte.send(Server.publishing.preview(@plan)).report
  expect shown.totals.uncovered == @uncovered() and shown.totals.paragraphs == @paragraphs.size
  expect shown.totals.letters * 2 == @paragraphs.size
  expect shown.totals.residents == [0, 1].count(who => @paragraphs.any(it => it.resident == who))
  for response, id in @response_ids {
    raised_by =
      [0, 1].count(who => @paragraphs.any(it => it.resident == who and it.is_linked[response]))
    expect (shown.answers.first_where(it => it.id == id)?.residents else 0) == raised_by
  }
}

fn Model.check_uncovered_texts(self) {
  var expected = List<(ParagraphId, Int, Int, Int)>()
  for paragraph in @paragraphs {
    copies = @paragraphs.filter(it => it.at.position == paragraph.at.position)
    uncovered = copies.filter(it => it.is_uncovered())
    if uncovered.first()?.at != paragraph.at { continue }
    residents = [0, 1].count(who => uncovered.any(it => it.resident == who))
    expected.push((paragraph.at, uncovered.size, residents, copies.size))
  }

  listed = @lotte.send(Server.desk.uncovered(@plan, Query {})).rows
  expect listed.map(
    it => (it.oldest.paragraph.at, Int(it.uncovered), Int(it.residents), Int(it.copies))
  ) == expected.sorted_by(it => -it.1)
}

fn Model.check_letters(self, is_published: Bool) {
  for ModelParagraph { at, resident, is_linked, .. } in @paragraphs {
    opened = @residents[resident].send(Server.letters.one(@plan, at.letter_id))
    expect opened.paragraphs.map(it => it.text) == ["One.", "Two."]
    answers = opened.paragraphs[at.position].answers
    for which, point in points {
      times = if is_published and is_linked[which] { 1 } else { 0 }
      expect answers.count(it => it.response == point) == times
    }
  }
}

test "the figures, publishing and the answered letters agree with a plain list" (steps: List<Step>)
    with scenarios {
  set_time_limit(5m)
  play(() => {
    lotte = lead()
    plan = open_plan(lotte)
    response_ids = points.map(response => add_response(lotte, plan, response))
    (anouk, bram, earlier) = (joined("anouk"), joined("bram"), open_plan(lotte))
    sources = earlier_points.map(response => add_raised(lotte, earlier, response, [anouk]))
    lotte.send(publishing_call(lotte, earlier))
    var model = Model { lotte, residents: [anouk, bram], plan, response_ids, sources }
    for step in steps {
      match step {
        :send(resident) => model.send(resident)
        :merge(gone) => {
          model.merge(gone)
          model.response_ids[gone] = add_response(model.lotte, plan, points[gone])
        }
        :change(_, _) | :reuse_anew(_) | :mark_rest(_, _) | :cover_row(_, _, _, _)
          if model.paragraphs.is_empty() => continue
        :change(pick, action) => model.change(model.pick(pick), action)
        :reuse_anew(pick) => {
          model.merge(1)
          model.change(model.pick(pick), :reuse(1))
          model.response_ids[1] = model.lotte.send(Server.responses.list(plan))[1].id
        }
        :cover_row(pick, action, meanwhile, late) => model.cover_row(pick, action, meanwhile, late)
        :mark_rest(pick, meanwhile) => {
          letter_id = copy model.paragraphs[model.pick(pick)].at.letter_id
          model.mark_rest(letter_id, meanwhile)
        }
      }

      model.check_figures()
      model.check_uncovered_texts()
    }

    model.check_letters(is_published: false)
    is_refused = model.lotte.send(publishing_call(model.lotte, model.plan)) fails _
    expect is_refused == (model.uncovered() > 0)
    if is_refused {
      for index in 0..model.paragraphs.size { model.change(index, :mark) }
      model.lotte.send(publishing_call(model.lotte, model.plan))
    }

    model.check_figures()
    model.check_letters(is_published: true)
    expect anonymous().send(Server.report.published(model.plan))
      == model.lotte.send(Server.publishing.preview(model.plan)).report
  })
}
