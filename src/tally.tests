// Plays random steps against the real server, and compares its figures and answered letters with a
// plain list's.
import calls { Seen }
import server/scenarios { TestClient, anonymous }
import ./account { joined }
import ./covering { ParagraphId }
import ./letters
import ./main { play }
import ./publishing
import ./report
import ./town {
  add_response, lead, marking_call, open_plan, parking, publishing_call, tower, write,
}
import ./responses

const points = [tower, parking]

type Which = Int where 0 <= it <= 1

// `paragraph` picks from those that exist at the time. `mark_rest` asks about its letter, and
// confirms once a colleague has done what's in `meanwhile` to that letter's two paragraphs.
type Step =
  | send(resident: Which)
  | change(paragraph: u8, action: Action)
  | merge(gone: Which)
  | mark_rest(paragraph: u8, meanwhile: [(Which, Action?); 3])

type Action = link(Which) | unlink(Which) | mark | undo_mark | withdraw

data ModelParagraph {
  at: ParagraphId,
  resident: Int,
  is_linked: List<Bool> = [false, false],
  is_marked: Bool = false,
}

fn ModelParagraph.is_uncovered(self) -> Bool { not @is_marked and not @is_linked.has(true) }

data Model {
  lotte: TestClient,
  residents: List<TestClient>,
  plan: Text,
  response_ids: List<Text>,
  paragraphs: List<ModelParagraph> = [],
}

fn Model.send(edit self, resident: Int) {
  if @paragraphs.count(it => it.resident == resident) == 20 {
    expect write(@residents[resident], @plan, ["An eleventh letter."]) fails _
    return
  }

  for at in write(@residents[resident], @plan, ["One.", "Two."]) {
    @paragraphs.push(ModelParagraph { at, resident })
  }
}

fn Model.change(edit self, index: Int, action: Action) {
  ModelParagraph { at, resident, is_linked, .. } = copy @paragraphs[index]
  match action {
    :link(response) => {
      @lotte.send(Server.covering.link(at, @response_ids[response]))
      @paragraphs[index].is_linked[response] = true
      @paragraphs[index].is_marked = false
    }
    :unlink(response) => {
      @lotte.send(Server.covering.unlink(at, @response_ids[response]))
      @paragraphs[index].is_linked[response] = false
    }
    :mark => {
      expect (@lotte.send(Server.covering.set_needs_none(at, true)) fails _) == is_linked.has(true)
      @paragraphs[index].is_marked = not is_linked.has(true)
    }
    :undo_mark => {
      @lotte.send(Server.covering.set_needs_none(at, false))
      @paragraphs[index].is_marked = false
    }
    :withdraw => {
      @residents[resident].send(Server.letters.withdraw(@plan, at.letter_id))
      @paragraphs.retain(it => it.at.letter_id != at.letter_id)
    }
  }
}

fn Model.mark_rest(edit self, letter_id: Str, meanwhile: [(Which, Action?)]) {
  marking = marking_call(@lotte, @plan, letter_id)
  first = @paragraphs.find_where(it => it.at.letter_id == letter_id) else never
  var to_mark = [first, first + 1].filter(index => @paragraphs[index].is_uncovered())
  for (position, action) in meanwhile {
    @change(first + position, action else continue)
    if action == :withdraw {
      expect @lotte.send(marking) fails e and e.kind is :not_found
      return
    }

    to_mark.retain(index => @paragraphs[index].is_uncovered())
  }

  @lotte.send(marking)
  for index in to_mark { @paragraphs[index].is_marked = true }
}

// The merged response is written afresh, so that there are always two.
fn Model.merge(edit self, gone: Int) {
  kept = 1 - gone
  @lotte.send(
    Server.responses.merge(
      @plan,
      @response_ids[gone],
      Seen.of(points[gone]),
      @response_ids[kept],
      Seen.of(points[kept]),
    )
  )
  @response_ids[gone] = add_response(@lotte, @plan, points[gone])
  for edit paragraph in @paragraphs {
    paragraph.is_linked[kept] = paragraph.is_linked.has(true)
    paragraph.is_linked[gone] = false
  }
}

fn Model.uncovered(self) -> Int { @paragraphs.count(it => it.is_uncovered()) }

fn Model.check_figures(self) {
  shown = @lotte.send(Server.publishing.preview(@plan)).report
  expect shown.totals.uncovered == @uncovered() and shown.totals.paragraphs == @paragraphs.size
  expect shown.totals.letters * 2 == @paragraphs.size
  expect shown.totals.residents == [0, 1].count(who => @paragraphs.any(it => it.resident == who))
  for response, id in @response_ids {
    raised_by =
      [0, 1].count(who => @paragraphs.any(it => it.resident == who and it.is_linked[response]))
    expect (shown.answers.first_where(it => it.id == id)?.residents else 0) == raised_by
  }
}

fn Model.check_letters(self, is_published: Bool) {
  for ModelParagraph { at, resident, is_linked, .. } in @paragraphs {
    opened = @residents[resident].send(Server.letters.one(@plan, at.letter_id))
    expect opened.paragraphs.map(it => it.text) == ["One.", "Two."]
    answers = opened.paragraphs[at.position].answers
    for which, point in points {
      times = if is_published and is_linked[which] { 1 } else { 0 }
      expect answers.count(it => it.response == point) == times
    }
  }
}

test "the figures, publishing and the answered letters agree with a plain list" (steps: List<Step>)
    with scenarios {
  set_time_limit(5m)
  play(() => {
    lotte = lead()
    plan = open_plan(lotte)
    response_ids = points.map(response => add_response(lotte, plan, response))
    var model = Model { lotte, residents: [joined("anouk"), joined("bram")], plan, response_ids }
    for step in steps {
      match step {
        :send(resident) => model.send(resident)
        :merge(gone) => model.merge(gone)
        :change(_, _) | :mark_rest(_, _) if model.paragraphs.is_empty() => continue
        :change(pick, action) => model.change(Int(pick) % model.paragraphs.size, action)
        :mark_rest(pick, meanwhile) => {
          letter_id = copy model.paragraphs[Int(pick) % model.paragraphs.size].at.letter_id
          model.mark_rest(letter_id, meanwhile)
        }
      }

      model.check_figures()
    }

    model.check_letters(is_published: false)
    is_refused = model.lotte.send(publishing_call(model.lotte, model.plan)) fails _
    expect is_refused == (model.uncovered() > 0)
    if is_refused {
      for index in 0..model.paragraphs.size { model.change(index, :mark) }
      model.lotte.send(publishing_call(model.lotte, model.plan))
    }

    model.check_figures()
    model.check_letters(is_published: true)
    expect anonymous().send(Server.report.published(model.plan))
      == model.lotte.send(Server.publishing.preview(model.plan)).report
  })
}
