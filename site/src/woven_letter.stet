// A letter with the town's answers between its paragraphs.
import ../../src/letters { OwnParagraph }
import ../../src/report { Answer }
import ./reading { PlannerLine, ResidentParagraph }
import ./response_parts { OutcomeBadge, ResponseBody }

pub view WovenLetter(paragraphs: [OwnParagraph]) {
  live answers = Map.of(paragraphs.flat_map(it => it.answers), it => (it.id, it)).values()
  live changes = @answers.count(it => it.response.outcome is :plan_changes(_))

  <p class="summary">
    "The town has answered your letter, with "
    <b>{@answers.size.with_noun("response", "responses")}</b>
    " and "
    <b>"{@changes.with_noun("change", "changes")} to the plan"</b>
    "."
  </p>
  <ol class="paragraphs">
    for position, paragraph in paragraphs key position {
      <li id="paragraph-{position + 1}">
        <ResidentParagraph text={paragraph.text}/>
        if paragraph.answers.is_empty() {
          <small class="muted">"Read, and needs no response."</small>
        }
        for answer in paragraph.answers {
          first = paragraphs.find_where(it => it.answers.has(answer)) else position
          <WovenAnswer
            answer={answer}
            given_under={if first < position { first + 1 } else { none }}
          />
        }
      </li>
    }
  </ol>
}

// A response is given in full once in a letter, and later paragraphs point back to it.
view WovenAnswer(answer: Answer, given_under: Int?) {
  <div class="reply">
    <div class="row">
      <h2>"Response {answer.number}: " <PlannerLine text={answer.response.title}/></h2>
      <OutcomeBadge outcome={answer.response.outcome}/>
    </div>
    if given_under is some(number) {
      <a href="#paragraph-{number}">"See the answer under paragraph {number}"</a>
    } else {
      <ResponseBody response={answer.response}/>
      <small class="muted">{who_else(answer.residents)}</small>
    }
  </div>
}

fn who_else(residents: Size) -> Text {
  if residents <= 1 { return "Only you raised this point." }
  "You and {(residents - 1).with_noun("other resident", "other residents")} raised this point."
}
