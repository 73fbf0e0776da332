// A resident's own letters.
import router
import widgets/dialog
import widgets/toasts
import ../../src/letters { OwnLetter }
import ./layout { BackLink, Layout, PrintButton }
import ./plan_parts { town_date }
import ./reading { ResidentLine, ResidentParagraph }
import ./woven_letter { WovenLetter }

view MyLettersScreen() at "/letters" in Layout {
  live mine = await Server.letters.mine()

  <title>"My letters"</title>
  <hgroup><h1>"My letters"</h1><p>"Only you and the planners can read these."</p></hgroup>
  if @mine.is_empty() {
    <p class="empty">
      "You haven't sent a letter yet." <a href="/">"Choose a plan to write about"</a>
    </p>
  } else {
    <LetterList own_letters={@mine}/>
  }
}

pub view LetterList(own_letters: [OwnLetter]) {
  <ul class="list own-letters">
    for letter in own_letters {
      <li>
        <div>
          <a href="/letters/{letter.plan_id}/{letter.id}"><ResidentLine text={letter.subject}/></a>
          <small>"{letter.plan_title} · sent on {town_date(letter.sent_at)}"</small>
        </div>
        if letter.is_answered {
          <span class="badge success">"Answered"</span>
        } else {
          <span class="badge">"Received"</span>
        }
      </li>
    }
  </ul>
}

view LetterScreen(plan_id: Text, letter_id: Text) at "/letters/{plan_id}/{letter_id}" in Layout {
  live opened = await Server.letters.one(plan_id, letter_id)
  live letter = @opened.letter

  // The browser's history keeps a title after a sign-out, so this can't be the subject.
  <title>"Your letter"</title>
  <div class="stack reading">
    <div class="row screen-only">
      <BackLink href="/letters" label="All my letters"/>
      <PrintButton/>
      if not @letter.is_answered { <WithdrawButton letter={@letter}/> }
    </div>
    <article class="paper">
      <hgroup>
        <h1><ResidentLine text={@letter.subject}/></h1>
        <p>
          "Your letter of {town_date(@letter.sent_at)}, about "
          <a href="/plans/{plan_id}">{@letter.plan_title}</a>
        </p>
      </hgroup>
      if @letter.is_answered {
        <WovenLetter paragraphs={@opened.paragraphs}/>
      } else {
        <p class="alert">
          "The town has your letter. Its answers will appear here once they're published."
        </p>
        <ol class="paragraphs">
          for i, paragraph in @opened.paragraphs key i {
            <li><ResidentParagraph text={paragraph.text}/></li>
          }
        </ol>
      }
    </article>
  </div>
}

view WithdrawButton(letter: OwnLetter) {
  <button
    class="ghost"
    on.click={
      detail = "It will be deleted, and won't be answered. After the plan's last day you can't send another."
      if await dialog.confirm(
        "Withdraw this letter?",
        detail,
        accept: "Withdraw it",
        is_destructive: true,
      ) {
        await Server.letters.withdraw(letter.plan_id, letter.id)
        toasts.show("Your letter has been withdrawn.")
        router.replace("/letters")
      }
    }
  >
    "Withdraw"
  </button>
}
