// Where a lead planner opens a plan for letters, and edits it.
import editing { Draft }
import router
import ../../src/account
import ../../src/plans
import ../../src/records { PlanDetails }
import ./layout { Field, NarrowLayout }

view NewPlanScreen() at "/new-plan" in NarrowLayout {
  live me = await Server.account.me()
  var draft = Draft<PlanDetails>.blank()

  <title>"Add a plan"</title>
  <h1>"Add a plan"</h1>
  if @me.role is not :lead {
    <p class="alert">"Only a lead planner can add a plan."</p>
    return
  }
  <form
    class="card"
    edits={edit @draft}
    key={1}
    on.submit={
      id = await Server.plans.add(form)
      router.push("/plans/{id}")
    }
  >
    <PlanFields plan={edit @draft}/>
    <footer>
      <button type="button" on.click={router.push("/")}>"Cancel"</button>
      <button class="primary">"Open for letters"</button>
    </footer>
  </form>
}

view EditPlanScreen(plan_id: Text) at "/plans/{plan_id}/edit" in NarrowLayout {
  live me = await Server.account.me()
  live plan = await Server.plans.one(plan_id)
  var draft = Draft.of(@plan.details)

  <title>"Edit plan"</title>
  <h1>"Edit plan"</h1>
  if @me.role is not :lead {
    <p class="alert">"Only a lead planner can edit a plan."</p>
    return
  }
  <form
    class="card"
    edits={edit @draft}
    key={plan_id}
    on.submit={
      await Server.plans.update(plan_id, form)
      router.push("/plans/{plan_id}")
    }
  >
    <PlanFields plan={edit @draft}/>
    <footer>
      <button type="button" on.click={router.push("/plans/{plan_id}")}>"Cancel"</button>
      <button class="primary">"Save"</button>
    </footer>
  </form>
}

view PlanFields(edit plan: Draft<PlanDetails>) {
  <Field label="Title" value={edit @plan.title} required/>
  <div>
    <label>
      "What the draft proposes" <textarea value={edit @plan.summary} required></textarea>
    </label>
  </div>
  <Field label="Link to the draft plan (optional)" type="url" value={edit @plan.documents}/>
  <Field label="Last day for letters" type="date" value={edit @plan.last_day} required/>
}
