// Choosing a response that the town has published for another plan.
import widgets/dialog
import ../../src/reuse { Offer, Source }
import ./paged_list { PagedList }
import ./reading { PlannerLine }
import ./response_parts { ResponseBody }
import ./response_search { response_finder }

// `children` is shown above the list.
pub view ReuseDialog(plan_id: Text, children: view(), on.choose: Source, on.close) {
  var offers: List<Offer>? = none
  var failure: Text? = none

  // It's read once, since a live query would count every published plan again whenever anyone
  // saves.
  task load {
    @offers = await Server.reuse.offers(plan_id) catch e {
      @failure = e.message
      return
    }
  }

  <dialog.Dialog
    aria-label="Reuse a response"
    class="response-dialog reuse-dialog"
    on.close={on.close()}
  >
    <div class="stack">
      <div class="row">
        <h2>"Reuse a response"</h2>
        <button class="end" on.click={on.close()}>"Cancel"</button>
      </div>
      children()
      if @failure is some(message) {
        <p class="alert danger" role="alert">{message}</p>
      } else {
        <OfferList
          offers={@offers}
          on.choose={
            await on.choose(value)
            await on.close()
          }
        />
      }
    </div>
  </dialog.Dialog>
}

// `offers` is none until they've come.
view OfferList(offers: List<Offer>?, on.choose: Source) {
  var search = ""
  var page = 1
  live all = offers else []
  live finder = response_finder(@all, it => it.response, :reading)
  live found = @finder.find(@search)

  action choose(source: Source) {
    skip if running

    await on.choose(source)
  }

  // A planner may search for words from a letter.
  <input
    type="search"
    aria-label="Search the published responses"
    placeholder="Search the published responses"
    autofocus
    data-never-store=""
    value={@search}
    on.input={(@search, @page) = (value, 1)}
  />
  if offers is none {
    <p class="muted" role="status">"Loading…"</p>
  } else if offers?.size == 0 {
    <p class="empty" role="status">"No other plan has a published response to reuse."</p>
  } else if @found.is_empty() {
    <p class="empty" role="status">"No responses match."</p>
  } else {
    <PagedList items={@found} per_page={10} chosen_page={edit @page} label="Pages of responses">
      view list(shown) {
        <ul class="list offers">
          for offer in shown {
            <OfferRow offer={offer} is_busy={choose.running} on.choose={choose(offer.source)}/>
          }
        </ul>
      }
    </PagedList>
  }
}

view OfferRow(offer: Offer, is_busy: Bool, on.choose) {
  <li>
    <details>
      <summary>
        <span>
          <b><PlannerLine text={offer.response.title}/></b>
          <small class="muted">{offer.plan_title}</small>
        </span>
      </summary>
      <ResponseBody response={offer.response}/>
    </details>
    <button
      class="small"
      aria-label="Reuse “{offer.response.title}” from {offer.plan_title}"
      disabled={is_busy}
      on.click={on.choose()}
    >
      "Reuse"
    </button>
  </li>
}
