// A list that's shown a page at a time.
import extra/data_table/pagination { Pagination }
import extra/data_table/showing { PageSize }

// `list` draws one page's items, and `label` names the buttons below it.
pub view PagedList<T: Copy + Owned>(
  items: [T],
  per_page: PageSize,
  edit chosen_page: Int,
  label: Str,
  list: view([T]),
) {
  live page_count = showing.count_pages(items.size, per_page)

  // The list may have shrunk since that page was chosen.
  live page = min(@chosen_page, @page_count)

  (start, end) = showing.page_bounds(items.size, @page, per_page)

  list(items[start..end])
  if @page_count > 1 {
    <Pagination
      page={@page}
      page_count={@page_count}
      label={label}
      on.change={@chosen_page = value}
    />
  }
}
