// The steps behind privacy.stet. The prover doesn't know that walks over two different tables find
// the same rows, so these show that they do. Some are plain functions, since a `proof fn` can't
// take it for granted that a walk ends.
part of privacy

fn same_report(a: State, b: State, plan_id: Text) fails nothing {
  proved require look_alike_to_visitors(a, b)
  claim if a.plans.row(plan_id) is not none {
    identical(report.published(a, plan_id), report.published(b, plan_id))
  }

  in_a = (access.published_responses(a, plan_id) catch _ { return }) else return
  in_b = (access.published_responses(b, plan_id) catch _ { return }) else return
  proof same_members_sorted(in_a.map(it => it.0), in_b.map(it => it.0), (x, y) => x < y)
  same_answers(a, b, plan_id, in_a, in_b)
  same_totals(a, b, plan_id)
}

fn same_answers(
  a: State,
  b: State,
  plan_id: Text,
  in_a: [(Text, SavedResponse)],
  in_b: [(Text, SavedResponse)],
) {
  proved require have_same_outline(a, b, plan_id) and in_a.size == in_b.size
  proved require every i in 0..in_a.size {
    in_a[i].0 == in_b[i].0 and identical(in_a[i].1.response, in_b[i].1.response)
  }

  claim identical(report.counted(a, plan_id, in_a), report.counted(b, plan_id, in_b))

  from_a = report.counted(a, plan_id, in_a)
  from_b = report.counted(b, plan_id, in_b)
  prove every i in 0..in_a.size { identical(from_a[i], from_b[i]) } by {
    same_count(a, b, plan_id, in_a[i].0)
  }
}

proof fn same_count(a: State, b: State, plan_id: Text, id: Text) {
  require have_same_outline(a, b, plan_id)

  spec in_a = tally.residents_who_raised(a, plan_id, id)
  spec in_b = tally.residents_who_raised(b, plan_id, id)
  claim in_a.size == in_b.size

  prove every resident: Text { in_a.has(resident) == in_b.has(resident) }
}

fn same_totals(a: State, b: State, plan_id: Text) {
  proved require have_same_outline(a, b, plan_id)
  claim tally.totals(a, plan_id) == tally.totals(b, plan_id)

  proof same_writers(a, b, plan_id)
  same_size(a.letters.keys_in(:under(plan_id)), b.letters.keys_in(:under(plan_id)))
  same_size(a.paragraphs.keys_in(:under(plan_id)), b.paragraphs.keys_in(:under(plan_id)))
  same_size(
    a.paragraphs.all_with_key(it => it.uncovered_in, plan_id).keys(),
    b.paragraphs.all_with_key(it => it.uncovered_in, plan_id).keys(),
  )
}

proof fn same_writers(a: State, b: State, plan_id: Text) {
  require have_same_outline(a, b, plan_id)
  claim tally.residents_who_wrote(a, plan_id).size == tally.residents_who_wrote(b, plan_id).size
}

fn same_size<K: Copy + Owned + Equal>(in_a: [K], in_b: [K]) {
  proved require in_a.all_distinct(key => key) and in_b.all_distinct(key => key)
  proved require every key in in_a { in_b.has(key) }
  proved require every key in in_b { in_a.has(key) }
  claim in_a.size == in_b.size

  proof pigeonhole(in_a, key => key, in_b)
  proof pigeonhole(in_b, key => key, in_a)
}

fn same_own_keys(a: State, b: State, user: User) {
  proved require look_alike_to_resident(a, b, user.id)
  claim identical(access.own_letter_keys(a, user), access.own_letter_keys(b, user))

  in_a = access.own_letter_keys(a, user)
  in_b = access.own_letter_keys(b, user)
  proof same_members_sorted(in_a, in_b, (x, y) => x < y)
}

fn same_own_paragraphs(a: State, b: State, user: User, plan_id: Text, id: Text) {
  proved require look_alike_to_resident(a, b, user.id) and a.is_valid() and b.is_valid()
  proved require a.letters.row((plan_id, id))?.owner == user.id
  spec in_a = a.paragraphs.all().under((plan_id, id)).to_list()
  spec in_b = b.paragraphs.all().under((plan_id, id)).to_list()
  claim in_a.size == in_b.size and every i in 0..in_a.size {
    identical(in_a[i].1.words, in_b[i].1.words)
      and (a.plans.row(plan_id)?.published_at is none or in_a[i].1.coverage == in_b[i].1.coverage)
  }

  rows_a = a.paragraphs.all().under((plan_id, id)).to_list()
  rows_b = b.paragraphs.all().under((plan_id, id)).to_list()
  proof same_members_sorted(rows_a.map(row => row.0), rows_b.map(row => row.0), (x, y) => x < y)
  prove rows_a.size == rows_b.size and every i in 0..rows_a.size { rows_a[i].0 == rows_b[i].0 }
  prove every (key, row) in rows_a {
    key.0 == plan_id and key.1 == id and identical(a.paragraphs.row(key), some(row))
  }

  prove every (key, row) in rows_b { identical(b.paragraphs.row(key), some(row)) }
  prove every (_, row) in rows_a { row.words.owner == user.id }
}
